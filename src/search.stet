// A greedy search for few and short rules, after the Espresso logic minimizer. Nothing here is
// trusted, since proposal.stet checks each answer.
import bitset { BitSet }
import ./matrix { Dimension }
import ./outcomes { only_pass, Outcomes }
import ./rules { Observation, Rule }
import ./selector { Configuration, Selector }

// A test with more rules than this has no short description, so it isn't worth searching further.
const max_regrouped = 64

// Each value of each dimension has a bit. A selector is the set of values that it allows, and a
// configuration has one bit for each dimension. So a selector selects a configuration if it has all
// of its bits, and the union of two selectors is the narrowest one that covers both.
type Axis { dimension: Dimension, first_bit: Size, bits: BitSet }

fn axes_of(dimensions: [Dimension]) -> List<Axis> {
  var axes = List<Axis>(), first_bit: Size = 0
  for dimension in dimensions {
    var bits = BitSet()
    _ = bits.add_range(first_bit, first_bit + dimension.values.size)
    axes.push(Axis { dimension, first_bit, bits })
    first_bit += dimension.values.size
  }

  axes
}

fn Axis.bit(self, value: Str) -> Size {
  @first_bit
    + (@dimension.values.find_where(each => each == value) else panic("the value is in the matrix"))
}

fn configuration_bits(axes: [Axis], configuration: Configuration) -> BitSet {
  BitSet.of(axes.map(axis => axis.bit(configuration[axis.dimension.name])))
}

fn selector_bits(axes: [Axis], selector: Selector) -> BitSet {
  BitSet.of(axes.flat_map(axis => {
    (selector.get(axis.dimension.name) else axis.dimension.values).map(value => axis.bit(value))
  }))
}

fn selector_from(axes: [Axis], bits: BitSet) -> Selector {
  var selector: Selector = Map()
  for axis in axes {
    if bits.has_all(axis.bits) { continue }
    selector[axis.dimension.name] = axis.dimension.values.filter(value => bits.has(axis.bit(value)))
  }

  selector
}

fn overlap(axes: [Axis], a: BitSet, b: BitSet) -> Bool {
  var common = copy a
  common.retain_all(b)
  axes.all(axis => common.has_any(axis.bits))
}

type Point { outcomes: Outcomes, bits: BitSet }

// A rule in the making. One that's merged has taken the place of rules that were to be kept.
type Draft { outcomes: Outcomes, bits: BitSet, origin: Origin }
type Origin = kept(Rule) | merged | fresh

fn covers(drafts: [Draft], point: Point) -> Bool {
  drafts.any(draft => draft.bits.has_all(point.bits))
}

// What the rules for one set of outcomes have to stay clear of.
type Obstacles { configurations: List<BitSet>, rules: List<BitSet> }

fn Obstacles.new(outcomes: Outcomes, seen: [Point], drafts: [Draft]) -> Obstacles {
  Obstacles {
    configurations: seen.filter(each => each.outcomes != outcomes).map(each => each.bits),
    rules: drafts.filter(each => each.outcomes != outcomes).map(each => each.bits),
  }
}

// Adds `more` to `bits`, unless that would run into an obstacle.
fn Obstacles.widen(edit self, axes: [Axis], edit bits: BitSet, more: BitSet) -> ignorable Bool {
  if bits.has_all(more) { return true }
  var wider = copy bits
  wider.add_all(more)

  if @configurations.find_where(each => wider.has_all(each)) is some(at) {
    // What blocked this try is likely to block the next, so it moves toward the front.
    @configurations.swap(at, at / 8)
    return false
  }

  if @rules.any(rule => overlap(axes, wider, rule)) { return false }
  bits = wider
  true
}

// Adds rules until every configuration that showed `outcomes` has one. Each starts from one such
// configuration, and takes in as many others as it can, and then as many rules.
fn cover(axes: [Axis], seen: [Point], outcomes: Outcomes, edit drafts: List<Draft>) {
  var obstacles = Obstacles(outcomes, seen, drafts)
  var uncovered = seen.filter(each => each.outcomes == outcomes and not covers(drafts, each))
  while uncovered.first() is some(seed) {
    var bits = copy seed.bits
    uncovered.retain(each => not obstacles.widen(axes, edit bits, each.bits))

    count = drafts.size
    drafts.retain(draft => {
      can_merge = draft.outcomes == outcomes and draft.origin is :kept(_)
      not (can_merge and obstacles.widen(axes, edit bits, draft.bits))
    })

    drafts.push(Draft {
      outcomes,
      bits,
      origin: if drafts.size < count { :merged } else { :fresh },
    })
  }
}

// Drops the conditions that no observation needs, longest first. This waits until all the rules
// exist, or one rule's guesses could force another to be split.
fn shorten(axes: [Axis], seen: [Point], outcomes: Outcomes, edit drafts: List<Draft>) {
  var obstacles = Obstacles(outcomes, seen, drafts)
  for edit draft in drafts {
    if draft.outcomes != outcomes or draft.origin is :kept(_) { continue }
    order = List.filled_by(axes.size, i => i).sorted_by(i => draft.bits.count_shared(axes[i].bits))
    for i in reverse order { obstacles.widen(axes, edit draft.bits, axes[i].bits) }
  }
}

// Removes each fresh rule whose observations the others cover, trying the smallest first.
fn prune(seen: [Point], edit drafts: List<Draft>) {
  positions = List.filled_by(seen.size, i => i)
  covered = drafts.map(draft => positions.filter(i => draft.bits.has_all(seen[i].bits)))
  var rule_counts = List.filled(seen.size, 0)
  for observations in covered {
    for i in observations { rule_counts[i] += 1 }
  }

  var needless = List<Int>()
  for at in List.filled_by(drafts.size, i => i).sorted_by(i => covered[i].size) {
    if drafts[at].origin is not :fresh or covered[at].any(i => rule_counts[i] == 1) { continue }
    for i in covered[at] { rule_counts[i] -= 1 }
    needless.push(at)
  }

  for at in reverse needless.sorted() { _ = drafts.remove(at) }
}

// How much there is to read: one for each rule, and one for each value that it names.
fn length(axes: [Axis], draft: Draft) -> Int {
  1 + axes.sum(axis => if draft.bits.has_all(axis.bits) {
    0
  } else {
    draft.bits.count_shared(axis.bits)
  })
}

fn total_length(axes: [Axis], drafts: [Draft]) -> Int { drafts.sum(draft => length(axes, draft)) }

// Narrows each fresh rule to the observations that only it covers, longest rule first, and then
// joins those that can be joined. Where few configurations have run, a rule from `cover` may sprawl
// over failures that a later, shorter rule explains.
fn regroup(axes: [Axis], seen: [Point], outcomes: Outcomes, edit drafts: List<Draft>) {
  var obstacles = Obstacles(outcomes, seen, drafts)
  var loose = drafts.filter(draft => draft.outcomes == outcomes and draft.origin is :fresh)
  drafts.retain(draft => draft.outcomes != outcomes or draft.origin is not :fresh)
  loose.sort_by(draft => length(axes, draft))

  var narrowed = List<Draft>()
  while loose.pop() is some(draft) {
    own = seen.filter(point => {
      draft.bits.has_all(point.bits)
        and not (covers(loose, point) or covers(narrowed, point) or covers(drafts, point))
    })

    if own.is_empty() { continue }
    var bits = BitSet()
    for point in own { bits.add_all(point.bits) }
    narrowed.push(Draft { ..draft, bits })
  }

  while narrowed.pop() is some(draft) {
    var bits = copy draft.bits
    narrowed.retain(other => not obstacles.widen(axes, edit bits, other.bits))
    drafts.push(Draft { ..draft, bits })
  }
}

// The sets of outcomes that need rules, in the order that they get them. Single outcomes go first.
fn ruled_sets(seen: [Point]) -> List<Outcomes> {
  var sets = List<Outcomes>()
  for point in seen {
    if point.outcomes != only_pass { sets.push_unique(point.outcomes) }
  }

  sets.sorted_by(set => (set.list().size, set.list().map(outcome => Int(outcome))))
}

// Drafts that cover every observation. If tidying them removed a rule, that rule may have been all
// that called for another's condition.
type Tidied { drafts: List<Draft>, has_lost_rule: Bool }

fn tidy(axes: [Axis], seen: [Point], ruled: [Outcomes], take drafts: List<Draft>) -> Tidied {
  var tidied = drafts
  for outcomes in ruled { shorten(axes, seen, outcomes, edit tidied) }
  count = tidied.size
  prune(seen, edit tidied)
  Tidied { has_lost_rule: tidied.size < count, drafts: tidied }
}

// Regroups the rules for as long as that leaves less to read.
fn improve(axes: [Axis], seen: [Point], ruled: [Outcomes], take first: Tidied) -> Tidied {
  var best = first
  while best.drafts.size <= max_regrouped {
    var drafts = copy best.drafts
    for outcomes in ruled { regroup(axes, seen, outcomes, edit drafts) }
    other = tidy(axes, seen, ruled, drafts)
    if total_length(axes, other.drafts) >= total_length(axes, best.drafts) { break }
    best = other
  }

  best
}

// Tidies until no rule goes, and so no new rule has a condition that only a removed one called for.
// This ends, since tidying adds no rule, and each round but the last removes one.
fn settle(axes: [Axis], seen: [Point], ruled: [Outcomes], take first: Tidied) -> List<Draft> {
  var last = first
  while last.has_lost_rule { last = tidy(axes, seen, ruled, take last.drafts) }
  last.drafts
}

// Each observation has to be of a different configuration of these dimensions. The rules in `kept`
// have to fit the observations, and each is returned as it is or as part of a wider one.
pub fn find_rules(
  dimensions: [Dimension],
  observations: [Observation],
  kept: [Rule],
) -> List<Rule> {
  axes = axes_of(dimensions)
  seen = observations.map(each => Point {
    outcomes: each.outcomes,
    bits: configuration_bits(axes, each.configuration.value),
  })

  var drafts = kept.map(rule => Draft {
    outcomes: rule.outcomes,
    bits: selector_bits(axes, rule.when),
    origin: :kept(rule),
  })

  // There are four stages. The first gives every observation a rule, and the others make the rules
  // fewer and shorter.
  ruled = ruled_sets(seen)
  for outcomes in ruled { cover(axes, seen, outcomes, edit drafts) }
  tidied = tidy(axes, seen, ruled, drafts)
  improved = improve(axes, seen, ruled, tidied)
  settled = settle(axes, seen, ruled, improved)

  settled.map(draft => match draft.origin {
    :kept(rule) => rule
    :merged | :fresh => Rule { outcomes: draft.outcomes, when: selector_from(axes, draft.bits) }
  })
}
