import random
import ./outcomes { only_pass, Outcomes }
import ./samples {
  allowing, configuration_of, failing, matrix_of, outcomes_of, rule_set, unreliable,
}
import ./selector { Configuration }

fn engine() -> Matrix {
  matrix_of("os=linux|mac|win cpu=x64|arm mode=debug|release optimizer=on|off")
}

// What would be seen on every configuration of a test that follows `truth`.
fn observe(matrix: Matrix, truth: [Rule]) -> List<Observation> {
  set = rule_set(truth)
  matrix.configurations.map((_, configuration) => {
    Observation { configuration, outcomes: set.expected(configuration.value) }
  })
}

fn words(set: RuleSet) -> List<Text> { set.rules.map(rule => rule.describe()).sorted() }

fn revise(accepted: [Rule], truth: [Rule]) -> List<Text> {
  words(propose(engine(), observe(engine(), truth), rule_set(accepted)))
}

fn condense(truth: [Rule]) -> List<Text> { revise([], truth) }

expect condense([]).is_empty()
expect condense([failing("os=linux"), failing("os=mac|win")]) == ["fails everywhere"]

expect condense([failing("mode=debug optimizer=off")])
  == ["fails where mode is debug and optimizer is off"]

expect condense([failing("os=win"), failing("mode=debug optimizer=off")])
  == ["fails where mode is debug and optimizer is off", "fails where os is win"]

expect condense([failing("os=linux|mac cpu=arm"), unreliable("os=win")])
  == ["fails where os is linux or mac and cpu is arm", "is unreliable where os is win"]

expect condense([
  allowing("crashed", "os=mac"),
  allowing("passed timed_out", "os=win cpu=arm"),
  allowing("failed timed_out", "os=win cpu=x64"),
])
  == [
    "crashes where os is mac",
    "is unreliable (fails or times out) where os is win and cpu is x64",
    "is unreliable (passes or times out) where os is win and cpu is arm",
  ]

test "a rule that allows more or fewer outcomes than the test has is replaced" {
  accepted = allowing(each("timed_out", "failed crashed timed_out"), "os=mac")
  expect revise([accepted], [allowing("crashed timed_out", "os=mac")])
    == ["is unreliable (crashes or times out) where os is mac"]
}

test "the check refuses rules that expect too much, too little or the wrong thing" {
  seen = observe(engine(), [failing("os=mac")])
  expect reproduces(rule_set([failing("os=mac")]), seen)
  for wrong in [failing("os=mac|win"), failing("os=mac cpu=arm"), unreliable("os=mac")] {
    expect not reproduces(rule_set([wrong]), seen)
  }
}

// This is written apart from the code's own matching, and lists every rule that applies.
fn said_by(rules: [Rule], configuration: Configuration) -> List<Outcomes> {
  rules
    .filter(rule => rule.when.all((name, values) => values.has(configuration[name])))
    .map(rule => rule.outcomes)
}

fn is_exact(rules: [Rule], seen: [Observation]) -> Bool {
  seen.all(each => {
    said = said_by(rules, each.configuration.value)
    said.all(outcomes => outcomes == each.outcomes)
      and said.is_empty() == (each.outcomes == only_pass)
  })
}

// None stands for a configuration that never ran.
fn observations_from(matrix: Matrix, behaviors: [Outcomes?]) -> List<Observation> {
  var seen = List<Observation>()
  for i, configuration in matrix.configurations.values() {
    if behaviors[i] is some(outcomes) { seen.push(Observation { configuration, outcomes }) }
  }

  seen
}

// Few drawn sets of outcomes are alike, and then few configurations can share a rule. So the tests
// below also try them folded into three.
fn folded(behaviors: [Outcomes?], is_folded: Bool) -> List<Outcomes?> {
  behaviors.map(drawn => drawn.map(set => if not is_folded {
    set
  } else if set.passed == set.failed {
    outcomes_of("passed failed")
  } else {
    outcomes_of(if set.passed { "passed" } else { "failed" })
  }))
}

test "every way that six configurations can behave gets exact rules" {
  matrix = matrix_of("os=linux|mac|win mode=debug|release")
  choices: List<Outcomes?> = [none, only_pass, outcomes_of("failed"), outcomes_of("passed failed")]
  for code in 0..4_096 {
    seen = observations_from(matrix, List.filled_by(6, i => choices[(code >> (2 * i)) & 3]))
    expect is_exact(propose(matrix, seen, RuleSet.empty()).rules, seen)
  }
}

test "rules are exact, and none can be left out" (behaviors: [Outcomes?; 24]) {
  seen = observations_from(engine(), folded(behaviors, each(false, true)))
  rules = propose(engine(), seen, RuleSet.empty()).rules
  expect is_exact(rules, seen)
  for rule in rules {
    expect not is_exact(rules.filter(other => other != rule), seen)
  }
}

// How many values each dimension has.
type Width = Int where 1 <= it <= 3
type Shape = List<Width> where it.size <= 3

fn matrix_shaped(shape: Shape) -> Matrix {
  words = List.filled_by(shape.size, i => "d{i}={["x", "y", "z"][..shape[i]].join("|")}")
  matrix_of(words.join(" "))
}

test "a matrix of any shape gets exact rules, even after it has had another" (
  stages: [(Shape, [Outcomes?; 27]); 2],
) {
  is_folded = each(false, true)
  var accepted = RuleSet.empty()
  for (shape, behaviors) in stages {
    matrix = matrix_shaped(shape)
    seen = observations_from(matrix, folded(behaviors, is_folded))
    accepted = propose(matrix, seen, accepted)
    expect is_exact(accepted.rules, seen)
    expect propose(matrix, seen, accepted) == accepted
  }
}

test "one rule is found where one is enough, and it needs each of its conditions" (
  has_run: [Bool; 24],
) {
  truth =
    failing(each("os=linux|win cpu=arm", "mode=debug optimizer=off", "os=mac cpu=x64 mode=release"))
  all = observe(engine(), [truth])
  seen = List.filled_by(24, i => i).filter(i => has_run[i]).map(i => all[i])
  rules = propose(engine(), seen, RuleSet.empty()).rules
  expect rules.size <= 1
  for rule in rules {
    for name, _ in rule.when {
      expect not is_exact(
        [Rule { ..rule, when: rule.when.filter((other, _) => other != name) }],
        seen,
      )
    }
  }
}

test "a fix removes or narrows a rule, and a failure that spreads widens it" {
  accepted = [failing("mode=debug os=linux")]
  expect revise(accepted, []).is_empty()
  expect revise(accepted, [failing("mode=debug os=linux cpu=arm")])
    == ["fails where os is linux and cpu is arm and mode is debug"]
  expect revise(accepted, [failing("mode=debug")]) == ["fails where mode is debug"]
}

test "a rule that nothing speaks against stays as it was written" {
  rules: List<Rule> = [failing("mode=debug os=mac"), failing("mode=debug os=linux")]
  accepted = rule_set(rules)
  expect propose(engine(), [], accepted) == accepted
  expect propose(engine(), observe(engine(), rules), accepted) == accepted

  more = rules + [unreliable("os=win")]
  expect propose(engine(), observe(engine(), more), accepted).rules == more
}

test "what has left the matrix leaves the rules" {
  accepted = rule_set([failing("os=linux|beos"), failing("os=beos"), failing("gpu=on")])
  expect propose(engine(), [], accepted).rules == [failing("os=linux")]
}

test "a revision is exact, keeps the guesses that still stand, and settles" (
  earlier: [Outcomes?; 24],
  changes: List<(u8, Outcomes?)>,
) {
  (matrix, is_folded) = (engine(), each(false, true))
  accepted = propose(matrix, observations_from(matrix, folded(earlier, is_folded)), RuleSet.empty())
  var later = earlier
  for (at, outcomes) in changes { later[at % 24] = outcomes }

  seen = observations_from(matrix, folded(later, is_folded))
  revised = propose(matrix, seen, accepted)
  expect is_exact(revised.rules, seen)
  expect propose(matrix, seen, revised) == revised

  for rule in accepted.rules {
    if seen.any(
      each => said_by([rule], each.configuration.value).any(said => said != each.outcomes)
    ) {
      continue
    }

    for _, configuration in matrix.configurations {
      if said_by([rule], configuration.value).is_empty() { continue }
      expect revised.expected(configuration.value) == rule.outcomes
    }
  }
}

test "a rule doesn't sprawl over failures that a shorter one explains" {
  matrix = matrix_of("os=linux|mac|win cpu=x64|arm|riscv mode=debug|release")
  seen = [
    ("os=linux cpu=x64 mode=debug", "failed"),
    ("os=win cpu=arm mode=debug", "failed"),
    ("os=win cpu=riscv mode=release", "failed"),
    ("os=linux cpu=riscv mode=debug", "passed"),
    ("os=mac cpu=arm mode=debug", "passed"),
    ("os=linux cpu=arm mode=release", "passed"),
  ].map(((on, outcomes)) => Observation {
    configuration: Frozen.of(configuration_of(on)),
    outcomes: outcomes_of(outcomes),
  })

  expect words(propose(matrix, seen, RuleSet.empty()))
    == ["fails where cpu is x64", "fails where os is win"]
}

// Two rules conflict unless they allow the same outcomes, or name different values of a dimension.
fn conflict(a: Rule, b: Rule) -> Bool {
  a.outcomes != b.outcomes
    and a.when.all(
      (name, ours) => b.when.get(name).map(theirs => ours.any(each => theirs.has(each))) != false
    )
}

// Each condition of a new rule that could go, without contradicting a result or another rule.
fn needless_conditions(proposed: [Rule], accepted: [Rule], seen: [Observation]) -> List<Text> {
  var needless = List<Text>()
  for rule in proposed.filter(each => not accepted.has(each)) {
    for name, _ in rule.when {
      wider = Rule { ..rule, when: rule.when.filter((other, _) => other != name) }
      fits = seen.all(
        each => said_by([wider], each.configuration.value).all(said => said == each.outcomes)
      )
      if fits and not proposed.any(other => conflict(wider, other)) {
        needless.push("{name}, in \"{rule.describe()}\"")
      }
    }
  }

  needless
}

// The test has run on some of the configurations, and done two to four different things there.
fn draw_observations(edit rng: random.Rng, matrix: Matrix) -> List<Observation> {
  kinds = ["failed", "crashed", "passed", "passed timed_out"][..2 + rng.below(3)].map(
    each => outcomes_of(each)
  )
  rarity = 2 + rng.below(4)
  behaviors = List.filled_by(matrix.configurations.size, _ => {
    if rng.below(rarity) == 0 { some(kinds[rng.below(kinds.size)]) } else { none }
  })

  observations_from(matrix, behaviors)
}

// A search may get this wrong for one test in thousands, so this draws more than a test's
// parameters would.
test "a new rule needs each of its conditions, whatever the other rules are" {
  set_time_limit(5m)
  matrix = matrix_of(
    each(
      "a=x|y b=x|y c=x|y d=x|y",
      "a=x|y|z b=x|y c=x|y|z d=x|y",
      "a=x|y b=x|y c=x|y d=x|y e=x|y f=x|y",
    )
  )

  var rng = random.new(1)
  for _ in 0..2_000 {
    // Half of the results come after the rules for the others have been accepted.
    var seen = draw_observations(edit rng, matrix)
    rng.shuffle(edit seen)
    for earlier in [seen[..0], seen[..seen.size / 2]] {
      accepted = propose(matrix, earlier, RuleSet.empty())
      proposed = propose(matrix, seen, accepted).rules
      expect is_exact(proposed, seen)
      expect needless_conditions(proposed, accepted.rules, seen) == []
    }
  }
}
