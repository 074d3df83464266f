// The rules that a test should have, given what it was seen to do.
import ./matrix { Matrix }
import ./rules { Observation, Rule, RuleSet }
import ./search
import ./selector { Selector, Values, matches }

fn reproduces(set: RuleSet, observations: [Observation]) -> Bool {
  claim result == every seen in observations { set.says(seen.configuration.value, seen.outcomes) }

  observations.all(seen => set.expected(seen.configuration.value) == seen.outcomes)
}

// Returns the rule without the values that have left the matrix, or none if it no longer applies to
// any configuration.
fn trimmed(matrix: Matrix, rule: Rule) -> Rule? {
  if not matrix.configurations.any((_, each) => matches(rule.when, each.value)) { return none }

  var when: Selector = Map()
  for name, values in rule.when {
    dimension = matrix.dimension(name) else panic("a rule that applies names only dimensions")
    when[name] = Values(values.filter(value => dimension.values.has(value)))
  }

  Rule { ..rule, when }
}

fn is_contradicted(rule: Rule, observations: [Observation]) -> Bool {
  observations.any(
    seen => seen.outcomes != rule.outcomes and matches(rule.when, seen.configuration.value)
  )
}

// Accepted rules stay unless something speaks against them, even where shorter ones would do. A
// maintainer may know more than the results show.
pub fn propose(matrix: Matrix, observations: [Observation], accepted: RuleSet) -> RuleSet {
  claim every seen in observations { result.says(seen.configuration.value, seen.outcomes) }

  kept = accepted.rules.filter_map(rule => if is_contradicted(rule, observations) {
    none
  } else {
    trimmed(matrix, rule)
  })

  if RuleSet.of(kept) is some(same) and reproduces(same, observations) { return same }

  found = search.find_rules(matrix.dimensions, observations, kept)
  set = RuleSet.of(found) else panic("the search found rules that conflict")
  if not reproduces(set, observations) { panic("the search found rules that miss an observation") }
  set
}
