// The rules that a test should have, given what it was seen to do.
import ./matrix { Matrix }
import ./rules { Observation, RuleSet }
import ./search

fn reproduces(set: RuleSet, observations: [Observation]) -> Bool {
  claim result == every seen in observations { set.says(seen.configuration.value, seen.behavior) }

  observations.all(seen => set.expected(seen.configuration.value) == seen.behavior)
}

pub fn propose(matrix: Matrix, observations: [Observation]) -> RuleSet {
  claim every seen in observations { result.says(seen.configuration.value, seen.behavior) }

  found = search.find_rules(matrix.dimensions, observations)
  set = RuleSet.of(found) else panic("the search found rules that conflict")
  if not reproduces(set, observations) { panic("the search found rules that miss an observation") }
  set
}
