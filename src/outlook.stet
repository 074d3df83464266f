// What to expect of one test on one configuration, and how well that's known.
import json { Json }
import ./history { History }
import ./outcomes { Behavior, Outcome, Outcomes }
import ./rules { RuleSet }
import ./selector { Configuration }

// Every reply that says what's accepted for a configuration does so with one of these, so none can
// leave out that it's a guess.
pub type Outlook {
  pub readonly expected: Behavior,
  pub readonly expected_outcomes: Outcomes,
  pub readonly is_guess: Bool,
  pub readonly observed: Behavior?,
  pub readonly observed_outcomes: Outcomes?,
}

pub Outlook is Json { writes_null = true }

pub fn Outlook.new(accepted: RuleSet, configuration: Configuration, recent: History) -> Outlook {
  claim accepted.says(configuration, result.expected_outcomes)
  claim result.expected == result.expected_outcomes.behavior()
  claim result.is_guess == recent.runs.is_empty()
  claim result.observed == recent.behavior() and result.observed_outcomes == recent.outcomes()

  (allowed, seen) = (accepted.expected(configuration), recent.outcomes())
  Outlook {
    expected: allowed.behavior(),
    expected_outcomes: allowed,
    is_guess: seen is none,
    observed: seen?.behavior(),
    observed_outcomes: seen,
  }
}

pub fn Outlook.is_surprised_by(self, outcome: Outcome) -> Bool {
  claim result == not @expected_outcomes.list().has(outcome)

  not @expected_outcomes.has(outcome)
}
