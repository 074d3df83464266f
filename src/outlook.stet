// What to expect of one test on one configuration, and how well that's known.
import json { Json }
import ./history { Behavior, History, Outcome, allows }
import ./rules { RuleSet }
import ./selector { Configuration }

// Every reply that says what's accepted for a configuration does so with one of these, so none can
// leave out that it's a guess.
pub type Outlook {
  pub readonly expected: Behavior,
  pub readonly is_guess: Bool,
  pub readonly observed: Behavior?,
}

pub Outlook is Json { writes_null = true }

pub fn Outlook.new(accepted: RuleSet, configuration: Configuration, recent: History) -> Outlook {
  claim accepted.says(configuration, result.expected)
  claim result.is_guess == recent.runs.is_empty()
  claim result.observed == recent.behavior()

  observed = recent.behavior()
  Outlook { expected: accepted.expected(configuration), is_guess: observed is none, observed }
}

pub fn Outlook.is_surprised_by(self, outcome: Outcome) -> Bool {
  claim result
    == ((@expected is :passing and outcome is :failed)
      or (@expected is :failing and outcome is :passed))

  not allows(@expected, outcome)
}
