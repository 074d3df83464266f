// How a test can end, and the sets of those endings that it has or is allowed.
import json { Json }

pub type Outcome = passed | failed
pub Outcome is Json

// What a set of outcomes is called.
pub type Behavior = passing | failing | unreliable
pub Behavior is Json

// What a test does on a configuration, or is expected to do.
pub data Outcomes { passed: Bool, failed: Bool } where passed or failed

// It's sent and saved as a list.
pub Outcomes is StandIn {
  rejection = "must list outcomes, with no repeats"

  fn stand_in(self) -> List<Outcome> { @list() }

  fn from_stand_in(take listed: List<Outcome>) -> Outcomes? {
    var set = Outcomes.only(try listed.first())
    for outcome in listed[1..] {
      if set.has(outcome) { return none }
      set = set.union(Outcomes.only(outcome))
    }

    set
  }
}

pub const only_pass = Outcomes.only(:passed)
pub const pass_or_fail = only_pass.union(Outcomes.only(:failed))

pub fn Outcomes.only(outcome: Outcome) -> Outcomes {
  claim every other: Outcome { result.has(other) == (other == outcome) }

  Outcomes { passed: outcome is :passed, failed: outcome is :failed }
}

pub fn Outcomes.has(self, outcome: Outcome) -> Bool {
  match outcome {
    :passed => @passed
    :failed => @failed
  }
}

pub fn Outcomes.union(self, other: Outcomes) -> Outcomes {
  claim every outcome: Outcome { result.has(outcome) == (@has(outcome) or other.has(outcome)) }

  Outcomes { passed: @passed or other.passed, failed: @failed or other.failed }
}

// In the order that Outcome declares them.
pub fn Outcomes.list(self) -> List<Outcome> { Outcome.all.filter(outcome => @has(outcome)) }

pub fn Outcomes.behavior(self) -> Behavior {
  claim (result is :passing) == (self == Outcomes.only(:passed))
  claim (result is :failing) == (self == Outcomes.only(:failed))

  match (@passed, @failed) {
    (true, false) => :passing
    (false, true) => :failing
    else => :unreliable
  }
}
