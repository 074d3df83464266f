// How a test can end, and the sets of those endings that it has or is allowed.
import json { Json }

pub type Outcome = passed | failed | crashed | timed_out
pub Outcome is Json

// What a set of outcomes is called.
pub type Behavior = passing | failing | crashing | timing_out | unreliable
pub Behavior is Json

// What a test does on a configuration, or is expected to do.
pub data Outcomes { passed: Bool, failed: Bool, crashed: Bool, timed_out: Bool }
  where passed or failed or crashed or timed_out

// It's sent and saved as a list.
pub Outcomes is StandIn {
  rejection = "must list outcomes, with no repeats"

  fn stand_in(self) -> List<Outcome> { @list() }

  fn from_stand_in(take listed: List<Outcome>) -> Outcomes? {
    var set = Outcomes.only(try listed.first())
    for outcome in listed[1..] {
      if set.has(outcome) { return none }
      set = set.union(Outcomes.only(outcome))
    }

    set
  }
}

pub const only_pass = Outcomes.only(:passed)
pub const pass_or_fail = only_pass.union(Outcomes.only(:failed))

pub fn Outcomes.only(outcome: Outcome) -> Outcomes {
  claim every other: Outcome { result.has(other) == (other == outcome) }

  Outcomes {
    passed: outcome is :passed,
    failed: outcome is :failed,
    crashed: outcome is :crashed,
    timed_out: outcome is :timed_out,
  }
}

pub fn Outcomes.has(self, outcome: Outcome) -> Bool {
  match outcome {
    :passed => @passed
    :failed => @failed
    :crashed => @crashed
    :timed_out => @timed_out
  }
}

pub fn Outcomes.union(self, other: Outcomes) -> Outcomes {
  claim every outcome: Outcome { result.has(outcome) == (@has(outcome) or other.has(outcome)) }

  Outcomes {
    passed: @passed or other.passed,
    failed: @failed or other.failed,
    crashed: @crashed or other.crashed,
    timed_out: @timed_out or other.timed_out,
  }
}

// In the order that Outcome declares them.
pub fn Outcomes.list(self) -> List<Outcome> {
  claim every outcome: Outcome { result.has(outcome) == @has(outcome) }

  Outcome.all.filter(outcome => @has(outcome))
}

pub fn Outcomes.behavior(self) -> Behavior {
  claim (result is :passing) == (self == Outcomes.only(:passed))
  claim (result is :failing) == (self == Outcomes.only(:failed))
  claim (result is :crashing) == (self == Outcomes.only(:crashed))
  claim (result is :timing_out) == (self == Outcomes.only(:timed_out))

  match (@passed, @failed, @crashed, @timed_out) {
    (true, false, false, false) => :passing
    (false, true, false, false) => :failing
    (false, false, true, false) => :crashing
    (false, false, false, true) => :timing_out
    else => :unreliable
  }
}
