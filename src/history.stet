// What one test has done lately on one configuration.
part proofs/history

import json { Json }
import server/store
import ./outcomes { Behavior, Outcome, Outcomes }

pub const kept_revisions = 10

// A later revision has a higher number. JavaScript reads any of these exactly.
pub type Revision = Int where 0 <= it < 1 << 53

// Everything that was posted for one revision.
pub data Run is Json {
  revision: Revision,
  passed: Bool,
  failed: Bool,
  crashed: Bool = false,
  timed_out: Bool = false,
} where passed or failed or crashed or timed_out

fn Run.new(revision: Revision, outcomes: Outcomes) -> Run {
  Outcomes { passed, failed, crashed, timed_out } = outcomes
  Run { revision, passed, failed, crashed, timed_out }
}

fn Run.outcomes(self) -> Outcomes {
  Outcomes { passed: @passed, failed: @failed, crashed: @crashed, timed_out: @timed_out }
}

// Claims read a run's fields through this, and the code through `outcomes`.
pub spec fn Run.had(self, outcome: Outcome) -> Bool {
  match outcome {
    :passed => @passed
    :failed => @failed
    :crashed => @crashed
    :timed_out => @timed_out
  }
}

// The runs of the newest revisions, newest first.
pub type History { pub readonly runs: List<Run> = [] }
  claim @runs.size <= kept_revisions
  // allow(slow-guard): there are at most ten runs
  claim every i in 0..@runs.size {
    every j in 0..i { @runs[j].revision > @runs[i].revision }
  }

pub History is store.Row

pub fn History.new() -> History { History {} }

pub fn History.has_run(self, revision: Revision) -> Bool {
  @runs.any(run => run.revision == revision)
}

pub spec fn History.saw(self, revision: Revision, outcome: Outcome) -> Bool {
  any run in @runs { run.revision == revision and run.had(outcome) }
}

pub spec fn History.has_moved_past(self, revision: Revision) -> Bool {
  @runs.size == 10 and every run in @runs { run.revision > revision }
}

// Returns true if no result of `earlier` has been lost, except to ten newer revisions.
pub fn History.keeps(self, earlier: History) -> Bool {
  claim result == @has_kept(earlier)

  earlier.runs.all(was => {
    @runs.any(
      run => run.revision == was.revision and run.outcomes().union(was.outcomes()) == run.outcomes()
    ) or (@runs.size == kept_revisions and @runs.all(run => run.revision > was.revision))
  })
}

pub spec fn History.has_kept(self, earlier: History) -> Bool {
  every run in earlier.runs {
    @has_moved_past(run.revision)
      or every outcome: Outcome { @saw(run.revision, outcome) or not run.had(outcome) }
  }
}

// Returns false if the revision is too old to be kept.
pub fn History.record(edit self, revision: Revision, outcome: Outcome) -> Bool {
  claim result == not (old self).has_moved_past(revision)
  claim if result { @saw(revision, outcome) } else { identical(self, old self) }

  // An earlier result is forgotten only for ten newer revisions, and no result is made up.
  claim every other: Revision {
    every seen: Outcome {
      if (old self).saw(other, seen) { @saw(other, seen) or @has_moved_past(other) }
    }
  }

  claim every other: Revision {
    every seen: Outcome {
      if @saw(other, seen) {
        (old self).saw(other, seen) or (other == revision and seen == outcome)
      }
    }
  }

  // A late result never pushes out a newer one, and what's too old stays so.
  claim every other: Revision {
    every seen: Outcome {
      if other >= revision and (old self).saw(other, seen) { @saw(other, seen) }
    }
  }

  claim every other: Revision {
    if (old self).has_moved_past(other) { @has_moved_past(other) }
  }

  at = @runs.find_where(run => run.revision <= revision) else @runs.size
  if at == kept_revisions { return false }

  if @runs.get(at) is some(run) and run.revision == revision {
    @runs[at] = Run(revision, run.outcomes().union(Outcomes.only(outcome)))
  } else {
    @runs.insert(at, Run(revision, Outcomes.only(outcome)))
    @runs.truncate(kept_revisions)
  }

  true
}

spec fn have(runs: [Run], revision: Revision, outcome: Outcome) -> Bool {
  any run in runs { run.revision == revision and run.had(outcome) }
}

// It has each result of the two that isn't behind ten newer revisions, and no other.
pub spec fn History.unites(self, a: [Run], b: [Run]) -> Bool {
  every revision: Revision {
    every outcome: Outcome {
      @saw(revision, outcome)
        == ((have(a, revision, outcome) or have(b, revision, outcome))
          and not @has_moved_past(revision))
    }
  }
}

// Adds the other's results, as if each had been posted here.
pub fn History.record_all(edit self, other: History) {
  claim @unites(old @runs, other.runs)
  claim if other.runs.is_empty() { identical(self, old self) }

  for run in other.runs { @record_run(run) }
}

fn History.record_run(edit self, run: Run) {
  claim @unites(old @runs, [run])
  claim every revision: Revision {
    if (old self).has_moved_past(revision) { @has_moved_past(revision) }
  }

  if run.passed { _ = @record(run.revision, :passed) }
  if run.failed { _ = @record(run.revision, :failed) }
  if run.crashed { _ = @record(run.revision, :crashed) }
  if run.timed_out { _ = @record(run.revision, :timed_out) }
}

pub fn History.retract(edit self, revision: Revision) {
  claim every other: Revision {
    every seen: Outcome {
      @saw(other, seen) == ((old self).saw(other, seen) and other != revision)
    }
  }

  if @runs.find_where(run => run.revision == revision) is some(at) { _ = @runs.remove(at) }
}

// Two different outcomes are kept for the revision.
pub spec fn History.disagrees_at(self, revision: Revision) -> Bool {
  any a: Outcome {
    any b: Outcome { a != b and @saw(revision, a) and @saw(revision, b) }
  }
}

// Returns none if the test never ran. One lucky pass doesn't clear an unreliable test: an outcome
// stays for as long as the run that disagreed about it is kept.
pub fn History.outcomes(self) -> Outcomes? {
  claim (result is none) == @runs.is_empty()
  claim if result is some(found) {
    every outcome: Outcome {
      found.has(outcome) == any run in @runs {
        run.had(outcome)
          and (@disagrees_at(run.revision)
            or every other in @runs { other.revision <= run.revision })
      }
    }
  }

  newest = try @runs.first()
  var found = newest.outcomes()
  for at, run in @runs {
    invariant every outcome: Outcome {
      found.has(outcome)
        == (newest.had(outcome)
          or any done in @runs[..at] { done.had(outcome) and @disagrees_at(done.revision) })
    }

    if run.outcomes().behavior() is :unreliable { found = found.union(run.outcomes()) }
  }

  found
}

pub fn History.behavior(self) -> Behavior? {
  claim (result is none) == @runs.is_empty()
  claim (result == :unreliable) == any revision: Revision { @disagrees_at(revision) }

  @outcomes()?.behavior()
}
