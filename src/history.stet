// What one test has done lately on one configuration.
part proofs/history

import json { Json }
import server/store

pub const kept_revisions = 10

// A later revision has a higher number. JavaScript reads any of these exactly.
pub type Revision = Int where 0 <= it < 1 << 53

pub type Outcome = passed | failed
pub Outcome is Json

// What a test does, or is expected to do.
pub type Behavior = passing | failing | unreliable
pub Behavior is Json

pub table allows(behavior: Behavior, outcome: Outcome) -> Bool {
  :passing | :failed => false
  :failing | :passed => false
  _        | _       => true
}

// Everything that was posted for one revision.
pub data Run is Json { revision: Revision, passed: Bool, failed: Bool } where passed or failed

pub fn Run.had(self, outcome: Outcome) -> Bool {
  match outcome {
    :passed => @passed
    :failed => @failed
  }
}

// The runs of the newest revisions, newest first.
pub type History { pub readonly runs: List<Run> = [] }
  claim @runs.size <= kept_revisions
  // allow(slow-guard): there are at most ten runs
  claim every i in 0..@runs.size {
    every j in 0..i { @runs[j].revision > @runs[i].revision }
  }

pub History is store.Row

pub fn History.new() -> History { History {} }

pub fn History.has_run(self, revision: Revision) -> Bool {
  @runs.any(run => run.revision == revision)
}

pub spec fn History.saw(self, revision: Revision, outcome: Outcome) -> Bool {
  any run in @runs { run.revision == revision and run.had(outcome) }
}

pub spec fn History.has_moved_past(self, revision: Revision) -> Bool {
  @runs.size == 10 and every run in @runs { run.revision > revision }
}

// Returns true if no result of `earlier` has been lost, except to ten newer revisions.
pub fn History.keeps(self, earlier: History) -> Bool {
  claim result == @has_kept(earlier)

  earlier.runs.all(was => {
    @runs.any(
      run => run.revision == was.revision
        and (run.passed or not was.passed)
        and (run.failed or not was.failed)
    ) or (@runs.size == kept_revisions and @runs.all(run => run.revision > was.revision))
  })
}

pub spec fn History.has_kept(self, earlier: History) -> Bool {
  every run in earlier.runs {
    @has_moved_past(run.revision)
      or ((@saw(run.revision, :passed) or not run.passed)
        and (@saw(run.revision, :failed) or not run.failed))
  }
}

// Returns false if the revision is too old to be kept.
pub fn History.record(edit self, revision: Revision, outcome: Outcome) -> Bool {
  claim result == not (old self).has_moved_past(revision)
  claim if result { @saw(revision, outcome) } else { identical(self, old self) }

  // An earlier result is forgotten only for ten newer revisions, and no result is made up.
  claim every other: Revision {
    every seen: Outcome {
      if (old self).saw(other, seen) { @saw(other, seen) or @has_moved_past(other) }
    }
  }

  claim every other: Revision {
    every seen: Outcome {
      if @saw(other, seen) {
        (old self).saw(other, seen) or (other == revision and seen == outcome)
      }
    }
  }

  // A late result never pushes out a newer one, and what's too old stays so.
  claim every other: Revision {
    every seen: Outcome {
      if other >= revision and (old self).saw(other, seen) { @saw(other, seen) }
    }
  }

  claim every other: Revision {
    if (old self).has_moved_past(other) { @has_moved_past(other) }
  }

  (passed, failed) = (outcome is :passed, outcome is :failed)
  at = @runs.find_where(run => run.revision <= revision) else @runs.size
  if at == kept_revisions { return false }

  if @runs.get(at) is some(run) and run.revision == revision {
    @runs[at] = Run { revision, passed: run.passed or passed, failed: run.failed or failed }
  } else {
    @runs.insert(at, Run { revision, passed, failed })
    @runs.truncate(kept_revisions)
  }

  true
}

pub fn History.retract(edit self, revision: Revision) {
  claim every other: Revision {
    every seen: Outcome {
      @saw(other, seen) == ((old self).saw(other, seen) and other != revision)
    }
  }

  if @runs.find_where(run => run.revision == revision) is some(at) { _ = @runs.remove(at) }
}

// Returns none if the test never ran. One lucky pass doesn't clear an unreliable test: it stays so
// for as long as the run that showed it is kept.
pub fn History.behavior(self) -> Behavior? {
  claim (result is none) == @runs.is_empty()
  claim (result == :unreliable)
    == any revision: Revision { @saw(revision, :passed) and @saw(revision, :failed) }

  // What the newest revision did is never ruled out.
  claim every run in @runs {
    if every other in @runs { other.revision <= run.revision } {
      every outcome: Outcome {
        if run.had(outcome) { result is some(behavior) and allows(behavior, outcome) }
      }
    }
  }

  newest = try @runs.first()
  if @runs.any(run => run.passed and run.failed) { return :unreliable }
  if newest.passed { :passing } else { :failing }
}
