// What holds of a whole series of results, with no retraction among them.
part of history

type Posted = (Revision, Outcome)

// The history holds each of the results that isn't behind ten newer revisions, and nothing else.
spec fn History.sums_up(self, results: [Posted]) -> Bool {
  (every (revision, outcome) in results { @saw(revision, outcome) or @has_moved_past(revision) })
    and every revision: Revision {
      every outcome: Outcome {
        if @saw(revision, outcome) { results.has((revision, outcome)) }
      }
    }
}

fn history_of(results: [Posted]) -> History {
  claim result.sums_up(results)

  var history = History()
  for (revision, outcome) in results { _ = history.record(revision, outcome) }

  history
}

// Rule 3, with its limit.
pub proof fn disagreement_is_unreliable(results: [Posted]) {
  claim (history_of(results).behavior() == :unreliable) == any revision: Revision {
    not history_of(results).has_moved_past(revision) and any a: Outcome {
      any b: Outcome {
        a != b and results.has((revision, a)) and results.has((revision, b))
      }
    }
  }
}

// Neither the order in which results arrive nor a repeat changes which of them count.
pub proof fn order_is_ignored(a: [Posted], b: [Posted], posted: Posted) {
  require every each in a { b.has(each) }, every each in b { a.has(each) }
  claim history_of(a).saw(posted.0, posted.1) == history_of(b).saw(posted.0, posted.1)

  // Each keeps whatever the other does.
  keeps_no_less(history_of(a), history_of(b), a, posted)
  keeps_no_less(history_of(b), history_of(a), a, posted)
}

// Uniting two names' histories keeps just what posting all of their results under one would have.
pub proof fn uniting_is_posting(united: History, a: [Posted], b: [Posted], posted: Posted) {
  require (a + b).size <= Size.max_items()
  claim if united.unites(history_of(a).runs, history_of(b).runs) {
    united.saw(posted.0, posted.1) == history_of(a + b).saw(posted.0, posted.1)
  }

  if united.unites(history_of(a).runs, history_of(b).runs) {
    // A result that either name had dropped is too old for the two together.
    prove every (revision, outcome) in a {
      united.saw(revision, outcome) or united.has_moved_past(revision)
    } by {
      // The reason is the same for both names.
      stays_too_old(united, history_of(a), revision)
    }

    prove every (revision, outcome) in b {
      united.saw(revision, outcome) or united.has_moved_past(revision)
    } by {
      stays_too_old(united, history_of(b), revision)
    }

    // So both sum up the same results, and each keeps whatever the other does.
    keeps_no_less(united, history_of(a + b), a + b, posted)
    keeps_no_less(history_of(a + b), united, a + b, posted)
  }
}

proof fn stays_too_old(now: History, earlier: History, revision: Revision) {
  require now.has_kept(earlier)
  claim if earlier.has_moved_past(revision) { now.has_moved_past(revision) }

  if earlier.has_moved_past(revision) and not now.has_moved_past(revision) {
    pigeonhole(earlier.runs, run => run.revision, now.runs.map(run => run.revision))
  }
}

proof fn keeps_no_less(ours: History, theirs: History, results: [Posted], posted: Posted) {
  require ours.sums_up(results), theirs.sums_up(results)
  claim if ours.saw(posted.0, posted.1) { theirs.saw(posted.0, posted.1) }

  if ours.saw(posted.0, posted.1) and theirs.has_moved_past(posted.0) {
    // Ours would have to hold their ten revisions as well as this one.
    prove every run in theirs.runs { ours.runs.map(each => each.revision).has(run.revision) }

    pigeonhole(theirs.runs, run => run.revision, ours.runs.map(run => run.revision))
  }
}
