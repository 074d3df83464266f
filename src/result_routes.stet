// Build machines post what they saw.
import json { Json }
import server/http { Request, Response }
import server/verbs { Verbs }
import ./access { Builder }
import ./history { Revision }
import ./outcomes { Outcome }
import ./selector { Configuration }
import ./state { database, State, TestName }

pub fn add_routes(edit router: http.Router<Text>) { router.write("POST /results", record) }

pub data TestResult { name: TestName, outcome: Outcome }
pub TestResult is Json { name as "test" }

// A posting and a check have the same limit.
pub type TestResults = List<TestResult> where it.size <= 10_000, "must have at most 10,000 results"

data Posting is Json { revision: Revision, configuration: Configuration, results: TestResults }
data Receipt is Json { recorded: Int, too_old: Int }

fn record(by: Builder, request: Request, posting: Posting) -> Response {
  database.write(request, by.caller, (state, _) => {
    (key, _) = state.matrix().resolve(posting.configuration)
    http.json_of(200, record_all(edit state, key, posting.revision, posting.results))
  })
}

fn record_all(edit state: State, key: Str, revision: Revision, results: [TestResult]) -> Receipt {
  claim has_recorded(state, old state, key, revision, results)
  claim adds_no_more(state, old state, key, revision, results)
  claim loses_nothing(state, old state)
  claim result.too_old == results.count(each => is_too_old(old state, each.name, key, revision))
  claim result.recorded + result.too_old == results.size

  var recorded = 0
  for at, each in results {
    invariant every name: Text {
      is_too_old(state, name, key, revision) == is_too_old(old state, name, key, revision)
    }

    invariant loses_nothing(state, old state)
    invariant at - recorded
      == results[..at].count(done => is_too_old(old state, done.name, key, revision))

    if state.record(each.name, key, revision, each.outcome) { recorded += 1 }
  }

  Receipt { recorded, too_old: results.size - recorded }
}

spec fn is_too_old(state: State, name: Str, key: Str, revision: Revision) -> Bool {
  state.history(name, key).has_moved_past(revision)
}

spec fn has_recorded(
  now: State,
  was: State,
  key: Str,
  revision: Revision,
  results: [TestResult],
) -> Bool {
  every each in results {
    is_too_old(was, each.name, key, revision)
      or now.history(each.name, key).saw(revision, each.outcome)
  }
}

// So a posting can't make a test seem to have run on another configuration.
spec fn adds_no_more(
  now: State,
  was: State,
  key: Str,
  revision: Revision,
  results: [TestResult],
) -> Bool {
  every name: Text {
    every on: Text {
      every other: Revision {
        every outcome: Outcome {
          if now.history(name, on).saw(other, outcome)
              and not was.history(name, on).saw(other, outcome) {
            on == key
              and other == revision
              and any each in results { each.name == name and each.outcome == outcome }
          }
        }
      }
    }
  }
}

// Accepted rules stay as they are, and a result only gives way to ten newer revisions.
spec fn loses_nothing(now: State, was: State) -> Bool {
  every name: Text {
    (was.tests.row(name) is none or identical(now.tests.row(name), was.tests.row(name)))
      and every key: Text { now.history(name, key).has_kept(was.history(name, key)) }
  }
}
