// Build machines post what they saw, and developers ask whether a result is a surprise.
import error
import format
import json { Json }
import settings
import server/http { Request, Response }
import server/slots
import server/verbs { Verbs }
import ./access { Builder, Developer, Maintainer }
import ./history { Revision }
import ./matrix { ConfigurationKey }
import ./outcomes { Outcome }
import ./outlook { Outlook }
import ./selector { Configuration, selects }
import ./state { database, State, TestName }

// Other writers wait for a change, so this is as many tests as one may touch.
const batch_size = 10_000

// How many tests a retraction takes in one change. Tests lower it, to try many orders cheaply.
pub data Batching { size: Size = batch_size } where size > 0

pub fn add_routes(edit router: http.Router<Text>) {
  router.write("POST /results", record)
  router.write("POST /retractions", retract)
  router.read("POST /checks", judge)
}

data TestResult { name: TestName, outcome: Outcome }
TestResult is Json { name as "test" }

type TestResults = List<TestResult> where it.size <= batch_size, "must have at most 10,000 results"

data Posting is Json { revision: Revision, configuration: Configuration, results: TestResults }
data Receipt is Json { recorded: Int, too_old: Int }

fn record(by: Builder, request: Request, posting: Posting) -> Response {
  database.write(request, by.caller, (state, _) => {
    (key, _) = state.matrix().resolve(posting.configuration)
    http.json_of(200, record_all(edit state, key, posting.revision, posting.results))
  })
}

fn record_all(edit state: State, key: Str, revision: Revision, results: [TestResult]) -> Receipt {
  claim has_recorded(state, old state, key, revision, results)
  claim adds_no_more(state, old state, key, revision, results)
  claim loses_nothing(state, old state)
  claim result.too_old == results.count(each => is_too_old(old state, each.name, key, revision))
  claim result.recorded + result.too_old == results.size

  var recorded = 0
  for at, each in results {
    invariant every name: Text {
      is_too_old(state, name, key, revision) == is_too_old(old state, name, key, revision)
    }

    invariant loses_nothing(state, old state)
    invariant at - recorded
      == results[..at].count(done => is_too_old(old state, done.name, key, revision))

    if state.record(each.name, key, revision, each.outcome) { recorded += 1 }
  }

  Receipt { recorded, too_old: results.size - recorded }
}

spec fn is_too_old(state: State, name: Str, key: Str, revision: Revision) -> Bool {
  state.history(name, key).has_moved_past(revision)
}

spec fn has_recorded(
  now: State,
  was: State,
  key: Str,
  revision: Revision,
  results: [TestResult],
) -> Bool {
  every each in results {
    is_too_old(was, each.name, key, revision)
      or now.history(each.name, key).saw(revision, each.outcome)
  }
}

// So a posting can't make a test seem to have run on another configuration.
spec fn adds_no_more(
  now: State,
  was: State,
  key: Str,
  revision: Revision,
  results: [TestResult],
) -> Bool {
  every name: Text {
    every on: Text {
      every other: Revision {
        every outcome: Outcome {
          if now.history(name, on).saw(other, outcome)
              and not was.history(name, on).saw(other, outcome) {
            on == key
              and other == revision
              and any each in results { each.name == name and each.outcome == outcome }
          }
        }
      }
    }
  }
}

// Accepted rules stay as they are, and a result only gives way to ten newer revisions.
spec fn loses_nothing(now: State, was: State) -> Bool {
  every name: Text {
    (was.tests.row(name) is none or identical(now.tests.row(name), was.tests.row(name)))
      and every key: Text { now.history(name, key).has_kept(was.history(name, key)) }
  }
}

data Retraction is Json { revision: Revision, configuration: Configuration }
data Retracted is Json { retracted: Int }

// The status of a write that found too much to retract at once. It's never sent.
const needs_batches = 413

// This leaves a repeat most of its 30 seconds, in case the first fails and it has to do the rest.
const wait_for_first = 10s

// Takes back what was posted for a revision, as by a broken machine. A revision number that's far
// too high would otherwise hide every real result after it.
//
// The store only knows an idempotency key once the last change is saved, so requests under one key
// take turns. A repeat would otherwise run batches of its own, even after the first had its reply.
fn retract(caller: Maintainer, request: Request, retraction: Retraction) -> Response {
  // A header that can't be read is left for `database.write` to refuse, as on any other route.
  sent = request.header("idempotency-key") catch _ { none }
  key = sent else return carry_out(caller, request, retraction)
  slot = "retraction {caller.id} {key}"
  response = slots.run_when_free(slot, () => 1, wait_for_first, () => {
    carry_out(caller, request, retraction)
  })

  response else fail error.conflict(
    "a retraction under this key is still running, so try again",
    code: "still_running",
  )
}

// The last change looks through all the tests itself, so it takes the whole of any posting that
// came before it. If they're too many for one change, batches of them go first. If that fails
// partway, sending it again does the rest.
fn carry_out(caller: Maintainer, request: Request, retraction: Retraction) -> Response {
  (revision, limit) = (retraction.revision, settings.Given<Batching>.get().size)
  var retracted = 0
  loop {
    // This is tried first, so that a repeated request stops here. A rollback leaves the request's
    // idempotency key unused, and allows another try.
    response = database.write(request, caller, (state, tx) => {
      key = retraction.key_in(state)
      rest = retract_all(edit state, key, revision, limit) else {
        tx.rollback()
        return http.empty(needs_batches)
      }

      http.json_of(200, Retracted { retracted: retracted + rest })
    })

    if response.status != needs_batches { return response }

    names =
      database.read(request, state => tests_that_ran(state, retraction.key_in(state), revision))
    for batch in names.chunks(limit) {
      retracted += database.change(caller, (state, _) => {
        key = retraction.key_in(state)
        retract_from(edit state, batch, key, revision)
      })
    }
  }
}

// Each change asks again, since a key may mean another build once the matrix has changed.
fn Retraction.key_in(self, state: State) -> ConfigurationKey {
  state.matrix().resolve(@configuration).0
}

// Returns how many tests lost the revision, or none if that would be more than `limit`.
fn retract_all(edit state: State, key: Str, revision: Revision, limit: Size) -> Int? {
  claim if result is none { identical(state, old state) }
  claim if result is not none and (old state).is_valid() {
    every name: Text { has_retracted(state, old state, name, key, revision) }
  }

  names = tests_that_ran(state, key, revision)
  if names.size > limit { return none }
  retract_from(edit state, names, key, revision)
}

// Returns how many of these tests had the revision.
fn retract_from(edit state: State, names: [Text], key: Str, revision: Revision) -> Int {
  claim every name: Text {
    if names.has(name) {
      has_retracted(state, old state, name, key, revision)
    } else {
      every on: Text {
        identical(state.history(name, on), (old state).history(name, on))
      }
    }
  }

  count = names.count(name => state.history(name, key).has_run(revision))
  for name in names { state.retract(name, key, revision) }
  count
}

// The test has lost that revision on that configuration, and nothing else.
spec fn has_retracted(now: State, was: State, name: Str, key: Str, revision: Revision) -> Bool {
  every on: Text {
    every other: Revision {
      every outcome: Outcome {
        now.history(name, on).saw(other, outcome)
          == (was.history(name, on).saw(other, outcome) and not (on == key and other == revision))
      }
    }
  }
}

fn tests_that_ran(state: State, key: Str, revision: Revision) -> List<Text> {
  claim if state.is_valid() {
    every name: Text {
      result.has(name) == any run in state.history(name, key).runs { run.revision == revision }
    }
  }

  state.tests.all().keys().filter(name => state.history(name, key).has_run(revision))
}

data Question is Json { configuration: Configuration, results: TestResults }

data Verdict {
  name: Text,
  outcome: Outcome,
  is_surprise: Bool,
  outlook: format.Flat<Outlook>,
  rule: Text?,
}

Verdict is Json {
  name as "test"
  writes_null = true
}

data Verdicts is Json { surprises: Int, results: List<Verdict> }

// This saves nothing, since a developer's results may come from code that never lands.
fn judge(_: Developer, request: Request, question: Question) -> Verdicts {
  database.read(request, state => {
    (key, configuration) = state.matrix().resolve(question.configuration)
    results = verdicts_on(state, key, configuration.value, question.results)
    Verdicts { surprises: results.count(verdict => verdict.is_surprise), results }
  })
}

fn verdicts_on(
  state: State,
  key: Str,
  configuration: Configuration,
  asked: [TestResult],
) -> List<Verdict> {
  claim are_verdicts(result, state, key, configuration, asked)

  // No crash or timeout goes unnoticed, unless a maintainer accepted that very outcome there.
  claim every verdict in result {
    if verdict.outcome is :crashed | :timed_out and not verdict.is_surprise {
      any rule in state.accepted(verdict.name).set.rules {
        selects(rule.when, configuration)
          and if verdict.outcome is :crashed {
            rule.outcomes.crashed
          } else {
            rule.outcomes.timed_out
          }
      }
    }
  }

  // A test may be listed many times, and its rules may be long, so each is looked up once.
  var found = Map<Text, (Outlook, Text?)>(), verdicts = List<Verdict>()
  for TestResult { name, outcome } in asked {
    invariant every each, entry in found { state.warrants(entry.0, each, key, configuration) }

    (known, rule) = found.get_or_insert_by(name, () => look_up(state, name, key, configuration))
    verdicts.push(Verdict {
      name,
      outcome,
      is_surprise: known.is_surprised_by(outcome),
      outlook: format.Flat(known),
      rule,
    })
  }

  verdicts
}

spec fn are_verdicts(
  verdicts: [Verdict],
  state: State,
  key: Str,
  configuration: Configuration,
  asked: [TestResult],
) -> Bool {
  verdicts.size == asked.size and every i, verdict in verdicts {
    verdict.name == asked[i].name
      and verdict.outcome == asked[i].outcome
      and state.warrants(verdict.outlook.value, verdict.name, key, configuration)
      and verdict.is_surprise == verdict.outlook.value.is_surprised_by(verdict.outcome)
  }
}

// Returns what to expect, and the words of the rule that says so.
fn look_up(state: State, name: Str, key: Str, configuration: Configuration) -> (Outlook, Text?) {
  claim state.warrants(result.0, name, key, configuration)

  set = state.accepted(name).set
  (
    Outlook(set, configuration, state.history(name, key)),
    set.rule_for(configuration).map(rule => rule.describe()),
  )
}
