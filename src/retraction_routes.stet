// A maintainer takes back what was posted for a revision, as by a broken machine. A revision number
// that's far too high would otherwise hide every real result after it.
import error
import json { Json }
import settings
import server/http { Request, Response }
import server/slots
import server/verbs { Verbs }
import ./access { Maintainer }
import ./history { Revision }
import ./matrix { ConfigurationKey }
import ./outcomes { Outcome }
import ./selector { Configuration }
import ./state { database, State }

// How many tests a retraction takes in one change, which other writers wait for. Tests lower it, to
// try many orders cheaply.
pub data Batching { size: BatchSize = 10_000 }
pub type BatchSize = Size where it > 0

pub fn add_routes(edit router: http.Router<Text>) { router.write("POST /retractions", retract) }

data Retraction is Json { revision: Revision, configuration: Configuration }
data Retracted is Json { retracted: Int }

// This leaves a repeat most of its 30 seconds, in case the first fails and it has to do the rest.
const wait_for_first = 10s

// The store only knows an idempotency key once the last change is saved, so requests under one key
// take turns. A repeat would otherwise run batches of its own, even after the first had its reply.
fn retract(caller: Maintainer, request: Request, retraction: Retraction) -> Response {
  // A header that can't be read is left for `database.write` to refuse, as on any other route.
  sent = request.header("idempotency-key") catch _ { none }
  idempotency_key = sent else return retract_until_done(caller, request, retraction)
  slot = "retraction {caller.id} {idempotency_key}"
  response = slots.run_when_free(slot, () => 1, wait_for_first, () => {
    retract_until_done(caller, request, retraction)
  })

  response else fail error.conflict(
    "a retraction under this key is still running, so try again",
    code: "still_running",
  )
}

// A retraction ends with one change that looks through all the tests itself, so it takes the whole
// of any posting that came before it. If they're too many for one change, batches of them go first.
// If that fails partway, sending it again does the rest.
fn retract_until_done(caller: Maintainer, request: Request, retraction: Retraction) -> Response {
  batch_size = settings.Given<Batching>.get().size
  var retracted = 0
  loop {
    // This is tried before any batch, so that a repeat of a finished request stops here.
    if try_last_change(caller, request, retraction, batch_size, retracted) is some(response) {
      return response
    }

    retracted += retract_batches(caller, request, retraction, batch_size)
  }
}

// Takes what's left, and replies with that count added to `retracted`. Returns none, having saved
// nothing, if more than a batch is left.
fn try_last_change(
  caller: Maintainer,
  request: Request,
  retraction: Retraction,
  batch_size: BatchSize,
  retracted: Int,
) -> Response? {
  database.write(request, caller, (state, tx) => {
    key = retraction.configuration_key(state)
    rest = retract_all(edit state, key, retraction.revision, batch_size) else {
      // The store lets a request write again only after one that rolled back and was refused.
      tx.rollback()
      fail error.conflict(code: "over_one_batch")
    }

    http.json_of(200, Retracted { retracted: retracted + rest })
  }) catch error.Error { code: "over_one_batch", .. } {
    return none
  }
}

// Takes the revision from the tests that have it now, with a change for each batch. Returns how
// many lost it.
fn retract_batches(
  caller: Maintainer,
  request: Request,
  retraction: Retraction,
  batch_size: BatchSize,
) -> Int {
  revision = retraction.revision
  names = database.read(request, state => {
    tests_that_ran(state, retraction.configuration_key(state), revision)
  })

  var retracted = 0
  for batch in names.chunks(batch_size) {
    retracted += database.change(caller, (state, _) => {
      key = retraction.configuration_key(state)
      retract_from(edit state, batch, key, revision)
    })
  }

  retracted
}

// Each change asks again, since a key may mean another build once the matrix has changed.
fn Retraction.configuration_key(self, state: State) -> ConfigurationKey {
  state.matrix().resolve(@configuration).0
}

// Returns how many tests lost the revision, or none if that would be more than `limit`.
fn retract_all(edit state: State, key: Str, revision: Revision, limit: Size) -> Int? {
  claim if result is none { identical(state, old state) }
  claim if result is not none and (old state).is_valid() {
    every name: Text { has_retracted(state, old state, name, key, revision) }
  }

  names = tests_that_ran(state, key, revision)
  if names.size > limit { return none }
  retract_from(edit state, names, key, revision)
}

// Returns how many of these tests had the revision.
fn retract_from(edit state: State, names: [Text], key: Str, revision: Revision) -> Int {
  claim every name: Text {
    if names.has(name) {
      has_retracted(state, old state, name, key, revision)
    } else {
      every on: Text {
        identical(state.history(name, on), (old state).history(name, on))
      }
    }
  }

  count = names.count(name => state.history(name, key).has_run(revision))
  for name in names { state.retract(name, key, revision) }
  count
}

// The test has lost that revision on that configuration, and nothing else.
spec fn has_retracted(now: State, was: State, name: Str, key: Str, revision: Revision) -> Bool {
  every on: Text {
    every other: Revision {
      every outcome: Outcome {
        now.history(name, on).saw(other, outcome)
          == (was.history(name, on).saw(other, outcome) and not (on == key and other == revision))
      }
    }
  }
}

fn tests_that_ran(state: State, key: Str, revision: Revision) -> List<Text> {
  claim if state.is_valid() {
    every name: Text {
      result.has(name) == any run in state.history(name, key).runs { run.revision == revision }
    }
  }

  state.tests.all().keys().filter(name => state.history(name, key).has_run(revision))
}
