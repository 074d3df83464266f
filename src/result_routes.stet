// Build machines post what they saw, and developers ask whether a result is a surprise.
import format
import json { Json }
import server/http { Request, Response }
import server/verbs { Verbs }
import ./access { Builder, Developer, Maintainer }
import ./history { Outcome, Revision }
import ./outlook { Outlook }
import ./selector { Configuration }
import ./state { database, State, TestName }

// Other writers wait for a change, so this is as many tests as one may touch.
const batch_size = 10_000

pub fn add_routes(edit router: http.Router<Text>) {
  router.write("POST /results", record)
  router.write("POST /retractions", retract)
  router.read("POST /checks", judge)
}

data TestResult { name: TestName, outcome: Outcome }
TestResult is Json { name as "test" }

type TestResults = List<TestResult> where it.size <= batch_size, "must have at most 10,000 results"

data Posting is Json { revision: Revision, configuration: Configuration, results: TestResults }
data Receipt is Json { recorded: Int, too_old: Int }

fn record(by: Builder, request: Request, posting: Posting) -> Response {
  database.write(request, by.caller, (state, _) => {
    (key, _) = state.matrix().resolve(posting.configuration)
    var recorded = 0
    for result in posting.results {
      if state.record(result.name, key, posting.revision, result.outcome) { recorded += 1 }
    }

    http.json_of(200, Receipt { recorded, too_old: posting.results.size - recorded })
  })
}

data Retraction is Json { revision: Revision, configuration: Configuration }
data Retracted is Json { retracted: Int }

// Takes back what was posted for a revision, as by a broken machine. A revision number that's far
// too high would otherwise hide every real result after it. This makes a change for each batch of
// tests, so if it fails partway, sending it again does the rest.
fn retract(caller: Maintainer, request: Request, retraction: Retraction) -> Retracted {
  revision = retraction.revision
  (key, names) = database.read(request, state => {
    (found, _) = state.matrix().resolve(retraction.configuration)
    (
      found,
      state.tests.all()
        .keys()
        .filter(name => state.history(name, found).runs.any(run => run.revision == revision)),
    )
  })

  for batch in names.chunks(batch_size) {
    database.change(caller, (state, _) => for name in batch { state.retract(name, key, revision) })
  }

  Retracted { retracted: names.size }
}

data Question is Json { configuration: Configuration, results: TestResults }

data Verdict {
  name: Text,
  outcome: Outcome,
  is_surprise: Bool,
  outlook: format.Flat<Outlook>,
  rule: Text?,
}

Verdict is Json {
  name as "test"
  writes_null = true
}

data Verdicts is Json { surprises: Int, results: List<Verdict> }

// This saves nothing, since a developer's results may come from code that never lands.
fn judge(_: Developer, request: Request, question: Question) -> Verdicts {
  database.read(request, state => {
    (key, configuration) = state.matrix().resolve(question.configuration)

    // A test may be listed many times, and its rules may be long, so each is looked up once.
    var found = Map<Text, (Outlook, Text?)>(), results = List<Verdict>()
    for TestResult { name, outcome } in question.results {
      (known, rule) =
        found.get_or_insert_by(name, () => look_up(state, name, key, configuration.value))
      results.push(Verdict {
        name,
        outcome,
        is_surprise: known.is_surprised_by(outcome),
        outlook: format.Flat(known),
        rule,
      })
    }

    Verdicts { surprises: results.count(verdict => verdict.is_surprise), results }
  })
}

// Returns what to expect, and the words of the rule that says so.
fn look_up(state: State, name: Str, key: Str, configuration: Configuration) -> (Outlook, Text?) {
  set = state.accepted(name).set
  (
    Outlook(set, configuration, state.history(name, key)),
    set.rule_for(configuration).map(rule => rule.describe()),
  )
}
