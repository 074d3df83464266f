// Build machines post what they saw.
import json { Json }
import server/http { Request, Response }
import server/verbs { Verbs }
import ./access { Builder }
import ./history { Outcome, Revision }
import ./selector { Configuration }
import ./state { database, TestName }

// Other writers wait for a change, so this is as many tests as one may touch.
const batch_size = 10_000

pub fn add_routes(edit router: http.Router<Text>) { router.write("POST /results", record) }

data TestResult { name: TestName, outcome: Outcome }
TestResult is Json { name as "test" }

type TestResults = List<TestResult> where it.size <= batch_size, "must have at most 10,000 results"

data Posting is Json { revision: Revision, configuration: Configuration, results: TestResults }
data Receipt is Json { recorded: Int, too_old: Int }

fn record(by: Builder, request: Request, posting: Posting) -> Response {
  database.write(request, by.caller, (state, _) => {
    (key, _) = state.matrix().resolve(posting.configuration)
    var recorded = 0
    for result in posting.results {
      if state.record(result.name, key, posting.revision, result.outcome) { recorded += 1 }
    }

    http.json_of(200, Receipt { recorded, too_old: posting.results.size - recorded })
  })
}
