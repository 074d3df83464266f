// What's known about a test.
import error
import format
import json { Json }
import server/http { Request }
import server/verbs { Verbs }
import ./access { Developer }
import ./history { Run }
import ./outlook { Outlook }
import ./selector { Configuration }
import ./state { database, TestName }

pub fn add_routes(edit router: http.Router<Text>) { router.read("GET /test", show) }

// The name is in the query, since it's usually a path and may have any characters.
data Named is http.Query { name: TestName }

data Cell is Json {
  configuration: Frozen<Configuration>,
  outlook: format.Flat<Outlook>,
  runs: List<Run>,
}

data Report { name: Text, version: Int, is_unreliable: Bool, configurations: List<Cell> }
Report is Json { name as "test" }

fn show(_: Developer, request: Request, named: Named) -> Report {
  name = named.name
  database.read(request, state => {
    accepted = error.found(state.tests.get(name))
    cells = state.matrix().configurations.map((key, configuration) => {
      recent = state.history(name, key)
      known = Outlook(accepted.set, configuration.value, recent)
      Cell { configuration, outlook: format.Flat { value: known }, runs: recent.runs }
    })

    Report {
      name,
      version: accepted.version,
      is_unreliable: cells.any(cell => cell.outlook.value.observed == :unreliable),
      configurations: cells,
    }
  })
}
