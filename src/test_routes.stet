// What's known about a test.
import error
import json { Json }
import server/http { Request }
import server/verbs { Verbs }
import ./access { Developer }
import ./history { Behavior, Run }
import ./selector { Configuration }
import ./state { database, TestName }

pub fn add_routes(edit router: http.Router<Text>) { router.read("GET /test", show) }

// The name is in the query, since it's usually a path and may have any characters.
data Named is http.Query { name: TestName }

data Cell {
  configuration: Frozen<Configuration>,
  expected: Behavior,
  is_guess: Bool,
  observed: Behavior?,
  runs: List<Run>,
}

Cell is Json { writes_null = true }

data Report { name: Text, version: Int, is_unreliable: Bool, configurations: List<Cell> }
Report is Json { name as "test" }

fn show(_: Developer, request: Request, named: Named) -> Report {
  name = named.name
  database.read(request, state => {
    accepted = error.found(state.tests.get(name))
    cells = state.matrix().configurations.map((key, configuration) => {
      recent = state.history(name, key)
      Cell {
        configuration,
        expected: accepted.set.expected(configuration.value),
        is_guess: recent.runs.is_empty(),
        observed: recent.behavior(),
        runs: recent.runs,
      }
    })

    Report {
      name,
      version: accepted.version,
      is_unreliable: cells.any(cell => cell.observed == :unreliable),
      configurations: cells,
    }
  })
}
