// Defining and reading the build matrix.
import error
import json { Json }
import server/http { Request, Response }
import server/verbs { Verbs }
import ./access { Developer, Maintainer }
import ./matrix { Combinations, Dimensions, Exclusions, SoundMatrix }
import ./selector { Configuration }
import ./state { database, State }

pub fn add_routes(edit router: http.Router<Text>) {
  router.read("GET /matrix", show)
  router.read("GET /configurations", list_configurations)
  router.write("PUT /matrix", define)
}

// In a request, `version` is that of the matrix that the maintainer edited.
data Definition is Json {
  version: Int,
  dimensions: Dimensions,
  combinations: Combinations = [Map()],
  excluded: Exclusions = [],
}

fn current_definition(state: State) -> Definition {
  // A new server has no configurations, but shows the defaults, for a maintainer to start from.
  if state.matrix_version() == 0 { return Definition { version: 0, dimensions: [] } }

  current = state.matrix()
  Definition {
    version: state.matrix_version(),
    dimensions: current.dimensions,
    combinations: current.combinations,
    excluded: current.excluded,
  }
}

fn show(_: Developer, request: Request) -> Definition {
  database.read(request, state => current_definition(state))
}

data ConfigurationList is Json { configurations: List<Frozen<Configuration>> }

fn list_configurations(_: Developer, request: Request) -> ConfigurationList {
  database.read(request, state => ConfigurationList {
    configurations: state.matrix().configurations.values(),
  })
}

fn define(caller: Maintainer, request: Request, definition: Definition) -> Response {
  defined = request.compute(() => {
    SoundMatrix(definition.dimensions, definition.combinations, definition.excluded)
  })

  database.write(request, caller, (state, _) => {
    redefine(edit state, definition.version, defined)
    http.json_of(200, current_definition(state))
  })
}

fn redefine(edit state: State, seen: Int, defined: SoundMatrix) {
  claim if succeeds {
    seen == (old state).current_version()
      and identical(state.current_matrix(), defined.matrix.value)
  }

  earlier = state.matrix()
  if not state.set_matrix(seen, defined.matrix) {
    fail error.conflict("the matrix is now at version {state.matrix_version()}", code: "stale")
  }

  if state.results.size() > 0 and defined.matrix.misreads(earlier) is some(reason) {
    fail error.conflict(reason, code: "has_results")
  }
}
