// Defining the build matrix.
import error
import json { Json }
import server/http { Request, Response }
import server/verbs { Verbs }
import ./access { Maintainer }
import ./matrix { Dimensions, Matrix }
import ./state { database }

pub fn add_routes(edit router: http.Router<Text>) { router.write("PUT /matrix", define) }

// In a request, `version` is that of the matrix that the maintainer edited.
data Definition is Json { version: Int, dimensions: Dimensions }

fn define(caller: Maintainer, request: Request, definition: Definition) -> Response {
  defined = Frozen.of(Matrix { dimensions: definition.dimensions })
  database.write(request, caller, (state, _) => {
    if definition.version != state.matrix_version() {
      fail error.conflict("the matrix is now at version {state.matrix_version()}", code: "stale")
    }

    state.set_matrix(defined)
    http.json_of(200, Definition { ..definition, version: state.matrix_version() })
  })
}
