// Moving a test's results and rules to another name.
import error
import json { Json }
import server/http { Request, Response }
import server/verbs { Verbs }
import ./access { Maintainer }
import ./state { database, stale_rules, State, TestName }

pub fn add_routes(edit router: http.Router<Text>) {
  // Each of the two names may have as many rules as an acceptance can hold.
  options = http.Options { cpu: 10s, memory: 1 << 30 }
  router.with(options, group => { group.write("POST /renames", rename) })
}

// `version` is that of the old name's accepted rules.
data Renaming is Json { from: TestName, to: TestName, version: Int }
data Receipt is Json { version: Int }

fn rename(caller: Maintainer, request: Request, renaming: Renaming) -> Response {
  if renaming.from == renaming.to {
    fail error.with_field(error.bad_request("must differ from `from`"), "to")
  }

  database.write(request, caller, (state, _) => {
    http.json_of(200, Receipt {
      version: move_test(edit state, renaming.from, renaming.to, renaming.version),
    })
  })
}

// `seen` is the version of the rules that the maintainer means to move. Returns the new version.
fn move_test(edit state: State, from: Str, to: TestName, seen: Int) -> Int {
  require from != to

  moved = error.found(state.tests.get(from))
  if seen != moved.version { fail stale_rules("version") }
  set = state.accepted(to).set.followed_by(moved.set) else fail error.conflict(
    "this could give one configuration two rules that allow different outcomes",
    code: "conflicting_rules",
  )

  state.rename(from, to, set)
}
