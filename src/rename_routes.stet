// Moving a test's results and rules to another name.
import error
import json { Json }
import server/http { Request, Response }
import server/verbs { Verbs }
import ./access { Maintainer }
import ./rules { JoinError }
import ./state { database, max_rules, stale_rules, State, TestName }
import ./views { NewVersion }

pub fn add_routes(edit router: http.Router<Text>) {
  // Each of the two names may have as many rules as an acceptance can hold.
  options = http.Options { cpu: 10s, memory: 1 << 30 }
  router.with(options, group => { group.write("POST /renames", rename) })
}

// `version` is that of the old name's accepted rules.
data Renaming is Json { from: TestName, to: TestName, version: Int }

fn rename(caller: Maintainer, request: Request, renaming: Renaming) -> Response {
  if renaming.from == renaming.to {
    fail error.with_field(error.bad_request("must differ from `from`"), "to")
  }

  database.write(request, caller, (state, _) => {
    http.json_of(200, NewVersion {
      version: move_test(edit state, renaming.from, renaming.to, renaming.version),
    })
  })
}

// `seen` is the version of the rules that the maintainer means to move. Returns the new version.
fn move_test(edit state: State, from: Str, to: TestName, seen: Int) -> Int {
  require from != to
  spec own = (old state).accepted(to).set
  spec brought = (old state).accepted(from).set

  claim succeeds
    == ((old state).tests.row(from)?.version == seen
      and own.joined(brought).size <= 5_000
      and own.can_gain(brought))
  claim if fails { identical(state, old state) }
  claim state.differs_only_in(old state, from, to)
  claim if succeeds {
    state.tests.row(from) is none
      and (every key: Text { state.has_moved_results(old state, from, to, key) })
      and state.accepted(to).version == result
      and result > (old state).last_version
      and identical(state.accepted(to).set.rules, own.joined(brought))
  }

  moved = error.found(state.tests.get(from))
  if seen != moved.version { fail stale_rules("version") }

  set = state.accepted(to).set.followed_by(moved.set, max_rules) catch e { fail refusal(e) }
  state.rename(from, to, set)
}

fn refusal(reason: JoinError) -> error.Error {
  match reason {
    :too_many => error.conflict(
      "this would leave the new name with over {max_rules} rules",
      code: "too_many_rules",
    )
    :conflict => error.conflict(
      "this could give one configuration two rules that allow different outcomes",
      code: "conflicting_rules",
    )
  }
}
