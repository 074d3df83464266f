// Moving a test's results and rules to another name.
import error
import json { Json }
import server/http { Request, Response }
import server/verbs { Verbs }
import ./access { Maintainer }
import ./rules { RuleSet }
import ./state { database, stale_rules, State, TestName }

pub fn add_routes(edit router: http.Router<Text>) {
  // Each of the two names may have as many rules as an acceptance can hold.
  options = http.Options { cpu: 10s, memory: 512 << 20 }
  router.with(options, group => { group.write("POST /renames", rename) })
}

// `version` is that of the old name's accepted rules.
data Renaming is Json { from: TestName, to: TestName, version: Int }
data Receipt is Json { version: Int }

// What replaces the new name's rules of this `version`. `set` is none if the two names' conflict.
data Merged { version: Int, set: RuleSet? }

// The status of a write that found other rules than those that were merged. It's never sent.
const needs_merging = 412

// Looking for conflicts can take seconds, so the rules are merged before the change, where other
// writers don't wait for it. If they've changed by then, they're merged again.
fn rename(caller: Maintainer, request: Request, renaming: Renaming) -> Response {
  if renaming.from == renaming.to {
    fail error.with_field(error.bad_request("must differ from `from`"), "to")
  }

  loop {
    // Only the write refuses, so that a repeated request gets its first reply and not a 404.
    merged = database.read(request, state => merge_rules(state, renaming))
    response = database.write(request, caller, (state, tx) => {
      version = carry_out(edit state, renaming, merged) else {
        tx.rollback()
        return http.empty(needs_merging)
      }

      http.json_of(200, Receipt { version })
    })

    if response.status != needs_merging { return response }
  }
}

// Returns none if the old name's rules aren't of the version that the maintainer gave.
fn merge_rules(state: State, renaming: Renaming) -> Merged? {
  (own, moved) = (state.accepted(renaming.to), state.accepted(renaming.from))
  if moved.version != renaming.version { return none }
  Merged { version: own.version, set: own.set.followed_by(moved.set) }
}

// Returns the new version, or none if the rules have to be merged again.
fn carry_out(edit state: State, renaming: Renaming, merged: Merged?) -> Int? {
  if not state.tests.has(renaming.from) { fail error.not_found() }
  if renaming.version != state.accepted(renaming.from).version { fail stale_rules("version") }

  Merged { version, set } = try merged
  if version != state.accepted(renaming.to).version { return none }
  agreed = set else fail error.conflict(
    "the two tests' rules could give one configuration two rules that allow different outcomes",
    code: "conflicting_rules",
  )

  state.rename(renaming.from, renaming.to, agreed)
}
