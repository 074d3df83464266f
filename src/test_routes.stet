// What's known about a test.
import error
import format
import json { Json }
import server/http { Request, Response }
import server/verbs { Verbs }
import ./access { Developer, Maintainer }
import ./history { Behavior, Run }
import ./outlook { Outlook }
import ./proposal { propose }
import ./selector { Configuration }
import ./state { database, stale_rules, State, TestName }
import ./views { Proposal, RuleView, rule_views }

pub fn add_routes(edit router: http.Router<Text>) {
  router.read("GET /test", show)
  router.write("DELETE /test", forget)
}

// The name is in the query, since it's usually a path and may have any characters.
data Named is http.Query { name: TestName }

data Cell is Json {
  configuration: Frozen<Configuration>,
  outlook: format.Flat<Outlook>,
  proposed: Behavior,
  runs: List<Run>,
}

data Report {
  name: Text,
  version: Int,
  is_unreliable: Bool,
  rules: List<RuleView>,
  proposal: Proposal?,
  configurations: List<Cell>,
}

Report is Json {
  name as "test"
  writes_null = true
}

fn show(_: Developer, request: Request, named: Named) -> Report {
  database.read(request, state => report(state, named.name))
}

fn report(state: State, name: Str) -> Report {
  accepted = error.found(state.tests.get(name))
  (current, observations, never_run) =
    (state.matrix(), state.observations(name), state.never_run(name))
  proposed = propose(current.value, observations, accepted.set)
  cells = current.configurations.map((key, configuration) => {
    recent = state.history(name, key)
    Cell {
      configuration,
      outlook: format.Flat(Outlook(accepted.set, configuration.value, recent)),
      proposed: proposed.expected(configuration.value),
      runs: recent.runs,
    }
  })

  Report {
    name,
    version: accepted.version,
    is_unreliable: observations.any(seen => seen.behavior is :unreliable),
    rules: rule_views(accepted.set.rules, never_run),
    proposal: if proposed == accepted.set {
      none
    } else {
      Proposal(name, accepted, proposed, never_run)
    },
    configurations: cells,
  }
}

// `version` is that of the accepted rules which go with the test, and is 0 if it has never had any.
data Forgotten is http.Query { name: TestName, version: Int = 0 }

// For a test that has been deleted or renamed.
fn forget(caller: Maintainer, request: Request, forgotten: Forgotten) -> Response {
  database.write(request, caller, (state, tx) => {
    if not state.tests.has(forgotten.name) { fail error.not_found() }
    tx.allow_when_full()
    if not state.forget(forgotten.name, forgotten.version) { fail stale_rules("version") }
    http.empty(204)
  })
}
