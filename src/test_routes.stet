// What's known about a test.
part proofs/report

import error
import format
import json { Json }
import server/http { Request, Response }
import server/verbs { Verbs }
import ./access { Developer, Maintainer }
import ./history { Run }
import ./outcomes { Behavior, Outcomes }
import ./outlook { Outlook }
import ./selector { Configuration }
import ./state { database, stale_rules, State, TestName }
import ./views { is_right_for, Proposal, review, Review, RuleView, rule_views, shows }

pub fn add_routes(edit router: http.Router<Text>) {
  router.read("GET /test", show)
  router.write("DELETE /test", forget)
}

// The name is in the query, since it's usually a path and may have any characters.
data Named is http.Query { name: TestName }

data Cell is Json {
  configuration: Frozen<Configuration>,
  outlook: format.Flat<Outlook>,
  proposed: Behavior,
  proposed_outcomes: Outcomes,
  runs: List<Run>,
}

data Report {
  name: Text,
  version: Int,
  is_unreliable: Bool,
  rules: List<RuleView>,
  proposal: Proposal?,
  configurations: List<Cell>,
}

Report is Json {
  name as "test"
  writes_null = true
}

fn show(_: Developer, request: Request, named: Named) -> Report {
  database.read(request, state => report(state, named.name))
}

fn report(state: State, name: Str) -> Report {
  claim succeeds == (state.tests.row(name) is not none)
  claim if succeeds { has_cells(result.configurations, state, name) }
  claim if succeeds {
    result.is_unreliable == any key, _ in state.current_matrix().configurations {
      state.history(name, key).behavior() == :unreliable
    }
  }

  claim if succeeds and state.is_valid() {
    result.version == state.accepted(name).version
      and shows(result.rules, state.accepted(name).set.rules, state.guesses(name))
      and is_right_for(result.proposal, state, name)
  }

  if not state.tests.has(name) { fail error.not_found() }
  Review { accepted, proposed, proposal } = review(state, name)
  cells = state.matrix().configurations.map((key, configuration) => {
    recent = state.history(name, key)
    allowed = proposed.expected(configuration.value)
    Cell {
      configuration,
      outlook: format.Flat(Outlook(accepted.set, configuration.value, recent)),
      proposed: allowed.behavior(),
      proposed_outcomes: allowed,
      runs: recent.runs,
    }
  })

  // The cells already say where the test never ran, which saves another look at the store.
  never_run = cells.filter(cell => cell.runs.is_empty()).map(cell => cell.configuration)
  proof empty_cells_are_guesses(cells, state, name)
  Report {
    name,
    version: accepted.version,
    is_unreliable: cells.any(cell => cell.outlook.value.observed == :unreliable),
    rules: rule_views(accepted.set.rules, never_run),
    proposal,
    configurations: cells,
  }
}

// There's a cell for each configuration that exists, in order.
spec fn has_cells(cells: [Cell], state: State, name: Str) -> Bool {
  entries = state.current_matrix().configurations.entry_list()
  cells.size == entries.size and every i, entry in entries {
    identical(cells[i].configuration, entry.value)
      and state.warrants(cells[i].outlook.value, name, entry.key, entry.value.value)
      and cells[i].runs == state.history(name, entry.key).runs
      and cells[i].proposed == cells[i].proposed_outcomes.behavior()
      and (cells[i].outlook.value.observed_outcomes is none
        or cells[i].outlook.value.observed_outcomes == cells[i].proposed_outcomes)
  }
}

// `version` is that of the accepted rules which go with the test, and is 0 if it has never had any.
data Forgotten is http.Query { name: TestName, version: Int = 0 }

// For a test that has been deleted.
fn forget(caller: Maintainer, request: Request, forgotten: Forgotten) -> Response {
  database.write(request, caller, (state, tx) => {
    if not state.tests.has(forgotten.name) { fail error.not_found() }
    tx.allow_when_full()
    if not state.forget(forgotten.name, forgotten.version) { fail stale_rules("version") }
    http.empty(204)
  })
}
