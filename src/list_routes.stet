// Lists of tests, in the order of their names.
import codec
import error
import json { Json }
import server/http { Request }
import server/verbs { Verbs }
import ./access { Developer }
import ./expectation_routes { max_acceptance_bytes }
import ./proposal { propose }
import ./rules { equal_sets_say_the_same }
import ./selector { Configuration }
import ./state { database, State }
import ./views { is_right_for, Proposal, RuleView, rule_views, shows }

pub fn add_routes(edit router: http.Router<Text>) {
  router.read("GET /proposals", list_proposals)
  router.read("GET /expectations", list_expectations)
  router.read("GET /unreliable", list_unreliable)
}

type PageSize = Int where 1 <= it <= 1_000
data Wanted is http.Query { from: Text = "", limit: PageSize = 100 }

data Page<Item> { tests: List<Item>, next: Text? }
Page<Item: Json> is Json { writes_null = true }

// Most tests may have nothing to list, so a page also ends after this much work, which is about a
// second's. One unit is matching a rule against a configuration.
const work_per_page = 10_000_000

// A page of proposals has to fit in an acceptance, with room to spare for a client that reformats
// it.
const bytes_per_page = max_acceptance_bytes / 2

fn work_for(state: State, name: Str, rule_count: Int) -> Int {
  20 * (1 + state.results.count_under(name))
    + rule_count * (1_000 + state.matrix().configurations.size)
}

// `examine` returns a test's item if it has one, and how many rules it handled.
fn page_of<Item: Owned + Json>(
  state: State,
  wanted: Wanted,
  examine: fn(Str) -> (Item?, Int),
  budget: Int = work_per_page,
) -> Page<Item> {
  claim if succeeds and result.tests.size > 1 {
    result.tests.sum(item => json.encode(item).size) <= bytes_per_page
  }

  first = codec.from_hex(wanted.from)?.into_text()
    else fail error.with_field(error.bad_request("isn't the `next` of a page"), "from")

  var tests = List<Item>(), work = 0, bytes = 0
  for row in state.tests.all().from(first) {
    invariant bytes == tests.sum(item => json.encode(item).size)

    name = row.key()
    if tests.size == wanted.limit or work >= budget { return Page { tests, next: codec.hex(name) } }
    (item, rule_count) = examine(name)
    if take item is some(found) {
      bytes += json.encode(found).size
      if bytes > bytes_per_page and not tests.is_empty() {
        return Page { tests, next: codec.hex(name) }
      }

      tests.push(found)
    }

    work += work_for(state, name, rule_count)
  }

  Page { tests, next: none }
}

fn list_proposals(_: Developer, request: Request, wanted: Wanted) -> Page<Proposal> {
  database.read(request, state => page_of(state, wanted, name => proposal_for(state, name)))
}

fn proposal_for(state: State, name: Str) -> (Proposal?, Int) {
  claim if state.is_valid() { is_right_for(result.0, state, name) }

  accepted = state.accepted(name)
  proposed = propose(state.matrix().value, state.observations(name), accepted.set)
  proof equal_sets_say_the_same(proposed, accepted.set)
  change = if proposed == accepted.set {
    none
  } else {
    some(Proposal(name, accepted, proposed, state.never_run(name)))
  }

  (change, accepted.set.rules.size + proposed.rules.size)
}

data Expectations { name: Text, version: Int, rules: List<RuleView>, guesses: Int }
Expectations is Json { name as "test" }

fn list_expectations(_: Developer, request: Request, wanted: Wanted) -> Page<Expectations> {
  database.read(request, state => page_of(state, wanted, name => expectations_for(state, name)))
}

fn expectations_for(state: State, name: Str) -> (Expectations?, Int) {
  claim (result.0 is none) == state.accepted(name).set.rules.is_empty()
  claim if state.is_valid() and result.0 is some(shown) {
    shown.name == name
      and shown.version == state.accepted(name).version
      and shows(shown.rules, state.accepted(name).set.rules, state.guesses(name))
      and shown.guesses == state.guesses(name).size
  }

  accepted = state.accepted(name)
  if accepted.set.rules.is_empty() { return (none, 0) }
  never_run = state.never_run(name)
  rules = rule_views(accepted.set.rules, never_run)
  (Expectations { name, version: accepted.version, rules, guesses: never_run.size }, rules.size)
}

data Unreliable { name: Text, configurations: List<Frozen<Configuration>> }
Unreliable is Json { name as "test" }

fn list_unreliable(_: Developer, request: Request, wanted: Wanted) -> Page<Unreliable> {
  database.read(request, state => page_of(state, wanted, name => unreliable_for(state, name)))
}

fn unreliable_for(state: State, name: Str) -> (Unreliable?, Int) {
  claim every key, configuration in state.current_matrix().configurations {
    if state.history(name, key).behavior() == :unreliable {
      result.0 is some(shown)
        and any each in shown.configurations { identical(each, configuration) }
    }
  }

  claim if result.0 is some(shown) {
    shown.name == name
      and not shown.configurations.is_empty()
      and every each in shown.configurations {
        any key, configuration in state.current_matrix().configurations {
          identical(each, configuration) and state.history(name, key).behavior() == :unreliable
        }
      }
  }

  configurations = state.observations(name)
    .filter(seen => seen.outcomes.behavior() is :unreliable)
    .map(seen => seen.configuration)
  if configurations.is_empty() { return (none, 0) }

  // A configuration takes as much room in the reply as a rule does.
  (Unreliable { name, configurations }, configurations.size)
}
