// Lists of tests, in the order of their names.
import codec
import error
import json { Json }
import server/http { Request }
import server/verbs { Verbs }
import ./access { Developer }
import ./expectation_routes { max_acceptance_bytes }
import ./outcomes { Outcome }
import ./selector { Configuration }
import ./state { database, State }
import ./views { is_right_for, Proposal, review, Review, RuleView, rule_views, shows }

pub fn add_routes(edit router: http.Router<Text>) {
  router.read("GET /proposals", list_proposals)
  router.read("GET /expectations", list_expectations)
  router.read("GET /unreliable", list_unreliable)
}

type PageSize = Int where 1 <= it <= 1_000
type Sought = Outcome where it is not :passed, "must be failed, crashed or timed_out"

// `outcome` chooses which tests are listed, and leaves their entries whole.
data Wanted { from: Text = "", limit: PageSize = 100, outcome: Sought? = none }
Wanted is http.Query { null_is_none = false }

data Page<Item> { tests: List<Item>, next: Text? }
Page<Item: Json> is Json { writes_null = true }

// Most tests may have nothing to list, so a page also ends after this much work, which is about a
// second's. One unit is matching a rule against a configuration.
const work_per_page = 10_000_000

// An estimate for reading one row from the store, which is a test or one of its histories. So even
// tests that have no rules use up a page's work.
const work_per_row = 20

// An estimate for wording a rule and writing it out. It also ends a page once that has 10,000
// rules, so with a last test's 5,000 it's still within the 15,000 that an acceptance may have.
const work_per_rule = 1_000

// A page of proposals has to fit in an acceptance, with room to spare for a client that reformats
// it.
const bytes_per_page = max_acceptance_bytes / 2

// What a list found for one test, with how many rules it went through and how many configurations
// it lists.
data Finding<Item> { entry: Item?, rules: Int = 0, configurations: Int = 0 }

// A configuration takes as much room in the reply as a rule does, so it counts as one. Each rule is
// also matched against every configuration.
fn work_for<Item>(state: State, name: Str, finding: Finding<Item>) -> Int {
  rows = 1 + state.results.count_under(name)
  rules = finding.rules + finding.configurations
  rows * work_per_row + rules * (work_per_rule + state.matrix().configurations.size)
}

fn page_of<Item: Owned + Json>(
  state: State,
  wanted: Wanted,
  examine: fn(Str) -> Finding<Item>,
  budget: Int = work_per_page,
) -> Page<Item> {
  claim if succeeds and result.tests.size > 1 {
    result.tests.sum(item => json.encode(item).size) <= bytes_per_page
  }

  first = codec.from_hex(wanted.from)?.into_text()
    else fail error.with_field(error.bad_request("isn't the `next` of a page"), "from")

  var tests = List<Item>(), work = 0, bytes = 0
  for row in state.tests.all().from(first) {
    invariant bytes == tests.sum(item => json.encode(item).size)

    name = row.key()
    if tests.size == wanted.limit or work >= budget { return Page { tests, next: codec.hex(name) } }
    finding = examine(name)
    work += work_for(state, name, finding)
    if take finding.entry is some(found) {
      bytes += json.encode(found).size
      if bytes > bytes_per_page and not tests.is_empty() {
        return Page { tests, next: codec.hex(name) }
      }

      tests.push(found)
    }
  }

  Page { tests, next: none }
}

fn list_proposals(_: Developer, request: Request, wanted: Wanted) -> Page<Proposal> {
  database.read(
    request,
    state => page_of(state, wanted, name => proposal_for(state, name, wanted.outcome)),
  )
}

fn proposal_for(state: State, name: Str, sought: Outcome?) -> Finding<Proposal> {
  claim if state.is_valid() and (sought is none or result.entry is not none) {
    is_right_for(result.entry, state, name)
  }

  claim if sought is some(outcome) and result.entry is some(shown) {
    any view in shown.rules { view.rule.value.allowed().has(outcome) }
  }

  // Asking for crashes never hides a test with a crash that its accepted rules don't allow.
  claim if sought is some(outcome) and result.entry is none {
    every key, configuration in state.current_matrix().configurations {
      if outcome is not :passed
          and state.history(name, key).outcomes() is some(had)
          and had.has(outcome) {
        state.accepted(name).set.says(configuration.value, had)
      }
    }
  }

  Review { accepted, proposed, proposal } = review(state, name, sought)
  Finding { entry: proposal, rules: accepted.set.rules.size + proposed.rules.size }
}

data Expectations { name: Text, version: Int, rules: List<RuleView>, guesses: Int }
Expectations is Json { name as "test" }

fn list_expectations(_: Developer, request: Request, wanted: Wanted) -> Page<Expectations> {
  database.read(
    request,
    state => page_of(state, wanted, name => expectations_for(state, name, wanted.outcome)),
  )
}

fn expectations_for(state: State, name: Str, sought: Outcome?) -> Finding<Expectations> {
  claim (result.entry is not none) == any rule in state.accepted(name).set.rules {
    if sought is some(outcome) { rule.outcomes.has(outcome) }
  }

  claim if state.is_valid() and result.entry is some(shown) {
    shown.name == name
      and shown.version == state.accepted(name).version
      and shows(shown.rules, state.accepted(name).set.rules, state.guesses(name))
      and shown.guesses == state.guesses(name).size
  }

  accepted = state.accepted(name)
  if accepted.set.rules.is_empty() { return Finding { entry: none } }
  if sought is some(outcome) and not accepted.set.has_rule_allowing(outcome) {
    return Finding { entry: none, rules: accepted.set.rules.size }
  }

  never_run = state.never_run(name)
  rules = rule_views(accepted.set.rules, never_run)
  Finding {
    entry: Expectations { name, version: accepted.version, rules, guesses: never_run.size },
    rules: accepted.set.rules.size,
  }
}

data Unreliable { name: Text, configurations: List<Frozen<Configuration>> }
Unreliable is Json { name as "test" }

fn list_unreliable(_: Developer, request: Request, wanted: Wanted) -> Page<Unreliable> {
  database.read(
    request,
    state => page_of(state, wanted, name => unreliable_for(state, name, wanted.outcome)),
  )
}

fn unreliable_for(state: State, name: Str, sought: Outcome?) -> Finding<Unreliable> {
  claim (result.entry is not none) == any key, _ in state.current_matrix().configurations {
    state.history(name, key).outcomes() is some(had)
      and had.behavior() is :unreliable
      and if sought is some(outcome) { had.has(outcome) }
  }

  claim every key, configuration in state.current_matrix().configurations {
    if state.history(name, key).behavior() == :unreliable and result.entry is some(shown) {
      any each in shown.configurations { identical(each, configuration) }
    }
  }

  claim if result.entry is some(shown) {
    shown.name == name
      and not shown.configurations.is_empty()
      and every each in shown.configurations {
        any key, configuration in state.current_matrix().configurations {
          identical(each, configuration) and state.history(name, key).behavior() == :unreliable
        }
      }
  }

  found = state.observations(name).filter(seen => seen.outcomes.behavior() is :unreliable)
  if found.is_empty() { return Finding { entry: none } }
  if sought is some(outcome) and not found.any(seen => seen.outcomes.has(outcome)) {
    return Finding { entry: none }
  }

  configurations = found.map(seen => seen.configuration)
  Finding { entry: Unreliable { name, configurations }, configurations: found.size }
}
