// These tests break each rule in `State.rules` on purpose. The routes never do, so nothing else
// would notice if a rule were weakened or removed.
import ./samples { failing, matrix_of, rule_set }

fn broken_rule(before: State, role: Int, make_edit: fn(edit State)) -> Text? {
  var after = copy before, tx = saved_state.fake_tx("ann", Moment.epoch(), role)
  make_edit(edit after)
  saved_state.run_rules(before, after, edit tx)
  tx.broken_rule.map(broken => Text(broken.text()))
}

fn is_allowed(role: Int, make_edit: fn(edit State)) -> Bool {
  broken_rule(State {}, role, make_edit) is none
}

// a.js has failed on a Mac at revisions 1 and 2.
fn sample() -> State {
  var state = State {}
  state.set_matrix(Frozen.of(matrix_of("os=linux|mac")))
  for revision in 1..=2 { _ = state.record("a.js", "os=mac", revision, :failed) }
  state
}

test "only a maintainer changes the matrix" {
  role = each(access.developer, access.builder, access.maintainer)
  expect is_allowed(role, state => state.set_matrix(Frozen.of(Matrix.empty())))
    == (role == access.maintainer)
}

test "a developer can't change results" {
  role = each(access.developer, access.builder, access.maintainer)
  expect is_allowed(role, state => { _ = state.record("a.js", "os=mac", 1, :failed) })
    == (role != access.developer)
}

test "only a maintainer changes accepted rules" {
  role = each(access.developer, access.builder, access.maintainer)
  expect is_allowed(role, state => state.accept("a.js", 1, rule_set([failing("")])))
    == (role == access.maintainer)
}

test "a stored history has a run" {
  expect broken_rule(
    sample(),
    access.maintainer,
    state => state.results.put(("a.js", "os=mac"), History()),
  ) == "a stored history has a run"
  expect broken_rule(sample(), access.maintainer, state => {
    for revision in 1..=2 { state.retract("a.js", "os=mac", revision) }
  }) is none
}

test "a test that has results is listed" {
  expect broken_rule(sample(), access.maintainer, state => state.tests.remove("a.js"))
    == "a test that has results is listed"
  expect broken_rule(sample(), access.builder, state => {
    state.results.put(("b.js", "os=mac"), state.history("a.js", "os=mac"))
  }) == "a test that has results is listed"

  expect broken_rule(sample(), access.maintainer, state => state.forget("a.js")) is none
}
