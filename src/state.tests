// These tests break each rule in `State.rules` on purpose. The routes never do, so nothing else
// would notice if a rule were weakened or removed.
import ./samples { failing, matrix_of, rule_set }

fn broken_rule(before: State, role: Int, make_edit: fn(edit State)) -> Text? {
  var after = copy before, tx = saved_state.fake_tx("ann", Moment.epoch(), role)
  make_edit(edit after)
  saved_state.run_rules(before, after, edit tx)
  tx.broken_rule.map(broken => Text(broken.text()))
}

fn is_allowed(role: Int, make_edit: fn(edit State)) -> Bool {
  broken_rule(State {}, role, make_edit) is none
}

// a.js has failed on a Mac at revisions 1 and 2.
fn sample() -> State {
  var state = State {}
  expect state.set_matrix(0, Frozen.of(matrix_of("os=linux|mac")))
  for revision in 1..=2 { _ = state.record("a.js", "os=mac", revision, :failed) }
  state
}

test "only a maintainer changes the matrix" {
  role = each(access.developer, access.builder, access.maintainer)
  expect is_allowed(role, state => { expect state.set_matrix(0, Frozen.of(Matrix.empty())) })
    == (role == access.maintainer)
}

test "a developer can't change results" {
  role = each(access.developer, access.builder, access.maintainer)
  expect broken_rule(sample(), role, state => { _ = state.record("b.js", "os=mac", 1, :failed) })
    == if role == access.developer { "a developer can't change results" } else { none }
}

fn accept_failing(edit state: State, version: Int, when: Str = "") {
  state.tests.put("a.js", Accepted { version, set: rule_set([failing(when)]) })
}

test "only a maintainer changes accepted rules" {
  role = each(access.developer, access.builder, access.maintainer)
  expect is_allowed(role, state => accept_failing(edit state, state.new_version()))
    == (role == access.maintainer)
}

const history_rule =
  "a history has a run, and a new one has a listed test, and is moved or its configuration exists"

test "a stored history has a run" {
  expect broken_rule(
    sample(),
    access.maintainer,
    state => state.results.put(("a.js", "os=mac"), History()),
  ) == history_rule
  expect broken_rule(sample(), access.maintainer, state => {
    for revision in 1..=2 { state.retract("a.js", "os=mac", revision) }
  }) is none
}

test "a test that has results is listed" {
  expect broken_rule(sample(), access.maintainer, state => state.tests.remove("a.js"))
    == "a test that has results stays listed"
  expect broken_rule(sample(), access.builder, state => {
    state.results.put(("b.js", "os=mac"), state.history("a.js", "os=mac"))
  }) == history_rule

  expect broken_rule(sample(), access.maintainer, state => { expect state.forget("a.js", 0) })
    is none
}

fn put_history(edit state: State, results: [(Revision, Outcome)]) {
  var recent = History()
  for (revision, outcome) in results { _ = recent.record(revision, outcome) }
  state.results.put(("a.js", "os=mac"), recent)
}

test "only a maintainer removes or rewrites results" {
  role = each(access.builder, access.maintainer)
  change = each(0..5)
  broken = broken_rule(sample(), role, state => match change {
    0 => state.retract("a.js", "os=mac", 1)
    1 => state.retract("a.js", "os=mac", 2)
    2 => state.results.remove(("a.js", "os=mac"))
    3 => put_history(edit state, [(1, :failed), (2, :passed)])
    // Only nine revisions are newer than the one that's lost.
    else => put_history(edit state, List.filled_by(9, i => (Revision(i + 2), Outcome.failed)))
  })

  expect broken
    == if role == access.builder { "only a maintainer removes or rewrites results" } else { none }
}

test "a builder can't take one outcome out of a run" {
  lost = each(Outcome.all)
  var before = sample()
  put_history(edit before, Outcome.all.map(outcome => (Revision(1), outcome)))
  rest = Outcome.all.filter(outcome => outcome != lost).map(outcome => (Revision(1), outcome))
  expect broken_rule(before, access.builder, state => put_history(edit state, rest))
    == "only a maintainer removes or rewrites results"
}

test "a builder may add an outcome, and push a revision out with ten newer ones" {
  expect broken_rule(sample(), access.builder, state => {
    _ = state.record("a.js", "os=mac", 2, :passed)
    for revision in 3..=11 { _ = state.record("a.js", "os=mac", revision, :passed) }
    expect state.history("a.js", "os=mac").runs.last()?.revision == 2
  }) is none
}

test "a changed matrix has a higher version" {
  version = each(0, 1, 2)
  broken = broken_rule(sample(), access.maintainer, state => {
    state.matrices.remove(1)
    state.matrices.put(version, Frozen.of(matrix_of("os=linux|mac|win")))
  })

  expect broken == if version == 2 { none } else { "a changed matrix has a higher version" }
}

test "changed rules have a new version" {
  var before = sample()
  before.last_version = 5
  accept_failing(edit before, 3)

  // The counter is about to be 6, so 7 would be given out again.
  version = each(0, 3, 5, 6, 7)
  broken = broken_rule(before, access.maintainer, state => {
    _ = state.new_version()
    accept_failing(edit state, version, "os=mac")
  })

  expect broken == if version == 6 { none } else { "changed rules have a new version" }
  expect broken_rule(before, access.maintainer, state => state.last_version = 4)
    == "changed rules have a new version"
}

fn put_rules(edit state: State, count: Size) {
  set = rule_set(List.filled(count, failing("")))
  state.tests.put("a.js", Accepted { version: state.new_version(), set })
}

test "changed rules are no more than a maintainer can send back" {
  count = each(5_000, 5_001)
  expect broken_rule(sample(), access.maintainer, state => put_rules(edit state, count))
    == if count == 5_000 {
      none
    } else {
      "changed rules are no more than a maintainer can send back"
    }
}

test "a test that already has too many rules can get results and fewer rules, or be forgotten" {
  var before = sample()
  put_rules(edit before, 5_001)
  for change in 0..4 {
    expect broken_rule(before, access.maintainer, state => match change {
      0 => { expect state.record("a.js", "os=linux", 3, :passed) }
      1 => state.retract("a.js", "os=mac", 1)
      2 => put_rules(edit state, 1)
      else => { expect state.forget("a.js", 1) }
    }) is none
  }
}

test "a new history is for a configuration that exists" {
  key = each("os=linux", "os=win", "")
  expect broken_rule(sample(), access.builder, state => {
    _ = state.record("a.js", key, 1, :failed)
  }) == if key == "os=linux" { none } else { history_rule }
}

test "a retired configuration's history can only come, as it was, from a test that goes" {
  var before = sample()
  expect before.set_matrix(1, Frozen.of(matrix_of("os=linux")))
  change = each(0..4)
  broken = broken_rule(before, access.maintainer, state => {
    _ = state.rename("a.js", "b.js", RuleSet.empty())
    match change {
      0 => {}
      1 => { _ = state.record("b.js", "os=mac", 3, :failed) }
      2 => state.results.put(("b.js", "os=win"), state.history("b.js", "os=mac"))
      else => state.tests.put("a.js", Accepted {})
    }
  })

  expect broken == if change == 0 { none } else { history_rule }
}

test "stored results stay about the builds that ran them" {
  (text, is_fair) = each(
    ("os=linux", true),
    ("asan=off*|on os=linux|mac", true),
    ("asan=off|on os=linux|mac", false),
    ("os=linux|mac*", false),
    ("cpu=arm*", false),
  )

  later = Frozen.of(matrix_of(text))
  var before = sample()
  expect broken_rule(before, access.maintainer, state => { expect state.set_matrix(1, later) })
    == if is_fair { none } else { "stored results stay about the builds that ran them" }

  expect before.forget("a.js", 0)
  expect broken_rule(before, access.maintainer, state => { expect state.set_matrix(1, later) })
    is none
}
