// These tests break each rule in `State.rules` on purpose. The routes never do, so nothing else
// would notice if a rule were weakened or removed.
import ./samples { failing, rule_set }

fn is_allowed(role: Int, make_edit: fn(edit State)) -> Bool {
  var after = State {}, tx = saved_state.fake_tx("ann", Moment.epoch(), role)
  make_edit(edit after)
  saved_state.run_rules(State {}, after, edit tx)
  tx.broken_rule is none
}

test "only a maintainer changes the matrix" {
  role = each(access.developer, access.builder, access.maintainer)
  expect is_allowed(role, state => state.set_matrix(Frozen.of(Matrix.empty())))
    == (role == access.maintainer)
}

test "a developer can't change results" {
  role = each(access.developer, access.builder, access.maintainer)
  expect is_allowed(role, state => { _ = state.record("a.js", "os=mac", 1, :failed) })
    == (role != access.developer)
}

test "only a maintainer changes accepted rules" {
  role = each(access.developer, access.builder, access.maintainer)
  expect is_allowed(role, state => state.accept("a.js", 1, rule_set([failing("")])))
    == (role == access.maintainer)
}
