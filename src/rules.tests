import ./samples { allowing, configuration_of, failing, outcomes_of, rule_set, unreliable }

test "a test is expected to pass wherever no rule applies" {
  set = rule_set([failing("mode=debug os=linux|mac"), unreliable("os=win")])
  expect set.expected(configuration_of("os=mac mode=debug")) == outcomes_of("failed")
  expect set.expected(configuration_of("os=win mode=debug")) == outcomes_of("passed failed")
  expect set.expected(configuration_of("os=mac mode=release")) == outcomes_of("passed")
}

test "rules conflict if they differ, and some configuration could ever meet both" {
  expect RuleSet.of([failing("os=mac"), failing("mode=debug")]) is not none
  expect RuleSet.of([failing("os=mac"), unreliable("os=win mode=debug")]) is not none
  expect RuleSet.of([failing("os=mac"), unreliable(each("mode=debug", "os=win|mac", ""))]) is none
}

expect failing("").describe() == "fails everywhere"

expect unreliable("mode=debug os=linux|mac").describe()
  == "is unreliable where mode is debug and os is linux or mac"

expect allowing("crashed", "os=mac").describe() == "crashes where os is mac"
expect allowing("timed_out", "").describe() == "times out everywhere"

expect allowing("timed_out crashed failed passed", "").describe()
  == "is unreliable (passes or fails or crashes or times out) everywhere"

// A proposal finds what's added and removed by the rules' words.
test "rules that allow different outcomes conflict, and have different words" (a: Rule, b: Rule) {
  (on_mac, on_debug) =
    (Rule { ..a, when: failing("os=mac").when }, Rule { ..b, when: failing("mode=debug").when })
  expect (RuleSet.of([on_mac, on_debug]) is not none) == (a.outcomes == b.outcomes)
  expect (a.describe() == Rule { ..b, when: a.when }.describe()) == (a.outcomes == b.outcomes)
}

fn merged(own: [Rule], moved: [Rule], limit: Int = 10) -> List<Text> {
  rule_set(own).followed_by(rule_set(moved), limit).rules.map(rule => rule.describe())
}

test "a set gains the rules that it doesn't have, whatever the order of their conditions" {
  moved = [failing("os=win"), failing("mode=debug os=mac|linux"), failing("os=linux mode=debug")]
  expect merged([failing("os=linux|mac mode=debug")], moved) == [
    "fails where os is linux or mac and mode is debug",
    "fails where os is win",
    "fails where os is linux and mode is debug",
  ]
}

test "a rule that one set has twice stays twice" {
  twice = [failing(""), failing("")]
  expect merged([], twice) == ["fails everywhere", "fails everywhere"]
  expect merged(twice, twice) == ["fails everywhere", "fails everywhere"]
}

test "a set can't gain a rule that conflicts with one of its own" {
  expect merged(
    [failing("os=mac")],
    [allowing("crashed", each("os=mac", "mode=debug", ""))],
  ) fails JoinError.conflict
}

test "only the rules that a set gains count toward its limit, which comes before any conflict" {
  own = [failing("os=mac")]
  expect merged(own, [failing("os=mac"), failing("os=win")], limit: 2).size == 2
  expect merged(
    own,
    [each(failing("os=win"), allowing("crashed", ""))],
    limit: 1,
  ) fails JoinError.too_many
}
