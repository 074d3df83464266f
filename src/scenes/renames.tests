// Moving a test's results and rules to another name.
import server/scenarios { send_sigterm, start }
import ./requests {
  acceptance, builder, definition, developer, dimension, entry, forgetting, posting, question,
  renaming, report, rule, sent_back, sent_by, with_body, with_key,
}
import ./steps {
  accept_proposal, linux_debug, mac_debug, mode, names_in, os, reports, rule_texts, run_all,
  send_overlapping, with_matrix, with_server,
}

// a.js and other.js have the same results, and the same rule at version 1.
fn with_twin_tests(scene: fn()) {
  with_matrix(() => {
    for name in ["a.js", "other.js"] { run_all(100, "failed passed failed -", name) }
    expect sent_back(developer().get("/proposals")).send().int_at("version") == 1
    expect rule_texts("a.js") == ["fails where mode is debug"]
    scene()
  })
}

fn expect_restart_to_keep(names: [Str]) {
  before = reports(names)
  send_sigterm()
  start([])
  expect reports(names) == before
}

test "a renamed test takes its results and rules along" with scenarios {
  with_twin_tests(() => {
    (moved, other) = (report("a.js").body, report("other.js").body)
    reply = renaming("a.js", "new/a.js", 1).send()
    expect reply.status() == 200 and reply.body == `{"version":2}`
    expect report("new/a.js").body
      == moved.replace(`"test":"a.js","version":1`, `"test":"new/a.js","version":2`)
    expect report("a.js").status() == 404
    expect report("other.js").body == other
    expect names_in("/expectations") == "new/a.js other.js"
    expect_restart_to_keep(["a.js", "new/a.js"])
  })
}

test "a rename's old name starts afresh" with scenarios {
  with_twin_tests(() => {
    expect renaming("a.js", "new/a.js", 1).send().status() == 200
    for (name, is_unknown) in [("new/a.js", "false"), ("a.js", "true")] {
      checked = question(linux_debug, [name], "failed").send()
      expect checked.json_at("results.0.is_surprise") == is_unknown
      expect checked.json_at("results.0.is_guess") == is_unknown
    }

    moved = report("new/a.js").body
    run_all(101, "- passed - -")
    shown = report("a.js")
    expect shown.int_at("version") == 0 and shown.json_at("rules") == "[]"
    expect [0, 1, 2, 3].map(i => shown.int_at("configurations.{i}.runs.size")) == [0, 1, 0, 0]
    expect shown.int_at("configurations.1.runs.0.revision") == 101
    expect report("new/a.js").body == moved
    expect_restart_to_keep(["a.js", "new/a.js"])
  })
}

test "a rename to a known name joins the two names' results" with scenarios {
  with_twin_tests(() => {
    for outcome in ["passed", "timed_out"] { _ = posting(100, mac_debug, ["b.js"], outcome).send() }
    _ = posting(101, mac_debug, ["new/b.js"], "passed").send()
    expect renaming("b.js", "new/b.js", 0).send().body == `{"version":2}`

    shown = report("new/b.js")
    expect shown.int_at("configurations.2.runs.size") == 2
    expect [0, 1].map(i => shown.int_at("configurations.2.runs.{i}.revision")) == [101, 100]
    expect shown.text_at("configurations.2.observed") == "unreliable"
    expect shown.json_at("configurations.2.observed_outcomes") == `["passed","timed_out"]`
    expect shown.int_at("version") == 2 and shown.json_at("rules") == "[]"
    expect names_in("/unreliable") == "new/b.js"
    expect_restart_to_keep(["b.js", "new/b.js"])
  })
}

test "a rename to a known name joins the two names' rules, and they can be moved back"
    with scenarios {
  joined: List<Text> = [
    "times out where mode is release",
    "fails where mode is debug and os is linux",
    "crashes where os is mac and mode is debug",
  ]

  with_twin_tests(() => {
    both = acceptance([
      entry("c.js", 0, [rule("failing", linux_debug), rule("crashing", mac_debug)]),
      entry("new/c.js", 0, [
        rule("timing_out", "mode=release"),
        rule("failing", "mode=debug os=linux"),
      ]),
    ])

    expect both.send().int_at("version") == 2
    expect renaming("c.js", "new/c.js", 2).send().body == `{"version":3}`
    expect rule_texts("new/c.js") == joined

    others = reports(["a.js", "other.js"])
    expect renaming("new/c.js", "c.js", 3).send().body == `{"version":4}`
    expect_restart_to_keep(["c.js", "new/c.js"])
    expect rule_texts("c.js") == joined and report("c.js").int_at("version") == 4
    expect report("new/c.js").status() == 404
    expect reports(["a.js", "other.js"]) == others
  })
}

test "a rename brings a retired configuration's results and rules along" with scenarios {
  with_matrix(() => {
    run_all(1, "passed passed failed failed")
    accept_proposal("a.js")
    before = report("a.js").json_at("configurations")
    expect definition(1, [dimension("os", ["linux"]), mode]).send().status() == 200
    expect renaming("a.js", "b.js", 1).send().status() == 200

    expect definition(2, [os, mode]).send().status() == 200
    expect rule_texts("b.js") == ["fails where os is mac"]
    expect report("b.js").json_at("configurations") == before
    expect question(mac_debug, ["a.js"], "failed").send().json_at("results.0.is_guess") == "true"
  })
}

test "a rename makes the new name's version stale, even if it brings no rules" with scenarios {
  with_matrix(() => {
    _ = posting(0, linux_debug, ["a.js"], "timed_out").send()
    expect renaming("a.js", "b.js", 0).send().int_at("version") == 1
    expect acceptance([entry("b.js", 0, [])]).send().text_at("error") == "stale"
    expect forgetting("b.js").send().text_at("error") == "stale"
    expect forgetting("b.js", 1).send().status() == 204
  })
}

test "a rename that's stale, malformed, a builder's or of an unknown name changes nothing"
    with scenarios {
  with_twin_tests(() => {
    expect renaming("a.js", "new/a.js", 1).send().status() == 200
    names = ["a.js", "new/a.js", "other.js", "x.js"]
    before = reports(names)

    stale = renaming("new/a.js", "x.js", 1).send()
    expect stale.status() == 409 and stale.text_at("error") == "stale"
    valid = renaming("new/a.js", "x.js", 2)
    expect with_body(valid, `{"from":"new/a.js","to":"x.js"}`).send().status() == 400
    expect sent_by(builder(), valid).send().status() == 403
    for to in ["new/a.js", "", "x".repeat(501)] {
      expect renaming("new/a.js", to, 2).send().status() == 400
    }

    for version in [0, 1, 7] {
      expect renaming("a.js", "x.js", version).send().status() == 404
    }

    expect reports(names) == before

    // None of them has used up a version.
    expect valid.send().body == `{"version":3}`
  })
}

test "a malformed rename gets 400, whether or not its test is known" with scenarios {
  is_known = each(false, true)
  with_matrix(() => {
    if is_known { run_all(1, "failed - - -") }
    for bad in [
      `{"from":"a.js","to":"b.js"}`,
      `{"from":"a.js","to":"b.js","version":null}`,
      `{"from":"a.js","version":0}`,
      `{"to":"b.js","version":0}`,
      `{"from":"a.js","to":"b.js","version":0,"force":true}`,
      `{"from":"","to":"b.js","version":0}`,
      `{"from":"a.js","to":"a.js","version":7}`,
    ] {
      expect with_body(renaming("a.js", "b.js", 0), bad).send().status() == 400
    }
  })
}

test "a rename whose rules would conflict changes nothing" with scenarios {
  with_matrix(() => {
    run_all(1, "- - failed failed")
    _ = acceptance([entry("a.js", 0, [rule("failing", "os=mac")])]).send()
    _ = acceptance([entry("b.js", 0, [rule("crashing", "mode=debug")])]).send()
    before = reports(["a.js", "b.js"])

    expect renaming("a.js", "b.js", 2).send().text_at("error") == "stale"
    reply = renaming("a.js", "b.js", 1).send()
    expect reply.status() == 409 and reply.text_at("error") == "conflicting_rules"
    expect reports(["a.js", "b.js"]) == before

    expect acceptance([entry("b.js", 2, [rule("crashing", linux_debug)])]).send().int_at("version")
      == 3
    expect renaming("a.js", "b.js", 1).send().int_at("version") == 4
  })
}

// Each is different, if `a` and `b` have 64 values.
fn numbered_rule(number: Int) -> Text {
  (a, b) = (number % 64, number / 64)
  rule("failing", if b < 64 { "a={a} b={b}" } else { "a={a} b=0|{b - 63}" })
}

test "a rename that would leave over 5,000 rules changes nothing" with scenarios {
  set_time_limit(5m)
  with_server(() => {
    values = List.filled_by(64, i => "{i}")
    expect definition(0, [dimension("a", values), dimension("b", values)]).send().status() == 200
    rules = List.filled_by(5_000, numbered_rule)
    expect acceptance([entry("big.js", 0, rules[..4_999])]).send().int_at("version") == 1
    expect acceptance([entry("x.js", 0, rules[4_998..])]).send().int_at("version") == 2
    expect acceptance([entry("y.js", 0, [rule("crashing", "")])]).send().int_at("version") == 3
    expect renaming("x.js", "big.js", 2).send().body == `{"version":4}`

    (big, small) = (report("big.js"), report("y.js"))
    expect big.int_at("rules.size") == 5_000
    for (version, code) in [(0, "stale"), (3, "too_many_rules")] {
      reply = renaming("y.js", "big.js", version).send()
      expect reply.status() == 409 and reply.text_at("error") == code
    }

    expect reports(["big.js", "y.js"]) == [big.body, small.body]
    expect acceptance([big.body]).send().body == `{"version":5}`

    // Nothing conflicts here.
    _ = acceptance([entry("z.js", 0, [numbered_rule(5_000)])]).send()
    expect renaming("z.js", "big.js", 6).send().text_at("error") == "too_many_rules"
  })
}

test "a rename goes by the rules that were accepted while it waited" with scenarios {
  changed = each("a.js", "b.js")
  with_matrix(() => {
    both = ["a.js", "b.js"].map(name => entry(name, 0, [rule("failing", "os=mac")]))
    expect acceptance(both).send().int_at("version") == 1
    replies = send_overlapping([
      acceptance([entry(changed, 1, [rule("failing", "os=linux")])]),
      with_key(renaming("a.js", "b.js", if changed == "a.js" { 2 } else { 1 })),
    ])

    expect replies.map(reply => reply.int_at("version")) == [2, 3]
    expect rule_texts("b.js").sorted() == ["fails where os is linux", "fails where os is mac"]
  })
}

// Gives a.js and b.js results and a rule each. That of a.js is at version 1.
fn with_both_names(scene: fn()) {
  with_matrix(() => {
    run_all(1, "failed failed passed -")
    run_all(1, "- passed crashed crashed", "b.js")
    _ = acceptance([entry("a.js", 0, [rule("failing", "os=linux")])]).send()
    _ = acceptance([entry("b.js", 0, [rule("crashing", "os=mac")])]).send()
    scene()
  })
}

test "whatever fails, a rename happens whole or not at all" with scenarios {
  set_time_limit(5m)
  names = ["a.js", "b.js"]
  var whole = List<Text>()
  with_both_names(() => {
    expect renaming("a.js", "b.js", 1).send().status() == 200
    whole = reports(names)
  })

  with_both_names(() => {
    before = reports(names)
    call = with_key(renaming("a.js", "b.js", 1))
    reply = simulate(() => call.send())
    after = reports(names)
    expect after == whole or (after == before and reply.end is not :status(200))

    expect call.send().int_at("version") == 3
    expect reports(names) == whole
  })
}
