// Asking whether a result is a surprise.
import server/scenarios
import ./requests { acceptance, developer, entry, posting, question, report, rule, sent_back }
import ./steps {
  accept_proposal, linux_debug, mac_debug, mac_release, mode, names_in, run_all, surprises,
  with_matrix,
}

test "a result is a surprise if the accepted rules don't allow it" with scenarios {
  with_matrix(() => {
    _ = acceptance([
      entry("a.js", 0, [
        rule("failing", "os=linux"),
        rule("unreliable", "os=mac mode=debug", `["passed","failed"]`),
      ]),
    ]).send()
    for (on, if_passed, if_failed) in [
      (linux_debug, 1, 0),
      (mac_debug, 0, 0),
      (mac_release, 0, 1),
    ] {
      expect question(on, ["a.js"], "passed").send().int_at("surprises") == if_passed
      expect question(on, ["a.js"], "failed").send().int_at("surprises") == if_failed
    }

    expect question("os=win mode=debug", ["a.js"], "failed").send().status() == 400
  })
}

test "an answer is a guess until the test has run on that configuration, and asking isn't a run"
    with scenarios {
  with_matrix(() => {
    expect question(mac_debug, ["new.js"], "failed").send().json_at("results.0")
      == `{"test":"new.js","outcome":"failed","is_surprise":true,"expected":"passing","expected_outcomes":["passed"],"is_guess":true,"observed":null,"observed_outcomes":null,"rule":null}`
    expect report("new.js").status() == 404

    _ = posting(1, mac_debug, ["new.js"], "failed").send()
    _ = acceptance([entry("new.js", 0, [rule("failing", "os=mac")])]).send()
    expect question(mac_debug, ["new.js"], "failed").send().json_at("results.0")
      == `{"test":"new.js","outcome":"failed","is_surprise":false,"expected":"failing","expected_outcomes":["failed"],"is_guess":false,"observed":"failing","observed_outcomes":["failed"],"rule":"fails where os is mac"}`
    expect question(mac_release, ["new.js"], "failed").send().json_at("results.0.is_guess")
      == "true"
  })
}

test "a crash is a surprise where a failure is expected, until it has a rule of its own"
    with scenarios {
  with_matrix(() => {
    run_all(100, "failed passed failed passed")
    expect report("a.js").json_at("proposal.added") == `["fails where mode is debug"]`
    accept_proposal("a.js")

    checked = question(linux_debug, ["a.js"], "failed crashed timed_out").send()
    expect checked.int_at("surprises") == 2
    for i in 0..3 {
      expect checked.json_at("results.{i}.is_surprise") == "{i > 0}"
      expect checked.text_at("results.{i}.expected") == "failing"
      expect checked.json_at("results.{i}.expected_outcomes") == `["failed"]`
    }

    run_all(101, "- - crashed -")
    page = developer().get("/proposals")
    expect page.json_at("tests.0.removed") == `["fails where mode is debug"]`
    expect page.json_at("tests.0.added")
      == `["fails where os is linux and mode is debug","crashes where os is mac and mode is debug"]`
    expect page.json_at("tests.0.rules.1")
      == `{"expect":"crashing","when":{"os":["mac"],"mode":["debug"]},"text":"crashes where os is mac and mode is debug","guesses":0}`

    expect developer().get("/proposals?outcome=crashed").body == page.body
    expect names_in("/proposals?outcome=timed_out") == ""
    expect names_in("/expectations?outcome=crashed") == ""

    expect sent_back(page).send().status() == 200
    expect names_in("/expectations?outcome=crashed") == "a.js"
    expect surprises(mac_debug, "a.js") == "passed failed timed_out"
  })
}

test "a check names the first rule that applies" with scenarios {
  with_matrix(() => {
    (on_debug, on_mac) = (rule("failing", "mode=debug"), rule("failing", "os=mac"))
    for version, (rules, named) in [
      ([on_debug, on_mac], "fails where mode is debug"),
      ([on_mac, on_debug], "fails where os is mac"),
    ] {
      expect acceptance([entry("a.js", version, rules)]).send().status() == 200
      checked = question(mac_debug, ["a.js"], "failed").send()
      expect checked.json_at("results.0.is_surprise") == "false"
      expect checked.json_at("results.0.is_guess") == "true"
      expect checked.text_at("results.0.rule") == named

      // Mac debug is among the guesses of both rules.
      page = developer().get("/expectations")
      expect [0, 1].map(i => page.int_at("tests.0.rules.{i}.guesses")) == [2, 2]
      expect page.int_at("tests.0.guesses") == 4
    }
  })
}
