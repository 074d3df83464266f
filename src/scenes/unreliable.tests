// Tests that have different outcomes for one revision on one configuration.
import tasks
import server/scenarios { kill, start }
import ./requests { developer, posting, question, report, retraction }
import ./steps {
  accept_proposal, first_runs, linux_debug, mac_debug, mac_release, names_in, observed, run_all,
  surprises, with_matrix, with_os,
}

test "two machines that disagree at the same moment make a test unreliable" with scenarios {
  with_matrix(() => {
    _ = posting(1, linux_debug, ["a.js"], "passed").send()
    _ = posting(2, linux_debug, ["a.js"], "failed").send()
    _ = posting(2, mac_release, ["a.js"], "passed").send()
    expect report("a.js").json_at("is_unreliable") == "false"

    _ = simulate(
      only: [],
      () => tasks.map(
        ["passed", "failed"],
        outcome => posting(2, mac_debug, ["a.js"], outcome).send(),
      ),
    )
    expect report("a.js").json_at("is_unreliable") == "true"
    expect report("a.js").text_at("configurations.2.observed") == "unreliable"
  })
}

test "one posting that has two outcomes for a test makes it unreliable" with scenarios {
  with_os(() => {
    expect posting(1, "os=linux", ["a.js"], "passed failed").send().body
      == `{"recorded":2,"too_old":0}`
    expect developer().get("/unreliable").json_at("tests")
      == `[{"test":"a.js","configurations":[{"os":"linux"}]}]`
  })
}

test "unreliable tests are listed with where, and get a rule that allows both outcomes"
    with scenarios {
  with_matrix(() => {
    run_all(1, "passed passed passed passed")
    run_all(1, "- - failed -")
    run_all(2, "passed passed passed passed")
    _ = posting(2, mac_debug, ["b.js"], "failed").send()
    expect developer().get("/unreliable").json_at("tests")
      == `[{"test":"a.js","configurations":[{"os":"mac","mode":"debug"}]}]`
    expect report("a.js").json_at("proposal.added")
      == `["is unreliable where os is mac and mode is debug"]`
  })
}

test "an unreliable test has the outcomes of the revisions that disagreed, and of the newest"
    with scenarios {
  with_matrix(() => {
    run_all(100, "passed passed passed passed", "b.js")
    run_all(100, "- - timed_out timed_out", "b.js")
    expect report("b.js").json_at("proposal.rules")
      == `[{"expect":"unreliable","outcomes":["passed","timed_out"],"when":{"os":["mac"]},"text":"is unreliable (passes or times out) where os is mac","guesses":0}]`
    accept_proposal("b.js")
    kill()
    start([])
    expect surprises(mac_debug, "b.js") == "failed crashed"
    expect developer().get("/unreliable?outcome=timed_out").json_at("tests")
      == `[{"test":"b.js","configurations":[{"os":"mac","mode":"debug"},{"os":"mac","mode":"release"}]}]`
    expect names_in("/unreliable?outcome=failed") == ""

    run_all(101, "- - crashed -", "b.js")
    expect observed("b.js", 2) == `unreliable ["passed","crashed","timed_out"]`
    expect report("b.js").json_at("proposal") != "null"

    run_all(102, "- - passed -", "b.js")
    expect observed("b.js", 2) == `unreliable ["passed","timed_out"]`
    expect report("b.js").json_at("proposal") == "null"

    expect retraction(100, mac_debug).send().int_at("retracted") == 1
    expect observed("b.js", 2) == `passing ["passed"]`
    expect report("b.js").int_at("proposal.rules.size") == 1
    expect report("b.js").text_at("proposal.rules.0.text")
      == "is unreliable (passes or times out) where os is mac and mode is release"
  })
}

test "a test that never passes can be unreliable, and then a pass is a surprise" with scenarios {
  with_matrix(() => {
    for outcome in ["crashed", "failed"] { _ = posting(100, linux_debug, ["c.js"], outcome).send() }
    expect first_runs("c.js")
      == `[{"revision":100,"passed":false,"failed":true,"crashed":true,"timed_out":false}]`
    shown = report("c.js")
    expect shown.json_at("is_unreliable") == "true"
    expect shown.json_at("proposal.added") == `["is unreliable (fails or crashes) everywhere"]`
    expect shown.int_at("proposal.guesses") == 3

    accept_proposal("c.js")
    expect question(mac_release, ["c.js"], "passed").send().json_at("results.0")
      == `{"test":"c.js","outcome":"passed","is_surprise":true,"expected":"unreliable","expected_outcomes":["failed","crashed"],"is_guess":true,"observed":null,"observed_outcomes":null,"rule":"is unreliable (fails or crashes) everywhere"}`
  })
}
