// The rules that are proposed for a test. src/proposal.tests tries the search without a server.
import json
import server/scenarios
import ../samples { configuration_of }
import ./requests { definition, developer, posting, question, report }
import ./steps {
  accept_proposal, linux_debug, linux_release, mac_debug, mac_release, mode, os, run_all,
  with_matrix, with_server,
}

test "failures become a proposed rule, which says where it's a guess" with scenarios {
  with_matrix(() => {
    run_all(1, "failed passed - passed")
    shown = report("a.js")
    expect shown.json_at("proposal.rules")
      == `[{"expect":"failing","when":{"mode":["debug"]},"text":"fails where mode is debug","guesses":1}]`
    expect shown.int_at("proposal.guesses") == 1
    expect shown.text_at("configurations.2.proposed") == "failing"
    expect shown.json_at("configurations.2.proposed_outcomes") == `["failed"]`
    expect shown.text_at("configurations.2.expected") == "passing"
    expect shown.json_at("configurations.2.is_guess") == "true"

    accept_proposal("a.js")
    expect report("a.js").json_at("rules") == shown.json_at("proposal.rules")
    expect question(linux_debug, ["a.js"], "failed").send().int_at("surprises") == 0
  })
}

test "a proposed rule doesn't name a dimension that nothing calls for" with scenarios {
  with_server(() => {
    cpu = `{"name":"cpu","values":["arm","x64"]}`
    gc = `{"name":"gc","values":["normal","stress"]}`
    expect definition(0, [cpu, gc, mode, os]).send().status() == 200
    for (on, outcome) in [
      ("cpu=arm gc=normal {linux_release}", "failed"),
      ("cpu=x64 gc=stress {mac_debug}", "failed"),
      ("cpu=arm gc=normal {mac_debug}", "crashed"),
      ("cpu=arm gc=stress {mac_release}", "crashed"),
      ("cpu=x64 gc=normal {mac_debug}", "crashed"),
      ("cpu=x64 gc=stress {mac_release}", "crashed"),
    ] {
      expect posting(1, on, ["t.js"], outcome).send().status() == 200
    }

    shown = report("t.js")
    texts = List.filled_by(
      shown.int_at("proposal.rules.size"),
      i => shown.text_at("proposal.rules.{i}.text"),
    )
    expect texts.sorted() == [
      "crashes where gc is normal and os is mac",
      "crashes where mode is release and os is mac",
      "fails where gc is stress and mode is debug",
      "fails where os is linux",
    ]

    expect shown.json_at("configurations.5.configuration")
      == json.encode(configuration_of("cpu=arm gc=stress mode=debug os=mac"))
    expect shown.text_at("configurations.5.proposed") == "failing"
    expect shown.json_at("configurations.5.is_guess") == "true"
  })
}

test "a team with one build and no dimensions gets a proposal" with scenarios {
  with_server(() => {
    expect definition(0, []).send().status() == 200
    expect posting(1, "", ["a.js"], "failed").send().status() == 200
    expect developer().get("/proposals").json_at("tests.0.added") == `["fails everywhere"]`
    accept_proposal("a.js")
  })
}

test "a fix narrows the rule and then removes it, and a late failure doesn't bring it back"
    with scenarios {
  with_matrix(() => {
    run_all(1, "failed passed failed passed")
    accept_proposal("a.js")

    run_all(3, "passed - - -")
    expect report("a.js").json_at("proposal.removed") == `["fails where mode is debug"]`
    expect report("a.js").json_at("proposal.added") == `["fails where os is mac and mode is debug"]`

    run_all(3, "- - passed -")
    run_all(2, "failed failed failed failed")
    run_all(3, "- passed - passed")
    expect report("a.js").json_at("proposal.rules") == "[]"
    accept_proposal("a.js")
  })
}
