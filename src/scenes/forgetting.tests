// Forgetting a test that has been deleted.
import tasks
import server/scenarios
import ./requests {
  acceptance, builder, entry, forgetting, posting, question, report, rule, sent_by,
}
import ./steps { accept_proposal, mac_debug, with_matrix }

test "a forgotten test loses its results and rules, and no other test does" with scenarios {
  with_matrix(() => {
    for name in ["a.js", "a.json"] { _ = posting(1, mac_debug, [name], "failed").send() }
    accept_proposal("a.js")
    expect sent_by(builder(), forgetting("a.js", 1)).send().status() == 403
    expect forgetting("a.js", 1).send().status() == 204
    expect forgetting("a.js", 1).send().status() == 404
    expect question(mac_debug, ["a.js"], "failed").send().json_at("results.0.is_guess") == "true"
    expect report("a.json").text_at("configurations.2.observed") == "failing"

    // Its earlier version isn't given to its new rules.
    expect acceptance([entry("a.js", 0, [])]).send().int_at("version") == 2

    // A test that has never had rules needs no version.
    expect forgetting("a.json").send().status() == 204
  })
}

test "forgetting a test doesn't remove rules that were accepted unseen" with scenarios {
  with_matrix(() => {
    _ = posting(1, mac_debug, ["a.js"], "failed").send()
    expect report("a.js").int_at("version") == 0
    expect acceptance([entry("a.js", 0, [rule("failing", "os=mac")])]).send().int_at("version") == 1
    expect forgetting("a.js").send().status() == 409

    expect acceptance([entry("a.js", 1, [rule("failing", "")])]).send().int_at("version") == 2
    expect forgetting("a.js", 1).send().text_at("error") == "stale"
    expect report("a.js").text_at("configurations.2.observed") == "failing"
    expect forgetting("a.js", 2).send().status() == 204
  })
}

test "of a maintainer who forgets a test and one who replaces its rules, one is refused"
    with scenarios {
  with_matrix(() => {
    _ = acceptance([entry("a.js", 0, [rule("failing", "os=mac")])]).send()
    statuses = simulate(only: [], () => tasks.map_index(2, i => if i == 0 {
      forgetting("a.js", 1).send().status()
    } else {
      acceptance([entry("a.js", 1, [rule("failing", "")])]).send().status()
    }))

    expect statuses == if report("a.js").status() == 404 { [204, 409] } else { [409, 200] }
  })
}
