// The lists of tests: sending a page back as an acceptance, and asking for one outcome.
import json
import server/scenarios { Call }
import ../samples { selector_of }
import ./requests { acceptance, definition, developer, dimension, entry, posting, rule, sent_back }
import ./steps {
  accept_proposal, mac_debug, names_in, rule_texts, run_all, with_matrix, with_server,
}

test "a page of proposals is accepted by sending it back" with scenarios {
  with_matrix(() => {
    for name in ["a.js", "c.js", "d.js"] { _ = posting(1, mac_debug, [name], "failed").send() }
    _ = posting(1, mac_debug, ["b.js"], "passed").send()

    first = developer().get("/proposals?limit=2")
    expect first.text_at("tests.0.test") == "a.js" and first.text_at("tests.1.test") == "c.js"
    expect first.int_at("tests.0.guesses") == 3
    second = developer().get("/proposals?limit=2&from={first.text_at("next")}")
    expect second.int_at("tests.size") == 1 and second.json_at("next") == "null"
    expect developer().get("/proposals?from=zz").text_at("field") == "from"

    expect sent_back(first).send().status() == 200
    expect developer().get("/proposals").body == second.body

    accepted = developer().get("/expectations")
    expect accepted.int_at("tests.size") == 2 and accepted.int_at("tests.1.guesses") == 3
    expect accepted.json_at("tests.1.rules") == first.json_at("tests.1.rules")
  })
}

test "a page of proposals or of accepted rules is taken whole" with scenarios {
  with_matrix(() => {
    run_all(1, "failed - passed -")
    for i, path in ["/proposals", "/expectations"] {
      expect sent_back(developer().get(path)).send().body == "\{\"version\":{i + 1}}"
    }

    expect rule_texts("a.js") == ["fails where os is linux"]
  })
}

fn wide_condition(values: [Text]) -> Text {
  List.filled_by(32, i => "d{i}={values.join("|")}").join(" ")
}

// It has 32 dimensions with these values, and one configuration.
fn wide_definition(version: Int, values: List<Text>) -> Call {
  only = json.encode(selector_of(wide_condition(values[..1])))
  definition(version, List.filled_by(32, i => dimension("d{i}", values)), combinations: "[{only}]")
}

test "pages of long proposals are accepted by sending them back" with scenarios {
  set_time_limit(5m)
  with_server(() => {
    values = List.filled_by(64, i => i.zero_pad(64))
    expect wide_definition(0, values).send().status() == 200
    entries = List.filled_by(40, i => entry("{i}.js", 0, [rule("failing", wide_condition(values))]))
    expect acceptance(entries).send().status() == 200

    // Retiring a value changes every rule, and each proposal takes half a megabyte.
    expect wide_definition(1, copy values[..63]).send().status() == 200
    var from = "", count = 0
    loop {
      page = developer().get("/proposals?from={from}")
      expect sent_back(page).send().status() == 200
      count += page.int_at("tests.size")
      if page.json_at("next") == "null" { break }
      from = page.text_at("next")
    }

    expect count == 40
  })
}

test "a list takes no outcome but failed, crashed and timed_out" with scenarios {
  with_matrix(() => {
    for path in ["/proposals", "/expectations", "/unreliable"] {
      for bad in ["passed", "timeout", "crashing", "", "failed,crashed", "failed&outcome=crashed"] {
        reply = developer().get("{path}?outcome={bad}")
        expect reply.status() == 400 and reply.text_at("field") == "outcome"
      }

      expect developer().get("{path}?outcome=failed&from=").status() == 200
    }
  })
}

test "a list for one outcome has whole entries, and its pages skip the other tests" with scenarios {
  path = each("/proposals", "/expectations", "/unreliable")
  with_matrix(() => {
    for name in ["a.js", "b.js", "c.js", "d.js"] {
      run_all(1, "passed passed passed passed", name)
      run_all(1, if name == "b.js" { "failed - - -" } else { "failed - - crashed" }, name)
      if path == "/expectations" { accept_proposal(name) }
    }

    all = developer().get(path)
    first = developer().get("{path}?outcome=crashed&limit=2")
    expect first.json_at("tests") == "[{all.json_at("tests.0")},{all.json_at("tests.2")}]"
    second = developer().get("{path}?outcome=crashed&limit=2&from={first.text_at("next")}")
    expect second.body == "\{\"tests\":[{all.json_at("tests.3")}],\"next\":null}"
  })
}

test "a proposal is found by the rules that it keeps, and not by those that it removes"
    with scenarios {
  with_matrix(() => {
    rules = [rule("crashing", "os=mac"), rule("timing_out", "os=linux")]
    _ = acceptance([entry("a.js", 0, rules)]).send()
    expect names_in("/proposals?outcome=crashed") == ""

    run_all(1, "passed passed - -")
    expect names_in("/proposals?outcome=crashed") == "a.js"
    expect names_in("/proposals?outcome=timed_out") == ""
  })
}
