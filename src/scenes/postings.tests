// Posting results, and which of them are kept.
import tasks
import server/scenarios
import ./requests { definition, developer, posting, report, sent_by, with_body }
import ./steps { is_refused_for, linux_debug, mac_debug, mode, os, with_matrix, with_os }

test "a test's report has what it did, and calls the configurations that never ran guesses"
    with scenarios {
  with_matrix(() => {
    expect report("es6/a b.js").status() == 404
    expect posting(7, linux_debug, ["es6/a b.js"], "failed").send().int_at("recorded") == 1
    expect posting(6, linux_debug, ["es6/a b.js"], "passed").send().int_at("recorded") == 1

    shown = report("es6/a b.js")
    expect shown.text_at("configurations.0.observed") == "failing"
    expect shown.int_at("configurations.0.runs.size") == 2
    expect [0, 1, 2, 3].map(i => shown.json_at("configurations.{i}.is_guess"))
      == ["false", "true", "true", "true"]
  })
}

test "a result is refused from a developer, or for a configuration that doesn't exist"
    with scenarios {
  with_matrix(() => {
    expect sent_by(developer(), posting(1, mac_debug, ["a.js"], "failed")).send().status() == 403
    expect posting(1, "os=mac", ["a.js"], "failed").send().text_at("field") == "configuration.mode"
    expect posting(1, "os=win mode=debug", ["a.js"], "failed").send().text_at("field")
      == "configuration.os"
    expect posting(-1, mac_debug, ["a.js"], "failed").send().status() == 400
    expect posting(1, mac_debug, ["a.js"], "skipped").send().status() == 400
    expect posting(1, mac_debug, ["a.js"], "timeout").send().status() == 400

    expect definition(1, [os, mode], combinations: `[{"os":["linux"]}]`).send().status() == 200
    expect posting(1, mac_debug, ["a.js"], "failed").send().text_at("field") == "configuration"
    expect report("a.js").status() == 404
  })
}

test "a result from before the ten newest revisions is reported as too old" with scenarios {
  with_matrix(() => {
    for revision in 2..=11 { _ = posting(revision, mac_debug, ["a.js"], "passed").send() }
    before = report("a.js").body
    for outcome in ["failed", "passed"] {
      expect posting(1, mac_debug, ["a.js"], outcome).send().body == `{"recorded":0,"too_old":1}`
    }

    expect report("a.js").body == before

    // The tenth newest still counts, and so does that old revision on another configuration.
    expect posting(2, mac_debug, ["a.js"], "failed").send().body == `{"recorded":1,"too_old":0}`
    expect report("a.js").text_at("configurations.2.observed") == "unreliable"
    expect posting(1, linux_debug, ["a.js"], "failed").send().body == `{"recorded":1,"too_old":0}`
  })
}

test "whatever fails, an acknowledged result is kept, and posting it again changes nothing"
    with scenarios {
  with_matrix(() => {
    replies =
      simulate(() => tasks.map_index(2, i => posting(1, linux_debug, ["{i}.js"], "failed").send()))
    for i, reply in replies {
      if reply.end is :status(200) { expect report("{i}.js").status() == 200 }
      expect posting(1, linux_debug, ["{i}.js"], "failed").send().status() == 200
      expect report("{i}.js").json_at("configurations.0.runs")
        == `[{"revision":1,"passed":false,"failed":true,"crashed":false,"timed_out":false}]`
    }
  })
}

test "a posting may have no results, and its body may have 8,000,000 bytes" with scenarios {
  with_os(() => {
    empty = posting(1, "os=linux", [], "failed")
    padded = with_body(empty, empty.body.pad_end(8_000_000))
    for call in [empty, padded] { expect call.send().body == `{"recorded":0,"too_old":0}` }

    reply = with_body(empty, "{padded.body} ").send()
    expect reply.status() == 413 and reply.text_at("error") == "too_large"
  })
}

test "a posting of over 10,000 results is refused whole" with scenarios {
  with_os(() => {
    names = List.filled_by(10_001, i => "{i}.js")
    expect is_refused_for(posting(1, "os=linux", names, "failed").send(), "results")
    expect report("0.js").status() == 404
  })
}

test "a revision may be as high as JavaScript reads exactly" with scenarios {
  with_os(() => {
    expect posting(9_007_199_254_740_991, "os=linux", ["a.js"], "failed").send().int_at("recorded")
      == 1
    too_high = posting(9_007_199_254_740_992, "os=linux", ["a.js"], "failed")
    expect is_refused_for(too_high.send(), "revision")
  })
}
