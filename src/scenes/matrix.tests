// Defining the matrix, and what becomes of results and rules as it changes.
import json
import tasks
import server/scenarios { anonymous, Call, kill, start }
import ../samples { selector_of }
import ./requests {
  builder, client, definition, developer, dimension, posting, question, report, sent_by, with_body,
}
import ./steps {
  accept_proposal, asan, is_refused_for, linux_debug, mode, os, run_all, with_matrix, with_os,
  with_server,
}

fn configuration_count() -> Int {
  developer().get("/configurations").int_at("configurations.size")
}

test "only a maintainer defines the matrix, and it survives a crash" with scenarios {
  with_server(() => {
    call = definition(0, [os, mode])
    expect sent_by(anonymous(), call).send().status() == 401
    expect sent_by(client("stranger"), call).send().status() == 401
    expect sent_by(developer(), call).send().status() == 403
    expect sent_by(builder(), call).send().status() == 403
    expect call.send().int_at("version") == 1

    kill()
    start([])
    expect definition(0, [os]).send().text_at("error") == "stale"
    expect definition(1, [os]).send().int_at("version") == 2
  })
}

test "a malformed dimension is refused" with scenarios {
  with_server(() => {
    for bad in [
      os,
      `{"name":"a=b","values":["x"]}`,
      `{"name":"jit","values":["x,y"]}`,
      `{"name":"jit","values":[]}`,
      `{"name":"jit","values":["on","on"]}`,
      `{"name":"jit","values":["on"],"default":"off"}`,
    ] {
      expect definition(0, [os, bad]).send().status() == 400
    }
  })
}

// The dimensions d0, d1 and so on each have off and on. There's an exclusion of on for each number
// in `excluded`.
fn switches(version: Int, count: Size, excluded: [Int]) -> Call {
  dimensions = List.filled_by(count, i => dimension("d{i}", ["off", "on"]))
  definition(version, dimensions, excluded: json.encode(excluded.map(i => selector_of("d{i}=on"))))
}

test "a matrix has at most 4,096 configurations, 65,536 before exclusions, and 256 exclusions"
    with scenarios {
  set_time_limit(5m)
  with_server(() => {
    for call in [switches(0, 17, [0, 1, 2, 3, 4]), switches(0, 16, [0, 1, 2])] {
      reply = call.send()
      expect reply.status() == 400 and reply.text_at("error") == "too_many"
    }

    expect switches(0, 16, [0, 1, 2, 3]).send().status() == 200 and configuration_count() == 4_096
    expect is_refused_for(switches(1, 1, List.filled(257, 0)).send(), "excluded")
    expect switches(1, 1, List.filled(256, 0)).send().int_at("version") == 2
  })
}

test "of two maintainers who edit the same matrix, one is refused" with scenarios {
  with_server(() => {
    statuses =
      simulate(only: [], () => tasks.map_index(2, _ => definition(0, [os]).send().status()))
    expect statuses.sorted() == [200, 409]
  })
}

test "a developer reads the matrix, and the configurations that exist" with scenarios {
  with_server(() => {
    excluded = `[{"os":["mac"],"mode":["debug"]}]`
    call = definition(0, [os, mode], excluded: excluded)
    expect call.send().status() == 200

    listed = developer().get("/configurations")
    expect listed.int_at("configurations.size") == 3
    expect listed.json_at("configurations.2") == `{"os":"mac","mode":"release"}`

    // What's read can be edited and sent back.
    shown = developer().get("/matrix")
    expect shown.json_at("excluded") == excluded
    expect with_body(call, shown.body).send().int_at("version") == 2
    unknown = definition(0, [os, mode], excluded: excluded.replace("mac", "win"))
    expect unknown.send().text_at("field") == "excluded[0].os"
  })
}

test "a new server's matrix has every combination once its dimensions are filled in"
    with scenarios {
  with_server(() => {
    blank = developer().get("/matrix").body
    expect blank == `{"version":0,"dimensions":[],"combinations":[{}],"excluded":[]}`
    expect configuration_count() == 0 and posting(1, "", ["a.js"], "failed").send().status() == 400

    filled =
      with_body(definition(0, []), blank.replace(`"dimensions":[]`, "\"dimensions\":[{os}]")).send()
    expect filled.int_at("version") == 1 and configuration_count() == 2

    expect with_body(definition(1, []), filled.body.replace(`[{}]`, "[]")).send().int_at("version")
      == 2
    for _ in 0..2 {
      expect configuration_count() == 0
        and developer().get("/matrix").json_at("combinations") == "[]"
      kill()
      start([])
    }
  })
}

// A list that's none is sent back as it was shown.
data MatrixEdit { has_mode: Bool, listed: Selection?, unlisted: Selection? }
type Selection = nothing | everything | macs

table selectors(selection: Selection) -> Str {
  :nothing    => "[]"
  :everything => `[{}]`
  :macs       => `[{"os":["mac"]}]`
}

fn is_selected(selection: Selection, system: Str) -> Bool {
  selection is :everything or (selection is :macs and system == "mac")
}

type MatrixEdits = List<MatrixEdit> where it.size <= 3

test "editing the matrix that's shown leaves out only what a maintainer chose to" (
  edits: MatrixEdits,
) with scenarios {
  with_server(() => {
    var combinations = Selection.everything, excluded = Selection.nothing
    for MatrixEdit { has_mode, listed, unlisted } in edits {
      shown = developer().get("/matrix")
      call = definition(
        shown.int_at("version"),
        if has_mode { [os, mode] } else { [os] },
        listed.map(each => Text(selectors(each))) else shown.json_at("combinations"),
        unlisted.map(each => Text(selectors(each))) else shown.json_at("excluded"),
      )

      expect call.send().status() == 200
      combinations = listed else combinations
      excluded = unlisted else excluded
      systems = ["linux", "mac"].count(
        each => is_selected(combinations, each) and not is_selected(excluded, each)
      )
      expect configuration_count() == systems * if has_mode { 2 } else { 1 }
    }
  })
}

test "earlier results stand for a new dimension's default, and its other values are guesses"
    with scenarios {
  with_matrix(() => {
    _ = posting(1, linux_debug, ["a.js"], "failed").send()
    no_default = dimension("asan", ["off", "on"])
    expect definition(1, [os, mode, no_default]).send().text_at("error") == "has_results"
    expect definition(1, [os, mode, asan]).send().status() == 200

    shown = report("a.js")
    expect shown.text_at("configurations.0.configuration.asan") == "off"
    expect shown.text_at("configurations.0.observed") == "failing"
    expect shown.text_at("configurations.1.configuration.asan") == "on"
    expect shown.json_at("configurations.1.is_guess") == "true"
  })
}

test "a default can be excluded, but not taken out of its dimension" with scenarios {
  with_os(() => {
    _ = posting(1, "os=linux", ["a.js"], "failed").send()
    expect definition(1, [os, asan], excluded: `[{"asan":["off"]}]`).send().status() == 200
    expect is_refused_for(posting(2, "os=linux", ["a.js"], "failed").send(), "configuration")

    checked = question("os=linux asan=on", ["a.js"], "failed").send()
    expect checked.json_at("results.0.is_surprise") == "true"
    expect checked.json_at("results.0.is_guess") == "true"

    only_on = `{"name":"asan","values":["on"],"default":"off"}`
    expect is_refused_for(definition(2, [os, only_on]).send(), "dimensions[1]")
  })
}

test "a first result that races with a new default is never taken for another build"
    with scenarios {
  with_server(() => {
    _ = definition(0, [os, mode, asan]).send()
    statuses = simulate(only: [], () => tasks.map_index(2, i => if i == 0 {
      posting(1, "{linux_debug} asan=off", ["a.js"], "failed").send().status()
    } else {
      definition(1, [os, mode, asan.replace(`"default":"off"`, `"default":"on"`)]).send().status()
    }))

    expect statuses == [200, 200] or statuses == [200, 409]
    shown = report("a.js")
    expect shown.text_at("configurations.0.configuration.asan") == "off"
    expect shown.text_at("configurations.0.observed") == "failing"
    expect shown.json_at("configurations.1.is_guess") == "true"
  })
}

test "a rule extends to a new dimension as a guess, until a result disagrees" with scenarios {
  with_matrix(() => {
    run_all(1, "failed passed failed passed")
    accept_proposal("a.js")
    _ = definition(1, [os, mode, asan]).send()
    expect report("a.js").int_at("rules.0.guesses") == 2
    expect report("a.js").json_at("proposal") == "null"

    _ = posting(2, "{linux_debug} asan=on", ["a.js"], "passed").send()
    expect report("a.js").json_at("proposal.added")
      == `["fails where mode is debug and asan is off"]`
  })
}

test "a retired configuration's results don't count, until it comes back" with scenarios {
  with_matrix(() => {
    run_all(1, "passed passed failed failed")
    accept_proposal("a.js")
    _ = definition(1, [dimension("os", ["linux"]), mode]).send()
    expect report("a.js").json_at("proposal.removed") == `["fails where os is mac"]`
    accept_proposal("a.js")

    _ = definition(2, [mode, os]).send()
    expect report("a.js").json_at("proposal.added") == `["fails where os is mac"]`
  })
}
