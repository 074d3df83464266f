// Taking back a revision's results: at once, in batches, and repeated under an idempotency key.
import tasks
import server/scenarios { set_disk_fault, wait }
import ../main { main_with_small_batches }
import ./requests {
  builder, definition, developer, forgetting, posting, report, retraction, sent_by, with_key,
}
import ./steps {
  asan, first_runs, is_refused_for, linux_debug, mode, names_in, os, run_all, send_overlapping,
  tokens, with_matrix, with_os, with_server,
}

// Fails 10,001 tests at revision 1, which is more than one change may take back.
fn fail_large_suite() {
  names = List.filled_by(10_000, i => "suite/{i}.js")
  expect posting(1, linux_debug, names, "failed").send().status() == 200
  expect posting(1, linux_debug, ["a.js"], "failed").send().status() == 200
}

fn with_small_batches(scene: fn()) {
  scenarios.run(main_with_small_batches, settings: tokens().map(each => each[..]), () => {
    expect definition(0, [os, mode]).send().status() == 200
    scene()
  })
}

test "a maintainer takes back a revision that was posted by mistake" with scenarios {
  with_matrix(() => {
    run_all(9_999_999, "failed failed - -")
    run_all(5, "passed passed - -")
    _ = posting(9_999_999, linux_debug, ["b.js"], "failed").send()

    call = retraction(9_999_999, linux_debug)
    expect sent_by(builder(), call).send().status() == 403
    expect call.send().int_at("retracted") == 2
    expect call.send().int_at("retracted") == 0
    expect report("a.js").text_at("configurations.0.observed") == "passing"
    expect report("a.js").text_at("configurations.1.observed") == "failing"
    expect report("b.js").json_at("configurations.0.is_guess") == "true"
    expect report("b.js").json_at("proposal") == "null"
  })
}

test "a result can be retracted only while its configuration exists, and its test stays known"
    with scenarios {
  with_os(() => {
    _ = posting(1, "os=mac", ["a.js"], "failed").send()
    expect definition(1, [os], excluded: `[{"os":["mac"]}]`).send().status() == 200
    expect names_in("/proposals") == ""
    expect is_refused_for(retraction(1, "os=mac").send(), "configuration")

    expect definition(2, [os]).send().status() == 200
    expect developer().get("/proposals").json_at("tests.0.added") == `["fails everywhere"]`
    expect retraction(1, "os=mac").send().body == `{"retracted":1}`

    shown = report("a.js")
    expect shown.int_at("version") == 0 and shown.json_at("proposal") == "null"
    expect [0, 1].all(i => shown.json_at("configurations.{i}.is_guess") == "true")

    // No result is left, so a dimension can go.
    expect definition(3, [mode]).send().status() == 200
  })
}

test "a retraction takes all of a posting that it overlaps, or none" with scenarios {
  with_matrix(() => {
    _ = posting(1, linux_debug, ["a.js"], "failed").send()
    replies = send_overlapping([
      posting(1, linux_debug, ["a.js", "b.js"], "passed"),
      retraction(1, linux_debug),
    ])

    expect replies.all(reply => reply.status() == 200)
    expect first_runs("a.js") == first_runs("b.js")
  })
}

test "a retraction in batches takes all of a posting that it overlaps, or none" with scenarios {
  with_matrix(() => {
    fail_large_suite()
    replies = send_overlapping([
      retraction(1, linux_debug),
      posting(1, linux_debug, ["a.js", "b.js"], "passed"),
    ])

    expect replies.all(reply => reply.status() == 200)
    expect first_runs("a.js") == first_runs("b.js")
    expect developer().get("/proposals").json_at("tests") == "[]"
  })
}

test "a retraction makes more batches for a large posting that comes between its first ones"
    with scenarios {
  with_small_batches(() => {
    _ = posting(1, linux_debug, ["a.js", "b.js"], "failed").send()
    replies = send_overlapping([
      retraction(1, linux_debug),
      posting(1, linux_debug, ["c.js", "d.js", "e.js"], "failed"),
    ])

    expect replies.map(reply => reply.body) == [`{"retracted":5}`, `{"recorded":3,"too_old":0}`]
    expect developer().get("/proposals").json_at("tests") == "[]"
  })
}

test "a retraction that overlaps a new default never takes another build's results" with scenarios {
  with_server(() => {
    _ = definition(0, [asan]).send()
    _ = posting(1, "asan=off", ["a.js"], "failed").send()
    new_default = definition(1, [asan.replace(`"default":"off"`, `"default":"on"`)])
    replies = send_overlapping([
      forgetting("a.js"),
      new_default,
      posting(1, "asan=on", ["a.js"], "failed"),
      retraction(1, "asan=off"),
    ])

    expect replies.map(reply => reply.status()) == [204, 200, 200, 200]
    expect report("a.js").json_at("configurations.1.observed") == `"failing"`
  })
}

test "a retraction that's repeated under its key leaves the results that were posted since"
    with scenarios {
  count = each(1, 10_001)
  with_matrix(() => {
    if count == 1 {
      _ = posting(1, linux_debug, ["a.js"], "failed").send()
    } else {
      fail_large_suite()
    }

    call = with_key(retraction(1, linux_debug))
    expect call.send().int_at("retracted") == count

    _ = posting(1, linux_debug, ["a.js"], "passed").send()
    repeat = call.send()
    expect first_runs("a.js")
      == `[{"revision":1,"passed":true,"failed":false,"crashed":false,"timed_out":false}]`
    expect repeat.int_at("retracted") == count
    expect with_key(retraction(2, linux_debug)).send().text_at("error") == "key_reused"
    expect with_key(retraction(1, linux_debug), " ").send().text_at("error") == "odd_key"
  })
}

test "a retraction that's repeated while it runs gives both requests the whole count"
    with scenarios {
  set_time_limit(5m)
  with_matrix(() => {
    for names in List.filled_by(30_000, i => "t{i.zero_pad(6)}.js").chunks(10_000) {
      expect posting(1, linux_debug, names, "failed").send().status() == 200
    }

    call = retraction(1, linux_debug)
    for reply in simulate(only: [], () => tasks.map_index(2, _ => with_key(call).send())) {
      expect reply.body == `{"retracted":30000}`
    }

    expect with_key(call, "another-key").send().body == `{"retracted":0}`
  })
}

type SuiteSize = Int where 1 <= it <= 8
type Delay = Int where 0 <= it <= 20

// Each sender posts an outcome of its own once it has its reply, and all three should be kept.
test "however its repeats overlap it, a retraction counts each test once and spares later results" (
  size: SuiteSize,
  delays: [Delay; 3],
) with scenarios {
  set_time_limit(5m)
  with_small_batches(() => {
    names = List.filled_by(size, i => "{i}.js")
    _ = posting(1, linux_debug, names, "failed").send()
    replies = simulate(only: [], () => tasks.map_index(3, i => {
      wait(1ms * delays[i])
      reply = with_key(retraction(1, linux_debug)).send()
      later = posting(1, linux_debug, names, ["passed", "crashed", "timed_out"][i]).send()
      expect later.int_at("recorded") == size
      reply
    }))

    for name in names {
      expect first_runs(name)
        == `[{"revision":1,"passed":true,"failed":false,"crashed":true,"timed_out":true}]`
    }

    expect replies.all(reply => reply.int_at("retracted") == size)
  })
}

test "a repeat that waits too long for the first is told to try again" with scenarios {
  with_matrix(() => {
    _ = posting(1, linux_debug, ["a.js"], "failed").send()
    call = with_key(retraction(1, linux_debug))
    set_disk_fault(:slow(12s))
    replies = tasks.map_index(2, i => {
      wait(100ms * i)
      call.send()
    })

    set_disk_fault(:ok)
    expect replies[1].status() == 409 and replies[1].text_at("error") == "still_running"
    expect replies[0].int_at("retracted") == 1 and call.send().int_at("retracted") == 1
  })
}

test "whatever fails, a retraction and its repeat can be finished under their key" with scenarios {
  set_time_limit(5m)
  with_small_batches(() => {
    _ = posting(1, linux_debug, ["a.js", "b.js", "c.js"], "failed").send()
    call = with_key(retraction(1, linux_debug))
    _ = simulate(() => tasks.map_index(2, _ => call.send()))
    expect call.send().status() == 200
    expect retraction(1, linux_debug).send().int_at("retracted") == 0
  })
}

test "a retraction in batches that's cut short is finished by its repeat" with scenarios {
  set_time_limit(5m)
  with_matrix(() => {
    fail_large_suite()
    call = with_key(retraction(1, linux_debug))
    _ = simulate(only: [:crash], () => call.send())
    expect call.send().status() == 200
    expect retraction(1, linux_debug).send().int_at("retracted") == 0
  })
}
