// These tests run the real server on a simulated network, disk and clock.
import json
import server/access_test { Customer }
import server/request_search
import server/scenarios { Call, kill, Reply, send_sigterm, start }
import ./outcomes { Outcome }
import ./scenes/requests {
  acceptance, builder, definition, developer, dimension, entry, forgetting, maintainer, posting,
  question, renaming, report, retraction, rule, sent_back, sent_by, with_body, with_key,
}
import ./scenes/steps {
  accept_proposal, all_outcomes, asan, first_runs, linux_debug, linux_release, mac_debug,
  mac_release, mode, names_in, os, reports, rule_texts, run_all, send_overlapping, surprises,
  with_files, with_matrix, with_server,
}

// A retraction of more than one test takes several changes on this server.
pub fn main_with_small_batches() -> u8 {
  serve(Batching { size: 1 }) catch _ { return 1 }
  0
}

// The data folder of the release that knew only passes and failures. At revision 100 on linux
// debug, e.js passed and failed, and f.js failed. Then rules were accepted for each.
const old_start: [u8] = embed "old_data/state.0"
const old_journal: [u8] = embed "old_data/state.1"
const old_end: [u8] = embed "old_data/state.end"

fn with_old_data(scene: fn()) {
  with_files(
    [("data/state.0", old_start), ("data/state.1", old_journal), ("data/state.end", old_end)],
    scene,
  )
}

test "data from before crashes and timeouts opens with its results, rules and versions"
    with scenarios {
  with_old_data(() => {
    for _ in 0..2 {
      shown = report("e.js")
      expect shown.int_at("version") == 1 and shown.json_at("proposal") == "null"
      expect shown.json_at("rules")
        == `[{"expect":"unreliable","outcomes":["passed","failed"],"when":{},"text":"is unreliable everywhere","guesses":3}]`
      expect first_runs("e.js")
        == `[{"revision":100,"passed":true,"failed":true,"crashed":false,"timed_out":false}]`

      other = report("f.js")
      expect other.int_at("version") == 2 and other.json_at("proposal") == "null"
      expect [0, 1].map(i => other.text_at("rules.{i}.text"))
        == ["fails where os is linux", "is unreliable where os is mac and mode is debug"]
      expect first_runs("f.js")
        == `[{"revision":100,"passed":false,"failed":true,"crashed":false,"timed_out":false}]`

      expect question(linux_debug, ["e.js"], "crashed").send().int_at("surprises") == 1

      // The second time around, new rows have been saved beside the old.
      expect posting(101, mac_debug, ["g.js"], "crashed").send().status() == 200
      kill()
      start([])
    }

    expect acceptance([entry("e.js", 1, [])]).send().int_at("version") == 3
  })
}

// a.js and other.js have the same results, and the same rule at version 1.
fn with_twin_tests(scene: fn()) {
  with_matrix(() => {
    for name in ["a.js", "other.js"] { run_all(100, "failed passed failed -", name) }
    expect sent_back(developer().get("/proposals")).send().int_at("version") == 1
    expect rule_texts("a.js") == ["fails where mode is debug"]
    scene()
  })
}

fn expect_restart_to_keep(names: [Str]) {
  before = reports(names)
  send_sigterm()
  start([])
  expect reports(names) == before
}

test "a renamed test takes its results and rules along" with scenarios {
  with_twin_tests(() => {
    (moved, other) = (report("a.js").body, report("other.js").body)
    reply = renaming("a.js", "new/a.js", 1).send()
    expect reply.status() == 200 and reply.body == `{"version":2}`
    expect report("new/a.js").body
      == moved.replace(`"test":"a.js","version":1`, `"test":"new/a.js","version":2`)
    expect report("a.js").status() == 404
    expect report("other.js").body == other
    expect names_in("/expectations") == "new/a.js other.js"
    expect_restart_to_keep(["a.js", "new/a.js"])
  })
}

test "a rename's old name starts afresh" with scenarios {
  with_twin_tests(() => {
    expect renaming("a.js", "new/a.js", 1).send().status() == 200
    for (name, is_unknown) in [("new/a.js", "false"), ("a.js", "true")] {
      checked = question(linux_debug, [name], "failed").send()
      expect checked.json_at("results.0.is_surprise") == is_unknown
      expect checked.json_at("results.0.is_guess") == is_unknown
    }

    moved = report("new/a.js").body
    run_all(101, "- passed - -")
    shown = report("a.js")
    expect shown.int_at("version") == 0 and shown.json_at("rules") == "[]"
    expect [0, 1, 2, 3].map(i => shown.int_at("configurations.{i}.runs.size")) == [0, 1, 0, 0]
    expect shown.int_at("configurations.1.runs.0.revision") == 101
    expect report("new/a.js").body == moved
    expect_restart_to_keep(["a.js", "new/a.js"])
  })
}

test "a rename to a known name joins the two names' results" with scenarios {
  with_twin_tests(() => {
    for outcome in ["passed", "timed_out"] { _ = posting(100, mac_debug, ["b.js"], outcome).send() }
    _ = posting(101, mac_debug, ["new/b.js"], "passed").send()
    expect renaming("b.js", "new/b.js", 0).send().body == `{"version":2}`

    shown = report("new/b.js")
    expect shown.int_at("configurations.2.runs.size") == 2
    expect [0, 1].map(i => shown.int_at("configurations.2.runs.{i}.revision")) == [101, 100]
    expect shown.text_at("configurations.2.observed") == "unreliable"
    expect shown.json_at("configurations.2.observed_outcomes") == `["passed","timed_out"]`
    expect shown.int_at("version") == 2 and shown.json_at("rules") == "[]"
    expect names_in("/unreliable") == "new/b.js"
    expect_restart_to_keep(["b.js", "new/b.js"])
  })
}

test "a rename to a known name joins the two names' rules, and they can be moved back"
    with scenarios {
  joined: List<Text> = [
    "times out where mode is release",
    "fails where mode is debug and os is linux",
    "crashes where os is mac and mode is debug",
  ]

  with_twin_tests(() => {
    both = acceptance([
      entry("c.js", 0, [rule("failing", linux_debug), rule("crashing", mac_debug)]),
      entry("new/c.js", 0, [
        rule("timing_out", "mode=release"),
        rule("failing", "mode=debug os=linux"),
      ]),
    ])

    expect both.send().int_at("version") == 2
    expect renaming("c.js", "new/c.js", 2).send().body == `{"version":3}`
    expect rule_texts("new/c.js") == joined

    others = reports(["a.js", "other.js"])
    expect renaming("new/c.js", "c.js", 3).send().body == `{"version":4}`
    expect_restart_to_keep(["c.js", "new/c.js"])
    expect rule_texts("c.js") == joined and report("c.js").int_at("version") == 4
    expect report("new/c.js").status() == 404
    expect reports(["a.js", "other.js"]) == others
  })
}

test "a rename that's stale, malformed, a builder's or of an unknown name changes nothing"
    with scenarios {
  with_twin_tests(() => {
    expect renaming("a.js", "new/a.js", 1).send().status() == 200
    names = ["a.js", "new/a.js", "other.js", "x.js"]
    before = reports(names)

    stale = renaming("new/a.js", "x.js", 1).send()
    expect stale.status() == 409 and stale.text_at("error") == "stale"
    valid = renaming("new/a.js", "x.js", 2)
    expect with_body(valid, `{"from":"new/a.js","to":"x.js"}`).send().status() == 400
    expect sent_by(builder(), valid).send().status() == 403
    for to in ["new/a.js", "", "x".repeat(501)] {
      expect renaming("new/a.js", to, 2).send().status() == 400
    }

    for version in [0, 1, 7] {
      expect renaming("a.js", "x.js", version).send().status() == 404
    }

    expect reports(names) == before

    // None of them has used up a version.
    expect valid.send().body == `{"version":3}`
  })
}

test "a malformed rename gets 400, whether or not its test is known" with scenarios {
  is_known = each(false, true)
  with_matrix(() => {
    if is_known { run_all(1, "failed - - -") }
    for bad in [
      `{"from":"a.js","to":"b.js"}`,
      `{"from":"a.js","to":"b.js","version":null}`,
      `{"from":"a.js","version":0}`,
      `{"to":"b.js","version":0}`,
      `{"from":"a.js","to":"b.js","version":0,"force":true}`,
      `{"from":"","to":"b.js","version":0}`,
      `{"from":"a.js","to":"a.js","version":7}`,
    ] {
      expect with_body(renaming("a.js", "b.js", 0), bad).send().status() == 400
    }
  })
}

test "a rename whose rules would conflict changes nothing" with scenarios {
  with_matrix(() => {
    run_all(1, "- - failed failed")
    _ = acceptance([entry("a.js", 0, [rule("failing", "os=mac")])]).send()
    _ = acceptance([entry("b.js", 0, [rule("crashing", "mode=debug")])]).send()
    before = reports(["a.js", "b.js"])

    expect renaming("a.js", "b.js", 2).send().text_at("error") == "stale"
    reply = renaming("a.js", "b.js", 1).send()
    expect reply.status() == 409 and reply.text_at("error") == "conflicting_rules"
    expect reports(["a.js", "b.js"]) == before

    expect acceptance([entry("b.js", 2, [rule("crashing", linux_debug)])]).send().int_at("version")
      == 3
    expect renaming("a.js", "b.js", 1).send().int_at("version") == 4
  })
}

// Each is different, if `a` and `b` have 64 values.
fn numbered_rule(number: Int) -> Text {
  (a, b) = (number % 64, number / 64)
  rule("failing", if b < 64 { "a={a} b={b}" } else { "a={a} b=0|{b - 63}" })
}

test "a rename that would leave over 5,000 rules changes nothing" with scenarios {
  set_time_limit(5m)
  with_server(() => {
    values = List.filled_by(64, i => "{i}")
    expect definition(0, [dimension("a", values), dimension("b", values)]).send().status() == 200
    rules = List.filled_by(5_000, numbered_rule)
    expect acceptance([entry("big.js", 0, rules[..4_999])]).send().int_at("version") == 1
    expect acceptance([entry("x.js", 0, rules[4_998..])]).send().int_at("version") == 2
    expect acceptance([entry("y.js", 0, [rule("crashing", "")])]).send().int_at("version") == 3
    expect renaming("x.js", "big.js", 2).send().body == `{"version":4}`

    (big, small) = (report("big.js"), report("y.js"))
    expect big.int_at("rules.size") == 5_000
    for (version, code) in [(0, "stale"), (3, "too_many_rules")] {
      reply = renaming("y.js", "big.js", version).send()
      expect reply.status() == 409 and reply.text_at("error") == code
    }

    expect reports(["big.js", "y.js"]) == [big.body, small.body]
    expect acceptance([big.body]).send().body == `{"version":5}`

    // Nothing conflicts here.
    _ = acceptance([entry("z.js", 0, [numbered_rule(5_000)])]).send()
    expect renaming("z.js", "big.js", 6).send().text_at("error") == "too_many_rules"
  })
}

test "a rename brings a retired configuration's results and rules along" with scenarios {
  with_matrix(() => {
    run_all(1, "passed passed failed failed")
    accept_proposal("a.js")
    before = report("a.js").json_at("configurations")
    expect definition(1, [dimension("os", ["linux"]), mode]).send().status() == 200
    expect renaming("a.js", "b.js", 1).send().status() == 200

    expect definition(2, [os, mode]).send().status() == 200
    expect rule_texts("b.js") == ["fails where os is mac"]
    expect report("b.js").json_at("configurations") == before
    expect question(mac_debug, ["a.js"], "failed").send().json_at("results.0.is_guess") == "true"
  })
}

test "a rename makes the new name's version stale, even if it brings no rules" with scenarios {
  with_matrix(() => {
    _ = posting(0, linux_debug, ["a.js"], "timed_out").send()
    expect renaming("a.js", "b.js", 0).send().int_at("version") == 1
    expect acceptance([entry("b.js", 0, [])]).send().text_at("error") == "stale"
    expect forgetting("b.js").send().text_at("error") == "stale"
    expect forgetting("b.js", 1).send().status() == 204
  })
}

test "a rename goes by the rules that were accepted while it waited" with scenarios {
  changed = each("a.js", "b.js")
  with_matrix(() => {
    both = ["a.js", "b.js"].map(name => entry(name, 0, [rule("failing", "os=mac")]))
    expect acceptance(both).send().int_at("version") == 1
    replies = send_overlapping([
      acceptance([entry(changed, 1, [rule("failing", "os=linux")])]),
      with_key(renaming("a.js", "b.js", if changed == "a.js" { 2 } else { 1 })),
    ])

    expect replies.map(reply => reply.int_at("version")) == [2, 3]
    expect rule_texts("b.js").sorted() == ["fails where os is linux", "fails where os is mac"]
  })
}

// Gives a.js and b.js results and a rule each. That of a.js is at version 1.
fn with_both_names(scene: fn()) {
  with_matrix(() => {
    run_all(1, "failed failed passed -")
    run_all(1, "- passed crashed crashed", "b.js")
    _ = acceptance([entry("a.js", 0, [rule("failing", "os=linux")])]).send()
    _ = acceptance([entry("b.js", 0, [rule("crashing", "os=mac")])]).send()
    scene()
  })
}

test "whatever fails, a rename happens whole or not at all" with scenarios {
  set_time_limit(5m)
  names = ["a.js", "b.js"]
  var whole = List<Text>()
  with_both_names(() => {
    expect renaming("a.js", "b.js", 1).send().status() == 200
    whole = reports(names)
  })

  with_both_names(() => {
    before = reports(names)
    call = with_key(renaming("a.js", "b.js", 1))
    reply = simulate(() => call.send())
    after = reports(names)
    expect after == whole or (after == before and reply.end is not :status(200))

    expect call.send().int_at("version") == 3
    expect reports(names) == whole
  })
}

type Build = Int where 0 <= it < 8
type SmallRevision = Int where 0 <= it < 3
data Posted { build: Int, revision: Int, outcome: Outcome }

type Action =
  | run(Build, SmallRevision, Outcome)
  | take_back(Build, SmallRevision)
  | add_asan
  | approve
  | crash

type Actions = List<Action> where it.size <= 24

// What the spec's words say about a build, from a list of everything that was posted. It has no
// outcomes if it never ran.
fn model_outcomes(posted: [Posted], build: Int) -> List<Text> {
  own = posted.filter(each => each.build == build)
  counted = own.filter(a => {
    own.all(b => b.revision <= a.revision)
      or own.any(b => a.revision == b.revision and a.outcome != b.outcome)
  })

  all_outcomes
    .filter(name => counted.any(each => each.outcome.name == name))
    .map(name => Text(name))
}

fn model_behavior(posted: [Posted], build: Int) -> Text? {
  own = posted.filter(each => each.build == build)
  newest = try own.max_by(each => each.revision)
  if own.any(a => own.any(b => a.revision == b.revision and a.outcome != b.outcome)) {
    return "unreliable"
  }

  match newest.outcome {
    :passed => "passing"
    :failed => "failing"
    :crashed => "crashing"
    :timed_out => "timing_out"
  }
}

// Builds from 4 on have asan. The others don't name it, like machines that haven't heard of it.
fn build_name(build: Int) -> Text {
  plain = [linux_debug, linux_release, mac_debug, mac_release][build % 4]
  if build < 4 { plain } else { "{plain} asan=on" }
}

test "the server agrees with a plain list of results" (actions: Actions) with scenarios {
  set_time_limit(5m)
  with_matrix(() => {
    _ = acceptance([entry("a.js", 0, [])]).send()
    var posted = List<Posted>(), builds = 4
    for action in actions {
      match action {
        :run(build, revision, outcome) => {
          reply = posting(revision, build_name(build), ["a.js"], outcome.name).send()
          expect reply.status() == if build < builds { 200 } else { 400 }
          if build < builds { posted.push(Posted { build, revision, outcome }) }
        }
        :take_back(build, revision) => {
          _ = retraction(revision, build_name(build)).send()
          posted.retain(each => each.build != build or each.revision != revision)
        }
        :add_asan => if builds == 4 {
          expect definition(1, [asan, os, mode]).send().status() == 200
          builds = 8
        }
        :approve => if report("a.js").json_at("proposal") != "null" {
          accept_proposal("a.js")
          for build in 0..builds {
            had = model_outcomes(posted, build)
            if had.is_empty() { continue }
            expect surprises(build_name(build), "a.js")
              == all_outcomes.filter(name => not had.has(name)).join(" ")
          }
        }
        :crash => {
          kill()
          start([])
        }
      }

      shown = report("a.js")
      expect shown.int_at("configurations.size") == builds
      var guesses = 0
      for build in 0..builds {
        behavior = model_behavior(posted, build)
        expect shown.json_at("configurations.{build}.is_guess") == "{behavior is none}"
        if behavior is some(name) {
          expect shown.text_at("configurations.{build}.observed") == name
          expect shown.text_at("configurations.{build}.proposed") == name
          had = json.encode(model_outcomes(posted, build))
          expect shown.json_at("configurations.{build}.observed_outcomes") == had
          expect shown.json_at("configurations.{build}.proposed_outcomes") == had
        } else {
          guesses += 1
        }
      }

      if shown.json_at("proposal") != "null" { expect shown.int_at("proposal.guesses") == guesses }
    }
  })
}

// One name begins with another, so a careless walk would run on into the wrong test.
const suite: [Str; 3] = ["a", "a/b", "b"]
type Member = Int where 0 <= it < 3
type Machine = Int where 0 <= it < 4
type WideRevision = Int where 0 <= it < 14

type SuiteAction =
  | one_run(Member, Machine, WideRevision, Outcome)
  | ten_passes(Member, Machine, SmallRevision)
  | retract_run(Machine, WideRevision)
  | forget_test(Member)
  | rename_test(Member, Member)
  | toggle_mac

type SuiteActions = List<SuiteAction> where it.size <= 12

// Rule 5 in plain words. Returns false if the result is too old.
fn model_record(edit kept: List<Posted>, new: Posted) -> Bool {
  kept.push(new)
  all = copy kept
  kept.retain(each => {
    newer = all.filter(other => other.build == each.build and other.revision > each.revision)
    Set.of(newer.map(other => other.revision)).size < 10
  })

  kept.has(new)
}

fn post_to_both(edit kept: List<Posted>, name: Str, new: Posted, machines: Int) {
  reply = posting(new.revision, build_name(new.build), [name], new.outcome.name).send()
  if new.build >= machines {
    expect reply.status() == 400
  } else {
    expect reply.int_at("too_old") == if model_record(edit kept, new) { 0 } else { 1 }
  }
}

// Goes through a list one test at a time, and returns each entry's name and one of its numbers.
fn listed(path: Str, filter: Str, field: Str) -> List<(Text, Int)> {
  var entries = List<(Text, Int)>(), from = ""
  loop {
    page = developer().get("{path}?limit=1&from={from}{filter}")
    for i in 0..page.int_at("tests.size") {
      entries.push((page.text_at("tests.{i}.test"), page.int_at("tests.{i}.{field}")))
    }

    if page.json_at("next") == "null" { return entries }
    from = page.text_at("next")
  }
}

type Sought = Outcome where it is not :passed

// No rules have been accepted, so a proposal's rules allow only what the test did somewhere.
fn expect_lists(kept: [List<Posted>], machines: Int, sought: Outcome?) {
  var proposed = List<(Text, Int)>(), flaky = List<(Text, Int)>()
  for i, name in suite {
    behaviors = List.filled_by(machines, build => model_behavior(kept[i], build))
    matching = List
      .filled_by(machines, build => build)
      .filter(build => sought.map(one => model_outcomes(kept[i], build).has(one.name)) != false)
      .filter_map(build => behaviors[build])
    if matching.any(each => each != "passing") {
      proposed.push((name, behaviors.count(each => each is none)))
    }

    if matching.has("unreliable") {
      flaky.push((name, behaviors.count(each => each == "unreliable")))
    }
  }

  filter = sought.map(one => "&outcome={one.name}") else ""
  expect listed("/proposals", filter, "guesses") == proposed
  expect listed("/unreliable", filter, "configurations.size") == flaky
}

fn version_of(name: Str) -> Int {
  shown = report(name)
  if shown.status() == 404 { 0 } else { shown.int_at("version") }
}

test "the lists agree with a plain model, as revisions age and configurations come and go" (
  actions: SuiteActions,
  sought: Sought,
) with scenarios {
  set_time_limit(5m)
  with_matrix(() => {
    var kept = List.filled(suite.size, List<Posted>()), machines = 4, version = 1
    for action in actions {
      match action {
        :one_run(member, build, revision, outcome) => post_to_both(
          edit kept[member],
          suite[member],
          Posted { build, revision, outcome },
          machines,
        )
        :ten_passes(member, build, first) => for revision in first + 1..=first + 10 {
          post_to_both(
            edit kept[member],
            suite[member],
            Posted { build, revision, outcome: :passed },
            machines,
          )
        }
        :retract_run(build, revision) => if build < machines {
          count =
            kept.count(own => own.any(each => each.build == build and each.revision == revision))
          expect retraction(revision, build_name(build)).send().int_at("retracted") == count
          for edit own in kept {
            own.retain(each => each.build != build or each.revision != revision)
          }
        }
        :forget_test(member) => {
          name = suite[member]
          _ = forgetting(name, version_of(name)).send()
          kept[member].clear()
        }
        :rename_test(from, to) => {
          shown = report(suite[from])
          expect renaming(suite[from], suite[to], version_of(suite[from])).send().status()
            == if from == to { 400 } else { shown.status() }
          if from != to {
            for moved in replace(edit kept[from], []) { _ = model_record(edit kept[to], moved) }
          }
        }
        :toggle_mac => {
          machines = 6 - machines
          systems = if machines == 4 { os } else { dimension("os", ["linux"]) }
          version = definition(version, [mode, systems]).send().int_at("version")
        }
      }

      expect_lists(kept, machines, none)
      expect_lists(kept, machines, sought)
    }
  })
}

// Each route that writes, with requests that bear on one another. Each succeeds if it goes first.
type Write =
  | post_both
  | retract_first
  | forget_first
  | accept_first
  | rename_first
  | rename_onto_first
  | retire_linux
  | grow_matrix

fn Write.call(self) -> Call {
  match self {
    :post_both => posting(1, linux_debug, ["a.js", "b.js"], "passed")
    :retract_first => retraction(1, linux_debug)
    :forget_first => forgetting("a.js")
    :accept_first => acceptance([entry("a.js", 0, [rule("failing", "os=linux")])])
    :rename_first => renaming("a.js", "b.js", 0)
    :rename_onto_first => renaming("c.js", "a.js", 0)
    :retire_linux => definition(1, [dimension("os", ["mac"]), mode])
    :grow_matrix => definition(1, [os, mode, asan])
  }
}

// The replies that `send` gets from a new server where a.js has failed and c.js has crashed, and
// then all that it stores.
fn effects_of(send: fn() -> List<Reply>) -> List<Text> {
  var effects = List<Text>()
  with_matrix(() => {
    _ = posting(1, linux_debug, ["a.js"], "failed").send()
    _ = posting(1, linux_debug, ["c.js"], "crashed").send()
    replies = send() + [developer().get("/matrix"), report("a.js"), report("b.js"), report("c.js")]
    effects = replies.map(reply => "{reply.status()} {reply.body}")
  })

  effects
}

test "two writes that overlap act as if one came after the other" with scenarios {
  (a, b) = (each(Write.all), each(Write.all))
  overlapping = effects_of(() => send_overlapping([a.call(), b.call()]))
  expect overlapping == effects_of(() => [a.call().send(), b.call().send()])
    or overlapping == effects_of(() => [b.call().send(), a.call().send()].reversed())
}

test "a write that's repeated under its key isn't done again, whatever came between"
    with scenarios {
  (call, between) = (with_key(each(Write.all).call()), each(Write.all).call())
  once = effects_of(() => {
    first = call.send()
    [first, between.send(), first]
  })

  expect effects_of(() => [call.send(), between.send(), call.send()]) == once
}

test "a write that overlaps its repeat is done once, and both get its reply" with scenarios {
  call = with_key(each(Write.all).call())
  once = effects_of(() => List.filled(2, call.send()))
  expect effects_of(() => send_overlapping([call, call])) == once
}

// Gives the next two tests a working request for each route. There's one team, so every name gets
// the same people.
fn set_up_team(name: Str) -> Customer {
  _ = definition(developer().get("/matrix").int_at("version"), [os, mode, asan]).send()
  for outcome in all_outcomes { _ = posting(1, mac_debug, ["{name}.js"], outcome).send() }
  _ = posting(1, linux_debug, ["{name}.js"], "failed").send()
  accept_proposal("{name}.js")
  _ = posting(2, linux_debug, ["{name}.js"], "passed").send()
  _ = question(mac_debug, ["{name}.js"], "failed").send()
  _ = posting(3, mac_release, ["{name}-old.js"], "failed").send()
  _ = retraction(3, mac_release).send()
  _ = forgetting("{name}-old.js", 0).send()
  _ = posting(1, linux_debug, ["{name}-from.js"], "failed").send()
  _ = renaming("{name}-from.js", "{name}-to.js", 0).send()

  Customer {
    people: [maintainer(), builder(), developer()],
    refused: [
      (developer(), "POST PUT DELETE /* except /checks"),
      (builder(), "POST PUT DELETE /* except /checks /results"),
    ],
  }
}

test "each route refuses strangers, and roles that are too low" with scenarios {
  set_time_limit(5m)
  access_test.run(with_server, set_up_team, [:shared("/*")])
}

// This sends thousands of generated requests, and fails on a broken rule, a panic or a 500.
test "no sequence of requests breaks a rule" (seed: request_search.Seed) with scenarios {
  request_search.run(with_server, seed, set_up_team)
}
