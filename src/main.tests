// These tests run the real server on a simulated network, disk and clock.
import json
import server/access_test { Customer }
import server/request_search
import server/scenarios { Call, kill, Reply, start }
import ./outcomes { Outcome }
import ./scenes/requests {
  acceptance, builder, definition, developer, dimension, entry, forgetting, maintainer, posting,
  question, renaming, report, retraction, rule, with_key,
}
import ./scenes/steps {
  accept_proposal, all_outcomes, asan, linux_debug, linux_release, mac_debug, mac_release, mode, os,
  send_overlapping, surprises, with_matrix, with_server,
}

// A retraction of more than one test takes several changes on this server.
pub fn main_with_small_batches() -> u8 {
  serve(Batching { size: 1 }) catch _ { return 1 }
  0
}

type Build = Int where 0 <= it < 8
type SmallRevision = Int where 0 <= it < 3
data Posted { build: Int, revision: Int, outcome: Outcome }

type Action =
  | run(Build, SmallRevision, Outcome)
  | take_back(Build, SmallRevision)
  | add_asan
  | approve
  | crash

type Actions = List<Action> where it.size <= 24

// What the spec's words say about a build, from a list of everything that was posted. It has no
// outcomes if it never ran.
fn model_outcomes(posted: [Posted], build: Int) -> List<Text> {
  own = posted.filter(each => each.build == build)
  counted = own.filter(a => {
    own.all(b => b.revision <= a.revision)
      or own.any(b => a.revision == b.revision and a.outcome != b.outcome)
  })

  all_outcomes
    .filter(name => counted.any(each => each.outcome.name == name))
    .map(name => Text(name))
}

fn model_behavior(posted: [Posted], build: Int) -> Text? {
  own = posted.filter(each => each.build == build)
  newest = try own.max_by(each => each.revision)
  if own.any(a => own.any(b => a.revision == b.revision and a.outcome != b.outcome)) {
    return "unreliable"
  }

  match newest.outcome {
    :passed => "passing"
    :failed => "failing"
    :crashed => "crashing"
    :timed_out => "timing_out"
  }
}

// Builds from 4 on have asan. The others don't name it, like machines that haven't heard of it.
fn build_name(build: Int) -> Text {
  plain = [linux_debug, linux_release, mac_debug, mac_release][build % 4]
  if build < 4 { plain } else { "{plain} asan=on" }
}

test "the server agrees with a plain list of results" (actions: Actions) with scenarios {
  set_time_limit(5m)
  with_matrix(() => {
    _ = acceptance([entry("a.js", 0, [])]).send()
    var posted = List<Posted>(), builds = 4
    for action in actions {
      match action {
        :run(build, revision, outcome) => {
          reply = posting(revision, build_name(build), ["a.js"], outcome.name).send()
          expect reply.status() == if build < builds { 200 } else { 400 }
          if build < builds { posted.push(Posted { build, revision, outcome }) }
        }
        :take_back(build, revision) => {
          _ = retraction(revision, build_name(build)).send()
          posted.retain(each => each.build != build or each.revision != revision)
        }
        :add_asan => if builds == 4 {
          expect definition(1, [asan, os, mode]).send().status() == 200
          builds = 8
        }
        :approve => if report("a.js").json_at("proposal") != "null" {
          accept_proposal("a.js")
          for build in 0..builds {
            had = model_outcomes(posted, build)
            if had.is_empty() { continue }
            expect surprises(build_name(build), "a.js")
              == all_outcomes.filter(name => not had.has(name)).join(" ")
          }
        }
        :crash => {
          kill()
          start([])
        }
      }

      shown = report("a.js")
      expect shown.int_at("configurations.size") == builds
      var guesses = 0
      for build in 0..builds {
        behavior = model_behavior(posted, build)
        expect shown.json_at("configurations.{build}.is_guess") == "{behavior is none}"
        if behavior is some(name) {
          expect shown.text_at("configurations.{build}.observed") == name
          expect shown.text_at("configurations.{build}.proposed") == name
          had = json.encode(model_outcomes(posted, build))
          expect shown.json_at("configurations.{build}.observed_outcomes") == had
          expect shown.json_at("configurations.{build}.proposed_outcomes") == had
        } else {
          guesses += 1
        }
      }

      if shown.json_at("proposal") != "null" { expect shown.int_at("proposal.guesses") == guesses }
    }
  })
}

// One name begins with another, so a careless walk would run on into the wrong test.
const suite: [Str; 3] = ["a", "a/b", "b"]
type Member = Int where 0 <= it < 3
type Machine = Int where 0 <= it < 4
type WideRevision = Int where 0 <= it < 14

type SuiteAction =
  | one_run(Member, Machine, WideRevision, Outcome)
  | ten_passes(Member, Machine, SmallRevision)
  | retract_run(Machine, WideRevision)
  | forget_test(Member)
  | rename_test(Member, Member)
  | toggle_mac

type SuiteActions = List<SuiteAction> where it.size <= 12

// Rule 5 in plain words. Returns false if the result is too old.
fn model_record(edit kept: List<Posted>, new: Posted) -> Bool {
  kept.push(new)
  all = copy kept
  kept.retain(each => {
    newer = all.filter(other => other.build == each.build and other.revision > each.revision)
    Set.of(newer.map(other => other.revision)).size < 10
  })

  kept.has(new)
}

fn post_to_both(edit kept: List<Posted>, name: Str, new: Posted, machines: Int) {
  reply = posting(new.revision, build_name(new.build), [name], new.outcome.name).send()
  if new.build >= machines {
    expect reply.status() == 400
  } else {
    expect reply.int_at("too_old") == if model_record(edit kept, new) { 0 } else { 1 }
  }
}

// Goes through a list one test at a time, and returns each entry's name and one of its numbers.
fn listed(path: Str, filter: Str, field: Str) -> List<(Text, Int)> {
  var entries = List<(Text, Int)>(), from = ""
  loop {
    page = developer().get("{path}?limit=1&from={from}{filter}")
    for i in 0..page.int_at("tests.size") {
      entries.push((page.text_at("tests.{i}.test"), page.int_at("tests.{i}.{field}")))
    }

    if page.json_at("next") == "null" { return entries }
    from = page.text_at("next")
  }
}

type Sought = Outcome where it is not :passed

// No rules have been accepted, so a proposal's rules allow only what the test did somewhere.
fn expect_lists(kept: [List<Posted>], machines: Int, sought: Outcome?) {
  var proposed = List<(Text, Int)>(), flaky = List<(Text, Int)>()
  for i, name in suite {
    behaviors = List.filled_by(machines, build => model_behavior(kept[i], build))
    matching = List
      .filled_by(machines, build => build)
      .filter(build => sought.map(one => model_outcomes(kept[i], build).has(one.name)) != false)
      .filter_map(build => behaviors[build])
    if matching.any(each => each != "passing") {
      proposed.push((name, behaviors.count(each => each is none)))
    }

    if matching.has("unreliable") {
      flaky.push((name, behaviors.count(each => each == "unreliable")))
    }
  }

  filter = sought.map(one => "&outcome={one.name}") else ""
  expect listed("/proposals", filter, "guesses") == proposed
  expect listed("/unreliable", filter, "configurations.size") == flaky
}

fn version_of(name: Str) -> Int {
  shown = report(name)
  if shown.status() == 404 { 0 } else { shown.int_at("version") }
}

test "the lists agree with a plain model, as revisions age and configurations come and go" (
  actions: SuiteActions,
  sought: Sought,
) with scenarios {
  set_time_limit(5m)
  with_matrix(() => {
    var kept = List.filled(suite.size, List<Posted>()), machines = 4, version = 1
    for action in actions {
      match action {
        :one_run(member, build, revision, outcome) => post_to_both(
          edit kept[member],
          suite[member],
          Posted { build, revision, outcome },
          machines,
        )
        :ten_passes(member, build, first) => for revision in first + 1..=first + 10 {
          post_to_both(
            edit kept[member],
            suite[member],
            Posted { build, revision, outcome: :passed },
            machines,
          )
        }
        :retract_run(build, revision) => if build < machines {
          count =
            kept.count(own => own.any(each => each.build == build and each.revision == revision))
          expect retraction(revision, build_name(build)).send().int_at("retracted") == count
          for edit own in kept {
            own.retain(each => each.build != build or each.revision != revision)
          }
        }
        :forget_test(member) => {
          name = suite[member]
          _ = forgetting(name, version_of(name)).send()
          kept[member].clear()
        }
        :rename_test(from, to) => {
          shown = report(suite[from])
          expect renaming(suite[from], suite[to], version_of(suite[from])).send().status()
            == if from == to { 400 } else { shown.status() }
          if from != to {
            for moved in replace(edit kept[from], []) { _ = model_record(edit kept[to], moved) }
          }
        }
        :toggle_mac => {
          machines = 6 - machines
          systems = if machines == 4 { os } else { dimension("os", ["linux"]) }
          version = definition(version, [mode, systems]).send().int_at("version")
        }
      }

      expect_lists(kept, machines, none)
      expect_lists(kept, machines, sought)
    }
  })
}

// Each route that writes, with requests that bear on one another. Each succeeds if it goes first.
type Write =
  | post_both
  | retract_first
  | forget_first
  | accept_first
  | rename_first
  | rename_onto_first
  | retire_linux
  | grow_matrix

fn Write.call(self) -> Call {
  match self {
    :post_both => posting(1, linux_debug, ["a.js", "b.js"], "passed")
    :retract_first => retraction(1, linux_debug)
    :forget_first => forgetting("a.js")
    :accept_first => acceptance([entry("a.js", 0, [rule("failing", "os=linux")])])
    :rename_first => renaming("a.js", "b.js", 0)
    :rename_onto_first => renaming("c.js", "a.js", 0)
    :retire_linux => definition(1, [dimension("os", ["mac"]), mode])
    :grow_matrix => definition(1, [os, mode, asan])
  }
}

// The replies that `send` gets from a new server where a.js has failed and c.js has crashed, and
// then all that it stores.
fn effects_of(send: fn() -> List<Reply>) -> List<Text> {
  var effects = List<Text>()
  with_matrix(() => {
    _ = posting(1, linux_debug, ["a.js"], "failed").send()
    _ = posting(1, linux_debug, ["c.js"], "crashed").send()
    replies = send() + [developer().get("/matrix"), report("a.js"), report("b.js"), report("c.js")]
    effects = replies.map(reply => "{reply.status()} {reply.body}")
  })

  effects
}

test "two writes that overlap act as if one came after the other" with scenarios {
  (a, b) = (each(Write.all), each(Write.all))
  overlapping = effects_of(() => send_overlapping([a.call(), b.call()]))
  expect overlapping == effects_of(() => [a.call().send(), b.call().send()])
    or overlapping == effects_of(() => [b.call().send(), a.call().send()].reversed())
}

test "a write that's repeated under its key isn't done again, whatever came between"
    with scenarios {
  (call, between) = (with_key(each(Write.all).call()), each(Write.all).call())
  once = effects_of(() => {
    first = call.send()
    [first, between.send(), first]
  })

  expect effects_of(() => [call.send(), between.send(), call.send()]) == once
}

test "a write that overlaps its repeat is done once, and both get its reply" with scenarios {
  call = with_key(each(Write.all).call())
  once = effects_of(() => List.filled(2, call.send()))
  expect effects_of(() => send_overlapping([call, call])) == once
}

// Gives the next two tests a working request for each route. There's one team, so every name gets
// the same people.
fn set_up_team(name: Str) -> Customer {
  _ = definition(developer().get("/matrix").int_at("version"), [os, mode, asan]).send()
  for outcome in all_outcomes { _ = posting(1, mac_debug, ["{name}.js"], outcome).send() }
  _ = posting(1, linux_debug, ["{name}.js"], "failed").send()
  accept_proposal("{name}.js")
  _ = posting(2, linux_debug, ["{name}.js"], "passed").send()
  _ = question(mac_debug, ["{name}.js"], "failed").send()
  _ = posting(3, mac_release, ["{name}-old.js"], "failed").send()
  _ = retraction(3, mac_release).send()
  _ = forgetting("{name}-old.js", 0).send()
  _ = posting(1, linux_debug, ["{name}-from.js"], "failed").send()
  _ = renaming("{name}-from.js", "{name}-to.js", 0).send()

  Customer {
    people: [maintainer(), builder(), developer()],
    refused: [
      (developer(), "POST PUT DELETE /* except /checks"),
      (builder(), "POST PUT DELETE /* except /checks /results"),
    ],
  }
}

test "each route refuses strangers, and roles that are too low" with scenarios {
  set_time_limit(5m)
  access_test.run(with_server, set_up_team, [:shared("/*")])
}

// This sends thousands of generated requests, and fails on a broken rule, a panic or a 500.
test "no sequence of requests breaks a rule" (seed: request_search.Seed) with scenarios {
  request_search.run(with_server, seed, set_up_team)
}
