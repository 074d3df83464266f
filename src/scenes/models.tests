// Drawn series of requests, which the server and a plain model both get. The models are written
// from the spec's words, and stay apart from the code that they check.
import json
import server/scenarios { kill, start }
import ../outcomes { Outcome }
import ./requests {
  acceptance, definition, developer, dimension, entry, forgetting, posting, renaming, report,
  retraction,
}
import ./steps {
  accept_proposal, all_outcomes, asan, linux_debug, linux_release, mac_debug, mac_release, mode, os,
  surprises, with_matrix,
}

type Build = Int where 0 <= it < 8
type SmallRevision = Int where 0 <= it < 3
data Posted { build: Int, revision: Int, outcome: Outcome }

type Action =
  | run(Build, SmallRevision, Outcome)
  | take_back(Build, SmallRevision)
  | add_asan
  | approve
  | crash

type Actions = List<Action> where it.size <= 24

// What the spec's words say about a build, from a list of everything that was posted. It has no
// outcomes if it never ran.
fn model_outcomes(posted: [Posted], build: Int) -> List<Text> {
  own = posted.filter(each => each.build == build)
  counted = own.filter(a => {
    own.all(b => b.revision <= a.revision)
      or own.any(b => a.revision == b.revision and a.outcome != b.outcome)
  })

  all_outcomes
    .filter(name => counted.any(each => each.outcome.name == name))
    .map(name => Text(name))
}

fn model_behavior(posted: [Posted], build: Int) -> Text? {
  own = posted.filter(each => each.build == build)
  newest = try own.max_by(each => each.revision)
  if own.any(a => own.any(b => a.revision == b.revision and a.outcome != b.outcome)) {
    return "unreliable"
  }

  match newest.outcome {
    :passed => "passing"
    :failed => "failing"
    :crashed => "crashing"
    :timed_out => "timing_out"
  }
}

// Builds from 4 on have asan. The others don't name it, like machines that haven't heard of it.
fn build_name(build: Int) -> Text {
  plain = [linux_debug, linux_release, mac_debug, mac_release][build % 4]
  if build < 4 { plain } else { "{plain} asan=on" }
}

test "the server agrees with a plain list of results" (actions: Actions) with scenarios {
  set_time_limit(5m)
  with_matrix(() => {
    _ = acceptance([entry("a.js", 0, [])]).send()
    var posted = List<Posted>(), builds = 4
    for action in actions {
      match action {
        :run(build, revision, outcome) => {
          reply = posting(revision, build_name(build), ["a.js"], outcome.name).send()
          expect reply.status() == if build < builds { 200 } else { 400 }
          if build < builds { posted.push(Posted { build, revision, outcome }) }
        }
        :take_back(build, revision) => {
          _ = retraction(revision, build_name(build)).send()
          posted.retain(each => each.build != build or each.revision != revision)
        }
        :add_asan => if builds == 4 {
          expect definition(1, [asan, os, mode]).send().status() == 200
          builds = 8
        }
        :approve => if report("a.js").json_at("proposal") != "null" {
          accept_proposal("a.js")
          for build in 0..builds {
            had = model_outcomes(posted, build)
            if had.is_empty() { continue }
            expect surprises(build_name(build), "a.js")
              == all_outcomes.filter(name => not had.has(name)).join(" ")
          }
        }
        :crash => {
          kill()
          start([])
        }
      }

      shown = report("a.js")
      expect shown.int_at("configurations.size") == builds
      var guesses = 0
      for build in 0..builds {
        behavior = model_behavior(posted, build)
        expect shown.json_at("configurations.{build}.is_guess") == "{behavior is none}"
        if behavior is some(name) {
          expect shown.text_at("configurations.{build}.observed") == name
          expect shown.text_at("configurations.{build}.proposed") == name
          had = json.encode(model_outcomes(posted, build))
          expect shown.json_at("configurations.{build}.observed_outcomes") == had
          expect shown.json_at("configurations.{build}.proposed_outcomes") == had
        } else {
          guesses += 1
        }
      }

      if shown.json_at("proposal") != "null" { expect shown.int_at("proposal.guesses") == guesses }
    }
  })
}

// One name begins with another, so a careless walk would run on into the wrong test.
const suite: [Str; 3] = ["a", "a/b", "b"]
type Member = Int where 0 <= it < 3
type Machine = Int where 0 <= it < 4
type WideRevision = Int where 0 <= it < 14

type SuiteAction =
  | one_run(Member, Machine, WideRevision, Outcome)
  | ten_passes(Member, Machine, SmallRevision)
  | retract_run(Machine, WideRevision)
  | forget_test(Member)
  | rename_test(Member, Member)
  | toggle_mac

type SuiteActions = List<SuiteAction> where it.size <= 12

// NOTES.md's rule 5 in plain words. Returns false if the result is too old.
fn model_record(edit kept: List<Posted>, new: Posted) -> Bool {
  kept.push(new)
  all = copy kept
  kept.retain(each => {
    newer = all.filter(other => other.build == each.build and other.revision > each.revision)
    Set.of(newer.map(other => other.revision)).size < 10
  })

  kept.has(new)
}

fn post_to_both(edit kept: List<Posted>, name: Str, new: Posted, machines: Int) {
  reply = posting(new.revision, build_name(new.build), [name], new.outcome.name).send()
  if new.build >= machines {
    expect reply.status() == 400
  } else {
    expect reply.int_at("too_old") == if model_record(edit kept, new) { 0 } else { 1 }
  }
}

// Goes through a list one test at a time, and returns each entry's name and one of its numbers.
fn listed(path: Str, filter: Str, field: Str) -> List<(Text, Int)> {
  var entries = List<(Text, Int)>(), from = ""
  loop {
    page = developer().get("{path}?limit=1&from={from}{filter}")
    for i in 0..page.int_at("tests.size") {
      entries.push((page.text_at("tests.{i}.test"), page.int_at("tests.{i}.{field}")))
    }

    if page.json_at("next") == "null" { return entries }
    from = page.text_at("next")
  }
}

type Sought = Outcome where it is not :passed

// No rules have been accepted, so a proposal's rules allow only what the test did somewhere.
fn expect_lists(kept: [List<Posted>], machines: Int, sought: Outcome?) {
  var proposed = List<(Text, Int)>(), flaky = List<(Text, Int)>()
  for i, name in suite {
    behaviors = List.filled_by(machines, build => model_behavior(kept[i], build))
    matching = List
      .filled_by(machines, build => build)
      .filter(build => sought.map(one => model_outcomes(kept[i], build).has(one.name)) != false)
      .filter_map(build => behaviors[build])
    if matching.any(each => each != "passing") {
      proposed.push((name, behaviors.count(each => each is none)))
    }

    if matching.has("unreliable") {
      flaky.push((name, behaviors.count(each => each == "unreliable")))
    }
  }

  filter = sought.map(one => "&outcome={one.name}") else ""
  expect listed("/proposals", filter, "guesses") == proposed
  expect listed("/unreliable", filter, "configurations.size") == flaky
}

fn version_of(name: Str) -> Int {
  shown = report(name)
  if shown.status() == 404 { 0 } else { shown.int_at("version") }
}

test "the lists agree with a plain model, as revisions age and configurations come and go" (
  actions: SuiteActions,
  sought: Sought,
) with scenarios {
  set_time_limit(5m)
  with_matrix(() => {
    var kept = List.filled(suite.size, List<Posted>()), machines = 4, version = 1
    for action in actions {
      match action {
        :one_run(member, build, revision, outcome) => post_to_both(
          edit kept[member],
          suite[member],
          Posted { build, revision, outcome },
          machines,
        )
        :ten_passes(member, build, first) => for revision in first + 1..=first + 10 {
          post_to_both(
            edit kept[member],
            suite[member],
            Posted { build, revision, outcome: :passed },
            machines,
          )
        }
        :retract_run(build, revision) => if build < machines {
          count =
            kept.count(own => own.any(each => each.build == build and each.revision == revision))
          expect retraction(revision, build_name(build)).send().int_at("retracted") == count
          for edit own in kept {
            own.retain(each => each.build != build or each.revision != revision)
          }
        }
        :forget_test(member) => {
          name = suite[member]
          _ = forgetting(name, version_of(name)).send()
          kept[member].clear()
        }
        :rename_test(from, to) => {
          shown = report(suite[from])
          expect renaming(suite[from], suite[to], version_of(suite[from])).send().status()
            == if from == to { 400 } else { shown.status() }
          if from != to {
            for moved in replace(edit kept[from], []) { _ = model_record(edit kept[to], moved) }
          }
        }
        :toggle_mac => {
          machines = 6 - machines
          systems = if machines == 4 { os } else { dimension("os", ["linux"]) }
          version = definition(version, [mode, systems]).send().int_at("version")
        }
      }

      expect_lists(kept, machines, none)
      expect_lists(kept, machines, sought)
    }
  })
}
