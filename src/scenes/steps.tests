// What the scenes share: servers to start from, common steps, and ways to read the replies. A scene
// runs the real server on a simulated network, disk and clock.
import tasks
import server/scenarios { Call, Reply, set_disk_fault, wait }
import ../main
import ./requests { acceptance, definition, developer, posting, question, report, token }

pub const os = `{"name":"os","values":["linux","mac"]}`
pub const mode = `{"name":"mode","values":["debug","release"]}`
pub const asan = `{"name":"asan","values":["off","on"],"default":"off"}`

// A report has the configurations of `os` and `mode` in this order.
pub const linux_debug = "os=linux mode=debug"
pub const linux_release = "os=linux mode=release"
pub const mac_debug = "os=mac mode=debug"
pub const mac_release = "os=mac mode=release"

pub const all_outcomes: [Str; 4] = ["passed", "failed", "crashed", "timed_out"]

pub fn tokens() -> List<Text> {
  [
    "MAINTAINER_TOKENS=mia:{token("mia")}",
    "BUILDER_TOKENS=bot:{token("bot")}",
    "DEVELOPER_TOKENS=dev:{token("dev")}",
  ]
}

pub fn with_files(files: [(Str, [u8])], scene: fn()) {
  scenarios.run(main.main, settings: tokens().map(each => each[..]), files: files, scene)
}

pub fn with_server(scene: fn()) { with_files([], scene) }

pub fn with_os(scene: fn()) {
  with_server(() => {
    expect definition(0, [os]).send().status() == 200
    scene()
  })
}

pub fn with_matrix(scene: fn()) {
  with_server(() => {
    expect definition(0, [os, mode]).send().status() == 200
    scene()
  })
}

// Posts a test's outcomes on the four configurations, where "-" leaves one out.
pub fn run_all(revision: Int, outcomes: Str, name: Str = "a.js") {
  for i, on in [linux_debug, linux_release, mac_debug, mac_release] {
    outcome = outcomes.words().list()[i]
    if outcome != "-" {
      expect posting(revision, on, [name], outcome).send().status() == 200
    }
  }
}

pub fn accept_proposal(name: Str) {
  expect acceptance([report(name).json_at("proposal")]).send().status() == 200
  expect report(name).json_at("proposal") == "null"
}

// Sends each write a moment after the one before, while the disk is too slow to have saved any.
pub fn send_overlapping(calls: [Call]) -> List<Reply> {
  set_disk_fault(:slow(2s), optional: true)
  replies = tasks.map_index(calls.size, i => {
    wait(100ms * i)
    calls[i].send()
  })

  set_disk_fault(:ok)
  replies
}

pub fn reports(names: [Str]) -> List<Text> { names.map(name => report(name).body) }

pub fn rule_texts(name: Str) -> List<Text> {
  shown = report(name)
  List.filled_by(shown.int_at("rules.size"), i => shown.text_at("rules.{i}.text"))
}

// The runs on the first configuration, as JSON.
pub fn first_runs(name: Str) -> Text { report(name).json_at("configurations.0.runs") }

// What a test is said to do on the configuration at that position in its report.
pub fn observed(name: Str, position: Int) -> Text {
  (shown, cell) = (report(name), "configurations.{position}")
  "{shown.text_at("{cell}.observed")} {shown.json_at("{cell}.observed_outcomes")}"
}

// The outcomes that would be a surprise, with spaces between.
pub fn surprises(on: Str, name: Str) -> Text {
  all_outcomes
    .filter(outcome => question(on, [name], outcome).send().int_at("surprises") == 1)
    .join(" ")
}

// The tests on a page, with spaces between.
pub fn names_in(path: Str) -> Text {
  page = developer().get(path)
  List.filled_by(page.int_at("tests.size"), i => page.text_at("tests.{i}.test")).join(" ")
}

pub fn refusal(reply: Reply) -> Text {
  "{reply.status()} {reply.text_at("error")} {reply.text_at("field")}"
}

pub fn is_refused_for(reply: Reply, field: Str) -> Bool {
  reply.status() == 400 and reply.text_at("field") == field
}
