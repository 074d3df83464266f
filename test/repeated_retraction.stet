// Repeats a large retraction while it runs, on the built server. That has several cores, which a
// simulated one doesn't, and so many tests that looking through them takes a while.
import exec
import json { Json }
import tasks
import web
import ./built { json_request, maintainer, start }

const retracted = `{"retracted":30000}`

fn post(api: web.Client, revision: Int, os: Str, names: [Text], outcome: Str) {
  results = names.map(name => json.object().put("test", name).put("outcome", outcome).finish())
  body = "\{\"revision\":{revision},\"configuration\":\{\"os\":\"{os}\"},\"results\":[{results.join(",")}]}"
  receipt = api.request("/results", json_request("POST", body))
  if receipt.text() != "\{\"recorded\":{names.size},\"too_old\":0}" {
    panic("a posting wasn't recorded")
  }
}

fn post_suite(api: web.Client, revision: Int, os: Str, prefix: Str, count: Size, outcome: Str) {
  for names in List.filled_by(count, i => "{prefix}{i.zero_pad(6)}.js").chunks(10_000) {
    post(api, revision, os, names, outcome)
  }
}

// Each revision has its own key.
fn retract(api: web.Client, revision: Int) -> Text {
  body = "\{\"revision\":{revision},\"configuration\":\{\"os\":\"linux\"}}"
  key = "r{revision}"
  call = web.Request { ..json_request("POST", body), headers: [("idempotency-key", key)] }
  api.request("/retractions", call).text()
}

fn revisions_on_linux(api: web.Client, name: Str) -> List<Int> {
  report = api.get("/test?name={name}").json()
  report.at("configurations").item(0).at("runs").items().map(run => run.at("revision").int())
}

fn check_results(api: web.Client, revision: Int) {
  for name in ["t000000.js", "t029999.js"] {
    if not revisions_on_linux(api, name).has(revision) { panic("a later result was lost") }
  }

  if not revisions_on_linux(api, "t000001.js").is_empty() { panic("a retracted result is left") }
}

type ReplyFlag { has_come: Bool = false }
shared port Replies = ReplyFlag { is_first }

fn ReplyFlag.is_first(edit self) -> Bool { not replace(edit @has_come, true) }

// Two tests are posted again as soon as either request has its reply.
fn race(api: web.Client, revision: Int, delay: Duration) -> List<Text> {
  post_suite(api, revision, "linux", "t", 30_000, "failed")
  with Replies = ReplyFlag {} {
    counts = tasks.map_index(2, i => {
      _ = tasks.sleep(delay * i)
      count = retract(api, revision)
      if Replies.is_first() {
        post(api, revision, "linux", ["t000000.js", "t029999.js"], "passed")
      }

      count
    })

    check_results(api, revision)
    counts
  }
}

fn main() {
  api = maintainer()
  var server = start()
  matrix = `{"version":0,"dimensions":[{"name":"os","values":["linux","mac"]}]}`
  _ = api.request("/matrix", json_request("PUT", matrix))
  post_suite(api, 1, "mac", "u", 270_000, "passed")

  // The repeats come at each eighth of the time that a retraction takes on this machine.
  post_suite(api, 9, "linux", "t", 30_000, "failed")
  began = Clock.monotonic()
  var counts: List<Text> = [retract(api, 9)]
  eighth = (Clock.monotonic() - began) / 8
  for revision in 1..=8 { counts.append(race(api, revision, eighth * (revision - 1))) }
  if counts.any(count => count != retracted) { panic("a retraction was miscounted") }

  for _ in 0..2 {
    if retract(api, 8) != retracted { panic("a finished retraction's reply has changed") }
    check_results(api, 8)
    _ = exec.stop(server, :kill, 0s)
    server = start()
  }
}
