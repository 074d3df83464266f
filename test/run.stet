// Runs the built server on real sockets and files, with the largest matrix, the largest posting,
// and a test whose failures can't be condensed at all. Behavior is tested in src/scenes/.
import exec
import json { Json }
import unix
import web
import ./built { json_request, maintainer, start }

const dimension_count = 12
const configuration_count = 4_096

data Receipt is Json { recorded: Int }
data Verdicts is Json { surprises: Int }
data Retracted is Json { retracted: Int }
data Renamed is Json { version: Int }

// Bit i of the number is the value of dimension i.
fn configuration(number: Int) -> Map<Text, Text> {
  Map.of_pairs(List.filled_by(dimension_count, i => ("d{i}", "{(number >> i) & 1}")))
}

data TestResult { name: Text, outcome: Text }
TestResult is Json { name as "test" }

data Posting is Json { revision: Int?, configuration: Map<Text, Text>, results: List<TestResult> }

// It fails, crashes or times out where an odd number of dimensions are 1, so no two of those can
// share a rule.
fn parity(number: Int) -> TestResult {
  ones = configuration(number).count((_, value) => value == "1")
  wrong = ["failed", "crashed", "timed_out"][number % 3]
  TestResult { name: "parity.js", outcome: if ones % 2 == 1 { wrong } else { "passed" } }
}

fn posting(revision: Int?, number: Int, results: List<TestResult>) -> Posting {
  Posting { revision, configuration: configuration(number), results }
}

fn rename(api: web.Client, from: Str, to: Str, version: Int) {
  body = json.object().put("from", from).put("to", to).put("version", version).finish()
  _ = api.post_json<Renamed>("/renames", body)
}

fn main() {
  api = maintainer()
  var server = start()

  dimensions = List.filled_by(dimension_count, i => "\{\"name\":\"d{i}\",\"values\":[\"0\",\"1\"]}")
  _ = api.request(
    "/matrix",
    json_request("PUT", "\{\"version\":0,\"dimensions\":[{dimensions.join(",")}]}"),
  )
  for number in 0..configuration_count {
    _ = api.post_json<Receipt>("/results", json.encode(posting(1, number, [parity(number)])))
  }

  proposals = api.get_json<json.RawJson>("/proposals?outcome=crashed")
  if json.parse(proposals.text()).at("tests").item(0).at("rules").items().count() != 2_048 {
    panic("each failure should have a rule")
  }

  _ = api.request("/expectations", json_request("POST", proposals.text()))

  // The test moves to the longest name, and then back onto a copy of its rules.
  rename(api, "parity.js", "x".repeat(500), 1)
  _ = api.request("/expectations", json_request("POST", proposals.text()))
  rename(api, "x".repeat(500), "parity.js", 2)
  accepted = json.parse(api.get_json<json.RawJson>("/expectations").text())
  entry = accepted.at("tests").item(0)
  if entry.at("rules").items().count() != 2_048 or entry.at("guesses").int() != 0 {
    panic("a renamed test should have all of its results, and each rule once")
  }

  longest = List.filled_by(10_000, i => TestResult {
    name: i.zero_pad(5).repeat(100),
    outcome: "timed_out",
  })

  if api.post_json<Receipt>("/results", json.encode(posting(1, 0, longest))).recorded != 10_000 {
    panic("the largest posting wasn't recorded")
  }

  // It's all really on the disk.
  _ = exec.stop(server, :kill, 0s)
  server = start()
  question = posting(none, 1, List.filled(10_000, parity(1)))
  if api.post_json<Verdicts>("/checks", json.encode(question)).surprises != 0 {
    panic("the accepted rules are lost")
  }

  retraction = json.object().put("revision", 1).put("configuration", configuration(0)).finish()
  if api.post_json<Retracted>("/retractions", retraction).retracted != 10_001 {
    panic("results are lost")
  }

  // On Windows, :term is a kill.
  stopped = exec.stop(server, :term, 10s)
  if stopped is not :exited(0) and Process.system() is not :windows {
    panic("the server didn't stop cleanly")
  }
}
