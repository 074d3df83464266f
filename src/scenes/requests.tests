// The callers in a scene, and the one way to make each request. A write is returned unsent, so that
// a test can change it, repeat it or overlap it with another.
import json
import server/scenarios { Call, Reply, TestClient, as_user }
import ../samples { configuration_of, selector_of }

pub fn token(name: Str) -> Text { "{name}-0123456789abcdef" }

pub fn client(name: Str) -> TestClient {
  as_user(name).with_header("authorization", "Bearer {token(name)}")
}

pub fn maintainer() -> TestClient { client("mia") }
pub fn builder() -> TestClient { client("bot") }
pub fn developer() -> TestClient { client("dev") }

// A request comes from the lowest role that may make it, unless it's passed through this.
pub fn sent_by(caller: TestClient, call: Call) -> Call {
  caller.new_request(call.method, call.path, call.body)
}

pub fn with_body(call: Call, body: Str) -> Call { Call { ..call, body } }

pub fn with_key(call: Call, key: Text = "0123456789abcdef") -> Call {
  Call { ..call, headers: call.headers + [("idempotency-key", key)] }
}

pub fn dimension(name: Str, values: List<Text>) -> Text {
  json.object().put("name", name).put("values", values).finish()
}

// The dimensions and both lists of selectors are JSON. A list that's empty text is left out.
pub fn definition(
  version: Int,
  dimensions: [Text],
  combinations: Str = "",
  excluded: Str = "",
) -> Call {
  var fields = "\"version\":{version},\"dimensions\":[{dimensions.join(",")}]"
  if not combinations.is_empty() { fields.add(",\"combinations\":{combinations}") }
  if not excluded.is_empty() { fields.add(",\"excluded\":{excluded}") }
  maintainer().new_request("PUT", "/matrix", "\{{fields}}")
}

// `on` is written as "os=linux mode=debug". Each test has each of the `outcomes`, which are written
// as "passed failed".
pub fn posting(revision: Int, on: Str, names: [Text], outcomes: Str) -> Call {
  body = "\{\"revision\":{revision},{result_fields(on, names, outcomes)}}"
  builder().new_request("POST", "/results", body)
}

// Asks whether these results would be surprises.
pub fn question(on: Str, names: [Text], outcomes: Str) -> Call {
  developer().new_request("POST", "/checks", "\{{result_fields(on, names, outcomes)}}")
}

fn result_fields(on: Str, names: [Text], outcomes: Str) -> Text {
  results = names.flat_map(name => {
    outcomes.words()
      .map(outcome => json.object().put("test", name).put("outcome", outcome).finish())
  })

  "\"configuration\":{json.encode(configuration_of(on))},\"results\":[{results.join(",")}]"
}

pub fn retraction(revision: Int, on: Str) -> Call {
  body = json.object().put("revision", revision).put("configuration", configuration_of(on)).finish()
  maintainer().new_request("POST", "/retractions", body)
}

// A rule's JSON. `when` is written as "os=linux|mac mode=debug". `outcomes` is JSON, and is left
// out if it's empty.
pub fn rule(behavior: Str, when: Str, outcomes: Str = "") -> Text {
  listed = if outcomes.is_empty() { "" } else { "\"outcomes\":{outcomes}," }
  "\{\"expect\":\"{behavior}\",{listed}\"when\":{json.encode(selector_of(when))}}"
}

// One test's part of an acceptance.
pub fn entry(name: Str, version: Int, rules: [Text]) -> Text {
  "\{\"test\":{json.quote(name)},\"version\":{version},\"rules\":[{rules.join(",")}]}"
}

pub fn acceptance(entries: [Text]) -> Call {
  maintainer().new_request("POST", "/expectations", "\{\"tests\":[{entries.join(",")}]}")
}

// Accepts a page of a list, just as it came.
pub fn sent_back(page: Reply) -> Call { with_body(acceptance([]), page.body) }

pub fn renaming(from: Str, to: Str, version: Int) -> Call {
  body = json.object().put("from", from).put("to", to).put("version", version).finish()
  maintainer().new_request("POST", "/renames", body)
}

pub fn forgetting(name: Str, version: Int? = none) -> Call {
  seen = version.map(number => "&version={number}") else ""
  maintainer().new_request("DELETE", "/test?name={name.percent_encode()}{seen}", "")
}

pub fn report(name: Str) -> Reply { developer().get("/test?name={name.percent_encode()}") }
