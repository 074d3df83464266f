// These tests run the real server on a simulated network, disk and clock.
import tasks
import server/scenarios { Reply, TestClient, anonymous, as_user, kill, start }

fn token(name: Str) -> Text { "{name}-0123456789abcdef" }

fn with_server(scene: fn()) {
  tokens = [
    "MAINTAINER_TOKENS=mia:{token("mia")}",
    "BUILDER_TOKENS=bot:{token("bot")}",
    "DEVELOPER_TOKENS=dev:{token("dev")}",
  ]

  scenarios.run(main, settings: tokens, scene)
}

fn client(name: Str) -> TestClient {
  as_user(name).with_header("authorization", "Bearer {token(name)}")
}

fn maintainer() -> TestClient { client("mia") }
fn builder() -> TestClient { client("bot") }
fn developer() -> TestClient { client("dev") }

const os = `{"name":"os","values":["linux","mac"]}`
const mode = `{"name":"mode","values":["debug","release"]}`

fn matrix_json(version: Int, dimensions: [Str]) -> Text {
  "\{\"version\":{version},\"dimensions\":[{dimensions.join(",")}]}"
}

fn define(version: Int, dimensions: [Str]) -> Reply {
  maintainer().put("/matrix", matrix_json(version, dimensions))
}

test "only a maintainer defines the matrix, and it survives a crash" with scenarios {
  with_server(() => {
    body = matrix_json(0, [os, mode])
    expect anonymous().put("/matrix", body).status() == 401
    expect client("stranger").put("/matrix", body).status() == 401
    expect developer().put("/matrix", body).status() == 403
    expect builder().put("/matrix", body).status() == 403
    expect maintainer().put("/matrix", body).int_at("version") == 1

    kill()
    start([])
    expect define(0, [os]).text_at("error") == "stale"
    expect define(1, [os]).int_at("version") == 2
  })
}

test "a malformed dimension is refused" with scenarios {
  with_server(() => {
    for bad in [
      os,
      `{"name":"a=b","values":["x"]}`,
      `{"name":"jit","values":["x,y"]}`,
      `{"name":"jit","values":[]}`,
      `{"name":"jit","values":["on","on"]}`,
      `{"name":"jit","values":["on"],"default":"off"}`,
    ] {
      expect define(0, [os, bad]).status() == 400
    }
  })
}

test "of two maintainers who edit the same matrix, one is refused" with scenarios {
  with_server(() => {
    statuses = simulate(only: [], () => tasks.map_index(2, _ => define(0, [os]).status()))
    expect statuses.sorted() == [200, 409]
  })
}

test "a developer reads the matrix, and the configurations that exist" with scenarios {
  with_server(() => {
    excluded = `[{"os":["mac"],"mode":["debug"]}]`
    body = "\{\"version\":0,\"dimensions\":[{os},{mode}],\"excluded\":{excluded}}"
    expect maintainer().put("/matrix", body).status() == 200

    listed = developer().get("/configurations")
    expect listed.int_at("configurations.size") == 3
    expect listed.json_at("configurations.2") == `{"os":"mac","mode":"release"}`

    // What's read can be edited and sent back.
    shown = developer().get("/matrix")
    expect shown.json_at("excluded") == excluded
    expect maintainer().put("/matrix", shown.body).int_at("version") == 2
    expect maintainer().put("/matrix", body.replace(`["mac"]`, `["win"]`)).text_at("field")
      == "excluded[0].os"
  })
}
