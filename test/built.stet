// The built server, as the scripts in this folder start and call it.
import exec
import settings
import web

const token = "a-token-only-for-these-scripts"

pub fn start() -> exec.Child {
  program = settings.program("PROGRAM") else panic("PROGRAM isn't set")
  options = exec.Start {
    output: :pipe,
    env: [exec.Variable { name: "MAINTAINER_TOKENS", value: "mia:{token}" }],
    overrides: exec.any_environment(),
  }

  :started(server) = exec.start(program, options) else panic("the server didn't start")
  if Exec.stream(server, :output)?.next() is none { panic("the server didn't start") }
  server
}

pub fn maintainer() -> web.Client {
  url = settings.url("URL") else panic("URL isn't set")
  web.Client { site: web.site(url), auth: web.bearer_from_secret(token, url), timeout: 60s }
}

pub fn json_request(method: Literal, body: Str) -> web.Request {
  web.Request { method, body: :bytes("application/json", body.bytes) }
}
