// Tests of the server as a whole. Each subject has its own in src/scenes/.
import server/access_test { Customer }
import server/request_search
import server/scenarios { anonymous, main_host, run_command, start }
import ./scenes/requests {
  builder, definition, developer, forgetting, maintainer, posting, question, renaming, retraction,
  token,
}
import ./scenes/steps {
  accept_proposal, all_outcomes, asan, linux_debug, mac_debug, mac_release, mode, os, tokens,
  with_server,
}

// A retraction of more than one test takes several changes on this server.
pub fn main_with_small_batches() -> u8 {
  serve(Batching { size: 1 }) catch _ { return 1 }
  0
}

// A scene's disk starts with data/, so the next test names another folder.
fn has_data_folder() -> Bool { main_host().edit_disk(disk => disk.folders.has("new-data")) }

test "the server doesn't start if two roles share a token" with scenarios {
  (setting, owner) =
    each(("BUILDER_TOKENS", "mia"), ("DEVELOPER_TOKENS", "mia"), ("DEVELOPER_TOKENS", "bot"))
  scenarios.run(main, autostart: false, settings: tokens().map(each => each[..]), () => {
    refused = run_command("DATA=new-data {setting}=eve:{token(owner)}")
    expect refused.exit_code == 2 and refused.stderr.contains(setting)
    expect not has_data_folder()

    start(["DATA=new-data"])
    expect has_data_folder() and anonymous().get("/healthz").status() == 200
  })
}

// Gives the next two tests a working request for each route. There's one team, so every name gets
// the same people.
fn set_up_team(name: Str) -> Customer {
  _ = definition(developer().get("/matrix").int_at("version"), [os, mode, asan]).send()
  for outcome in all_outcomes { _ = posting(1, mac_debug, ["{name}.js"], outcome).send() }
  _ = posting(1, linux_debug, ["{name}.js"], "failed").send()
  accept_proposal("{name}.js")
  _ = posting(2, linux_debug, ["{name}.js"], "passed").send()
  _ = question(mac_debug, ["{name}.js"], "failed").send()
  _ = posting(3, mac_release, ["{name}-old.js"], "failed").send()
  _ = retraction(3, mac_release).send()
  _ = forgetting("{name}-old.js", 0).send()
  _ = posting(1, linux_debug, ["{name}-from.js"], "failed").send()
  _ = renaming("{name}-from.js", "{name}-to.js", 0).send()

  Customer {
    people: [maintainer(), builder(), developer()],
    refused: [
      (developer(), "POST PUT DELETE /* except /checks"),
      (builder(), "POST PUT DELETE /* except /checks /results"),
    ],
  }
}

test "each route refuses strangers, and roles that are too low" with scenarios {
  set_time_limit(5m)
  access_test.run(with_server, set_up_team, [:shared("/*")])
}

// This sends thousands of generated requests, and fails on a broken rule, a panic or a 500.
test "no sequence of requests breaks a rule" (seed: request_search.Seed) with scenarios {
  request_search.run(with_server, seed, set_up_team)
}
