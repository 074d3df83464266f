// A service that condenses test results into short rules about where each test fails. NOTES.md
// lists what must always hold, and README.md says how each of those is checked.

import cores
import settings
import system
import server/config
import server/http
import server/saved_state
import server/slots
import ./access
import ./check_routes
import ./expectation_routes
import ./list_routes
import ./matrix_routes
import ./rename_routes
import ./result_routes
import ./retraction_routes { Batching }
import ./state { database }
import ./test_routes

fn add_routes(edit router: http.Router<Text>) {
  matrix_routes.add_routes(edit router)
  result_routes.add_routes(edit router)
  retraction_routes.add_routes(edit router)
  check_routes.add_routes(edit router)
  expectation_routes.add_routes(edit router)
  test_routes.add_routes(edit router)
  rename_routes.add_routes(edit router)
  list_routes.add_routes(edit router)
  router.health("/healthz", () => true)
}

fn main() { serve(Batching {}) }

fn serve(batching: Batching) {
  system.private_file_modes()  // so that this machine's other users can't read what it saves
  host = settings.host("HOST") else "127.0.0.1"
  port = settings.port("PORT") else 8080
  team = access.Team.from_settings()
  http_config = http.Config { max_body: 8_000_000, cpu: 1s, staff_role: access.maintainer }

  // Check the settings first, since opening the data may upgrade it, and that can't be undone.
  http_config.validate(host)

  // The cores share their slots, since a request's repeat may come to another core.
  with saved_state.Store = database.open(),
      settings.Given = settings.give(batching),
      slots.Slots = slots.SlotTable.new() {
    cores.each(config.core_count(port), _ => {
      http.serve(
        host,
        port,
        http_config,
        request => team.sign_in(request),
        http.coded_errors,
        add_routes,
        store: database.upkeep(),
      )
    })
  }
}
