// A server for an Antarctic station's stores. NOTES.md lists the rules that must always hold, and
// README.md says what checks each of them.

import cores
import settings
import system
import server/config
import server/http
import server/saved_state
import ./access
import ./books
import ./entries
import ./items
import ./movements
import ./order
import ./report
import ./ship
import ./state { database }

fn add_routes(edit router: http.Router<Text>) {
  items.add_routes(edit router)
  entries.add_routes(edit router)
  movements.add_routes(edit router)
  books.add_routes(edit router)
  ship.add_routes(edit router)
  report.add_routes(edit router)
  order.add_routes(edit router)
  router.health("/healthz", () => true)
}

fn main() {
  system.private_file_modes()  // so that this machine's other users can't read what it saves
  host = settings.host("HOST") else "127.0.0.1"
  port = settings.port("PORT") else 8080
  crew = access.crew_from_env()
  http_config = http.Config { max_body: 65_536, staff_role: access.quartermaster_role }

  // Check the settings first, since opening the data may upgrade it, and that can't be undone.
  http_config.validate(host)
  with saved_state.Store = database.open() {
    cores.each(config.core_count(port), _ => {
      http.serve(
        host,
        port,
        http_config,
        request => crew.sign_in(request),
        http.coded_errors,
        add_routes,
        store: database.upkeep(),
      )
    })
  }
}
