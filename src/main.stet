// Starts the server. NOTES.md lists what must always hold, and README.md the routes and settings.
import cores
import settings
import system
import server/config
import server/http
import server/saved_state
import ./access { Credentials }
import ./corrections
import ./entrants
import ./races
import ./reads
import ./renumbering
import ./results
import ./rulings
import ./state { database }
import ./voids
import ./waves
import ./withdrawals

fn add_routes(edit router: http.Router<Text>) {
  races.add_routes(edit router)
  waves.add_routes(edit router)
  entrants.add_routes(edit router)
  withdrawals.add_routes(edit router)
  renumbering.add_routes(edit router)
  corrections.add_routes(edit router)
  reads.add_routes(edit router)
  results.add_routes(edit router)
  rulings.add_routes(edit router)
  voids.add_routes(edit router)
  router.health("/healthz", () => true)
}

fn main() {
  system.private_file_modes()  // so that this machine's other users can't read what it saves
  host = settings.host("HOST") else "127.0.0.1"
  port = settings.port("PORT") else 8080
  credentials = Credentials.from_settings()
  http_config = http.Config { max_body: 65_536, logged_params: ["race", "bib", "wave", "id"] }

  // Check the settings first, since opening the data may upgrade it, and that can't be undone.
  http_config.validate(host)
  with saved_state.Store = database.open() {
    cores.each(config.core_count(port), _ => {
      http.serve(
        host,
        port,
        http_config,
        request => credentials.sign_in(request),
        http.coded_errors,
        add_routes,
        store: database.upkeep(),
      )
    })
  }
}
