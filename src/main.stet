// A service that stages the yearly reassignment of customer accounts. NOTES.md lists the rules
// that must always hold, and README.md says how sure each of them is.

import cores
import settings
import system
import server/auth
import server/config
import server/http
import server/members
import server/saved_state
import ./accounts
import ./handovers
import ./pin_routes
import ./proposals
import ./roster_routes
import ./state { admin_role, database }
import ./users

fn add_routes(edit router: http.Router<Text>) {
  users.add_routes(edit router)
  accounts.add_routes(edit router)
  roster_routes.add_routes(edit router)
  pin_routes.add_routes(edit router)
  proposals.add_routes(edit router)
  handovers.add_routes(edit router)
  router.health("/healthz", () => true)
}

fn sign_in(request: http.SignInRequest) -> auth.SignIn<Text> {
  members.identify_caller(request, database.members())
}

// A revision's moves, report and changes are saved together. test/most_memory.stet has the largest.
const store_options = saved_state.Options { max_change_bytes: 128 << 20 }

fn main() {
  system.private_file_modes()  // so that this machine's other users can't read what it saves
  host = settings.host("HOST") else "127.0.0.1"
  port = settings.port("PORT") else 8080
  http_config = http.Config { max_body: 65_536, staff_role: admin_role, logged_params: ["id"] }

  // Check the settings first, since opening the data may upgrade it, and that can't be undone.
  http_config.validate(host)
  with saved_state.Store = database.open(store_options) {
    members.add_admin_from_env("ADMIN_NAME", "ADMIN_PASSWORD", database, admin_role)
    cores.each(config.core_count(port), _ => {
      http.serve(
        host,
        port,
        http_config,
        sign_in,
        http.coded_errors,
        add_routes,
        store: database.upkeep(),
      )
    })
  }
}
