// A service that tracks corrections to musical scores until they're fit to print. NOTES.md lists
// what must always hold, and `State.rules` in rules.stet holds every change to it.

import cores
import settings
import system
import server/auth
import server/config
import server/http
import server/members
import server/saved_state
import ./accounts
import ./admins
import ./bar_routes
import ./correction_routes
import ./extend_routes
import ./history_routes
import ./raise_routes
import ./score_routes
import ./sign_off_routes
import ./state { database }
import ./step_routes

fn add_routes(edit router: http.Router<Text>) {
  // Either permission would let a request dismiss an admin.
  claim never uses members.allowed_by_app
  claim never uses members.as_self

  accounts.add_routes(edit router)
  score_routes.add_routes(edit router)
  correction_routes.add_routes(edit router)
  raise_routes.add_routes(edit router)
  extend_routes.add_routes(edit router)
  step_routes.add_routes(edit router)
  bar_routes.add_routes(edit router)
  sign_off_routes.add_routes(edit router)
  history_routes.add_routes(edit router)
  router.health("/healthz", () => true)
}

fn sign_in(request: http.SignInRequest) -> auth.SignIn<Text> {
  members.identify_caller(request, database.members())
}

fn main() {
  // A start whose new admin wasn't added would leave the old one in charge.
  claim before http.serve { admins.add_admin returned _ }

  system.private_file_modes()  // so that this machine's other users can't read what it saves
  host = settings.host("HOST") else "127.0.0.1"
  port = settings.port("PORT") else 8080
  http_config = http.Config {
    max_body: 65_536,
    logged_params: ["id"],
    staff_role: admins.admin_rank,
  }

  // Check the settings first, since opening the data may upgrade it, and that can't be undone.
  http_config.validate(host)
  with saved_state.Store = database.open() {
    admins.add_admin()
    cores.each(config.core_count(port), _ => {
      http.serve(
        host,
        port,
        http_config,
        sign_in,
        http.coded_errors,
        add_routes,
        store: database.upkeep(),
      )
    })
  }
}
