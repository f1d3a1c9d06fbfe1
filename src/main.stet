// A sign shop's service, which gangs waiting pieces onto the roll of vinyl that a cutter has
// loaded.

import cores
import settings
import system
import server/auth
import server/config
import server/http
import server/members
import server/saved_state
import ./access { Role }
import ./api/accounts
import ./api/boards
import ./api/layouts
import ./api/previews
import ./api/rolls
import ./api/signs
import ./managers
import ./state { database }

fn add_routes(edit router: http.Router<Text>) {
  accounts.add_routes(edit router)
  rolls.add_routes(edit router)
  signs.add_routes(edit router)
  layouts.add_routes(edit router)
  previews.add_routes(edit router)
  boards.add_routes(edit router)
  router.health("/healthz", () => true)
}

fn sign_in(request: http.SignInRequest) -> auth.SignIn<Text> {
  members.identify_caller(request, database.members())
}

// HOSTS lists the names that the server answers to, and DATA is the folder for its data.
pub fn main() {
  system.private_file_modes()  // so that this machine's other users can't read what it saves
  host = settings.host("HOST") else "127.0.0.1"
  port = settings.port("PORT") else 8080
  dismissed = settings.text("DISMISS_MANAGER")
  http_config = http.Config {
    max_body: 512 * 1024,
    logged_params: ["id"],
    staff_role: Role.manager.rank,
  }

  // Check the settings first, since opening the data may upgrade it, and that can't be undone.
  http_config.validate(host)
  with saved_state.Store = database.open() {
    members.add_admin_from_env("MANAGER_NAME", "MANAGER_PASSWORD", database, Role.manager.rank)

    // This comes second, so that it holds even if both settings have the same name.
    if dismissed is some(name) { managers.dismiss(name) }
    cores.each(config.core_count(port), _ => {
      http.serve(
        host,
        port,
        http_config,
        sign_in,
        http.coded_errors,
        add_routes,
        store: database.upkeep(),
      )
    })
  }
}
