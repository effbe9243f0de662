// Hives on the Same Meadow, a beekeeping game for a class. NOTES.md lists what must always hold,
// and README.md says what checks each of those rules.

import cores
import settings
import system
import server/auth
import server/config
import server/http
import server/members
import server/saved_state
import server/saved_state_disk
import ./access { instructor_role }
import ./accounts
import ./calendar
import ./hive_routes
import ./journal
import ./meadow_routes
import ./privacy
import ./recovery
import ./state { database }

// Each key's reply is kept for 24 hours, and a full inspection's takes several KB.
const store_options = saved_state.Options { max_idempotency_keys_per_caller: 2_000 }

fn add_routes(edit router: http.Router<Text>) {
  // No route or job has the permission that can reset an instructor's password.
  claim never uses members.allowed_by_app

  accounts.add_routes(edit router)
  meadow_routes.add_routes(edit router)
  hive_routes.add_routes(edit router)
  calendar.add_routes(edit router)
  journal.add_routes(edit router)
  router.health("/healthz", () => true)
}

fn sign_in(request: http.SignInRequest) -> auth.SignIn<Text> {
  members.identify_caller(request, database.members())
}

fn main() {
  system.private_file_modes()  // so that this machine's other users can't read what it saves
  host = settings.host("HOST") else "127.0.0.1"
  port = settings.port("PORT") else 8080
  http_config = http.Config {
    max_body: 65_536,
    staff_role: instructor_role,
    logged_params: ["id", "number"],
  }

  // Check the settings first, since opening the data may upgrade it, and that can't be undone.
  http_config.validate(host)
  reset = recovery.reset_from_env()
  with saved_state.Store = saved_state_disk.open(database, store_options) {
    if reset is some(asked) {
      asked.carry_out()
    } else {
      members.add_admin_from_env(
        "INSTRUCTOR_NAME",
        "INSTRUCTOR_PASSWORD",
        database,
        instructor_role,
      )
    }

    cores.each(config.core_count(port), _ => {
      http.serve(
        host,
        port,
        http_config,
        sign_in,
        http.coded_errors,
        add_routes,
        store: database.upkeep(),
      )
    })
  }
}
