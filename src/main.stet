// A job board for a college's welding workshop. NOTES.md lists the rules that must always hold, and
// `State.rules` in rules.stet holds every change to them.

import cores
import settings
import system
import server/auth
import server/config
import server/http
import server/members
import server/saved_state
import ./access
import ./accounts
import ./board
import ./claims
import ./inspections
import ./jobs
import ./joints
import ./movements
import ./people
import ./privacy
import ./report
import ./standards
import ./students
import ./welds
import ./state { database }

fn add_routes(edit router: http.Router<Text>) {
  accounts.add_routes(edit router)
  people.add_routes(edit router)
  standards.add_routes(edit router)
  students.add_routes(edit router)
  jobs.add_routes(edit router)
  joints.add_routes(edit router)
  movements.add_routes(edit router)
  board.add_routes(edit router)
  claims.add_routes(edit router)
  welds.add_routes(edit router)
  inspections.add_routes(edit router)
  report.add_routes(edit router)
  router.health("/healthz", () => true)
}

fn sign_in(request: http.SignInRequest) -> auth.SignIn<Text> {
  members.identify_caller(request, database.members())
}

// HOSTS lists the names that the server answers to, and DATA is the folder for its data.
fn main() {
  system.private_file_modes()  // so that this machine's other users can't read what it saves
  host = settings.host("HOST") else "127.0.0.1"
  port = settings.port("PORT") else 8080

  http_config = http.Config {
    max_body: 65_536,
    staff_role: access.instructor,
    logged_params: ["id", "student"],  // The log shows these, so they mustn't be secrets.
  }

  // Check the settings first, since opening the data may upgrade it, and that can't be undone.
  http_config.validate(host)
  with saved_state.Store = database.open() {
    role = access.role_for_new_head(database.members())
    members.add_admin_from_env("HEAD_NAME", "HEAD_PASSWORD", database, role)

    // Up to four cores serve requests. They share what's provided above, and each has its own
    // copy of anything that's created inside this call.
    cores.each(config.core_count(port), _ => {
      http.serve(
        host,
        port,
        http_config,
        sign_in,
        http.coded_errors,
        add_routes,
        store: database.upkeep(),
      )
    })
  }
}
