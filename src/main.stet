// Camera Trap Consensus: combines volunteers' identifications of camera pictures. NOTES.md lists
// the rules that must always hold, and README.md says what checks each.

import cores
import settings
import system
import server/auth
import server/config
import server/http
import server/members
import server/rules
import server/saved_state
import ./access { Role }
import ./accounts
import ./experts
import ./labelling
import ./people
import ./pictures
import ./records
import ./reuse
import ./rounds
import ./sightings
import ./state { database }
import ./taxa

// No route or job lowers a role, so whoever may read answers never becomes a volunteer again.
claim never uses members.set_role except [people.raise_role]

fn add_routes(edit router: http.Router<Text>) {
  accounts.add_routes(edit router)
  taxa.add_routes(edit router)
  people.add_routes(edit router)
  pictures.add_routes(edit router)
  rounds.add_routes(edit router)
  labelling.add_routes(edit router)
  records.add_routes(edit router)
  experts.add_routes(edit router)
  sightings.add_routes(edit router)
  router.health("/healthz", () => true)
}

fn sign_in(request: http.SignInRequest) -> auth.SignIn<Text> {
  members.identify_caller(request, database.members())
}

fn main() {
  system.private_file_modes()  // so that this machine's other users can't read what it saves
  host = settings.host("HOST") else "127.0.0.1"
  port = settings.port("PORT") else 8080
  http_config = http.Config {
    max_body: 65_536,
    staff_role: Role.coordinator.rank,
    logged_params: ["id"],
  }

  // Check the settings first, since opening the data may upgrade it, and that can't be undone.
  http_config.validate(host)
  with saved_state.Store = database.open() {
    members.add_admin_from_env("ADMIN_NAME", "ADMIN_PASSWORD", database, Role.admin.rank)
    database.change(rules.no_caller(), (state, tx) => reuse.catch_up(edit state, tx.members))
    cores.each(config.core_count(port), _ => {
      http.serve(
        host,
        port,
        http_config,
        sign_in,
        http.coded_errors,
        add_routes,
        store: database.upkeep(),
      )
    })
  }
}
