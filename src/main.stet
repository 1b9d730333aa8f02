// A service that certifies television models for a streaming app. NOTES.md has the rules that must
// always hold, and README.md says what makes sure of each.

import cores
import settings
import system
import server/auth
import server/config
import server/http
import server/members
import server/private_rows
import server/saved_state
import ./access
import ./accounts
import ./catalog
import ./certificates
import ./coverage
import ./makers
import ./models
import ./plans
import ./gaps
import ./results
import ./state { administrator_rank, database, State }
import ./updates
import ./waivers

// A maker's rows can only be read through these two, which each claim whom they let in. The rules
// read them too, but show nothing.
claim never uses private_rows.read_as except [access.viewer_for, access.writer_for, State.rules]

// This permission covers even an administrator's account, so no route gets it.
claim never uses members.allowed_by_app except [accounts.replace_administrator]

fn add_routes(edit router: http.Router<Text>) {
  accounts.add_routes(edit router)
  makers.add_routes(edit router)
  catalog.add_routes(edit router)
  models.add_routes(edit router)
  updates.add_routes(edit router)
  results.add_routes(edit router)
  coverage.add_routes(edit router)
  gaps.add_routes(edit router)
  waivers.add_routes(edit router)
  plans.add_routes(edit router)
  certificates.add_routes(edit router)
  router.health("/healthz", () => true)
}

fn sign_in(request: http.SignInRequest) -> auth.SignIn<Text> {
  members.identify_caller(request, database.members())
}

pub fn main() {
  system.private_file_modes()  // so that this machine's other users can't read what it saves
  host = settings.host("HOST") else "127.0.0.1"
  port = settings.port("PORT") else 8080
  http_config = http.Config {
    max_body: 65_536,
    staff_role: administrator_rank,
    logged_params: ["maker_id", "model_id", "id"],
  }

  // Check the settings first, since opening the data may upgrade it, and that can't be undone.
  http_config.validate(host)
  with saved_state.Store = database.open() {
    accounts.replace_administrator()
    cores.each(config.core_count(port), _ => {
      http.serve(
        host,
        port,
        http_config,
        sign_in,
        http.coded_errors,
        add_routes,
        store: database.upkeep(),
      )
    })
  }
}
