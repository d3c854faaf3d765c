// A service that merges, splits and retires a help center's tags. NOTES.md lists the rules that
// must always hold, and README.md says what keeps each of them.

import cores
import settings
import system
import server/auth
import server/config
import server/http
import server/members
import server/saved_state
import ./access
import ./accounts
import ./article_routes
import ./change_routes
import ./notice_routes
import ./placement_routes
import ./refusals
import ./review_routes
import ./search_routes
import ./state { database }
import ./tag_routes

fn add_routes(edit router: http.Router<Text>) {
  accounts.add_routes(edit router)
  tag_routes.add_routes(edit router)
  article_routes.add_routes(edit router)
  search_routes.add_routes(edit router)
  notice_routes.add_routes(edit router)
  change_routes.add_routes(edit router)
  placement_routes.add_routes(edit router)
  review_routes.add_routes(edit router)
  router.health("/healthz", () => true)
}

fn sign_in(request: http.SignInRequest) -> auth.SignIn<Text> {
  members.identify_caller(request, database.members())
}

// A commit's notices repeat queries that it doesn't rewrite, however long splits have made them.
// They take less than its trial does, so this is as much as a trial may use.
const max_change_bytes = review_routes.max_trial_memory

// HOSTS lists the names that the server answers to, and DATA is the folder for its data. OWNER_NAME
// and OWNER_PASSWORD make the first owner's account.
fn main() {
  system.private_file_modes()  // so that this machine's other users can't read what it saves
  host = settings.host("HOST") else "127.0.0.1"
  port = settings.port("PORT") else 8080

  http_config = http.Config {
    max_body: 65_536,
    staff_role: access.librarian_rank,
    logged_params: ["id"],  // The log shows each write's :id, so it mustn't be a secret.
  }

  // Check the settings first, since opening the data may upgrade it, and that can't be undone.
  http_config.validate(host)
  with saved_state.Store = database.open(saved_state.Options { max_change_bytes }) {
    members.add_admin_from_env("OWNER_NAME", "OWNER_PASSWORD", database, role: access.owner_rank)
    cores.each(config.core_count(port), _ => {
      http.serve(
        host,
        port,
        http_config,
        sign_in,
        refusals.respond,
        add_routes,
        store: database.upkeep(),
      )
    })
  }
}
