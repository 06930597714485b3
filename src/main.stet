// Tablets from Nowhere: a server for decipherment hunts. NOTES.md has the rules that must always
// hold, and README.md says what checks each of them.

import cores
import settings
import system
import server/auth
import server/config
import server/http
import server/members
import server/private_rows
import server/saved_state
import ./access
import ./accounts
import ./hunts
import ./requests
import ./results
import ./state { database }
import ./tablets
import ./teams

// With the claims of the first two functions, a team's `Private` rows open only for its members.
// The other two let out nothing but scores, and whether a change is allowed.
claim never uses private_rows.read_as except [
  access.player_for,
  access.player_in,
  access.scores_for,
  state.State.rules,
]

fn add_routes(edit router: http.Router<Text>) {
  accounts.add_routes(edit router)
  hunts.add_routes(edit router)
  teams.add_routes(edit router)
  tablets.add_routes(edit router)
  requests.add_routes(edit router)
  results.add_routes(edit router)
  router.health("/healthz", () => true)
}

fn sign_in(request: http.SignInRequest) -> auth.SignIn<Text> {
  members.identify_caller(request, database.members())
}

// The library's 30 days would log players out just as their hunt was ending.
const sessions = members.Options { lifetime: 24h * 90, idle_timeout: 24h * 90 }

// HOSTS lists the names that the server answers to, and DATA is the folder for its data.
pub fn main() {
  system.private_file_modes()  // so that this machine's other users can't read what it saves
  host = settings.host("HOST") else "127.0.0.1"
  port = settings.port("PORT") else 8080

  http_config = http.Config { max_body: 65_536 }

  // Check the settings first, since opening the data may upgrade it, and that can't be undone.
  http_config.validate(host)
  with saved_state.Store = database.open(saved_state.Options { members: sessions }) {
    cores.each(config.core_count(port), _ => {
      http.serve(
        host,
        port,
        http_config,
        sign_in,
        http.coded_errors,
        add_routes,
        store: database.upkeep(),
      )
    })
  }
}
