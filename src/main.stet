// Tablets from Nowhere: a server for decipherment hunts. NOTES.md has the rules that must always
// hold, and README.md says what is proved of them and what is only tested.

import cores
import settings
import system
import server/auth
import server/config
import server/http
import server/members
import server/private_rows
import server/saved_state
import server/saved_state_disk
import ./access
import ./accounts
import ./attempts { Attempts }
import ./hunts
import ./privacy
import ./puzzle { Puzzle }
import ./requests
import ./restoration
import ./search
import ./sends
import ./solution
import ./standings
import ./state { database }
import ./tablets
import ./teams

// With the claims of the first two functions, a team's `Private` rows open only for its members.
// The other two let out nothing but scores, and whether a change is allowed.
claim never uses private_rows.read_as except [
  access.player_for,
  access.player_in,
  standings.totals_of,
  state.State.rules,
]

// Only the functions that privacy.stet covers, and the store's rules, look into a puzzle or a
// team's requests or readings. Give a function a proof there before you list it here.
claim never uses Puzzle.inscriptions except [tablets.all_days, tablets.one_day]
claim never uses Puzzle.revealed_language except [solution.solution_of]
claim never uses Puzzle.carry_out except [requests.save_request, state.State.rules]

claim never uses Puzzle.challenges_by_number except [
  requests.all_challenges,
  requests.one_challenge,
  requests.save_request,
  solution.solution_of,
  state.State.rules,
]

claim never uses Attempts.reports except [
  requests.all_challenges,
  requests.one_challenge,
  requests.save_request,
  state.State.rules,
]

claim never uses Attempts.waiting except [
  requests.all_challenges,
  requests.one_challenge,
  requests.save_request,
]

claim never uses Attempts.winner except [
  requests.all_challenges,
  requests.one_challenge,
  requests.save_request,
  standings.standings_of,
  standings.tally_for,
]

claim never uses Puzzle.restore except [
  restoration.all_fragments,
  restoration.one_fragment,
  restoration.save_reading,
]

claim never uses Puzzle.fragments_by_day except [
  restoration.all_fragments,
  restoration.one_fragment,
  restoration.save_reading,
  standings.standings_of,
  standings.tally_for,
  state.State.rules,
]

claim never uses access.Player.reading except [
  restoration.all_fragments,
  restoration.one_fragment,
  restoration.save_reading,
  standings.standings_of,
  standings.tally_for,
]

fn add_routes(edit router: http.Router<Text>) {
  accounts.add_routes(edit router)
  hunts.add_routes(edit router)
  teams.add_routes(edit router)
  tablets.add_routes(edit router)
  requests.add_routes(edit router)
  restoration.add_routes(edit router)
  search.add_routes(edit router)
  standings.add_routes(edit router)
  solution.add_routes(edit router)
  router.health("/healthz", () => true)
}

fn sign_in(request: http.SignInRequest) -> auth.SignIn<Text> {
  members.identify_caller(request, database.members())
}

// The library's 30 days would log players out just as their hunt was ending.
const sessions = members.Options { lifetime: 24h * 90, idle_timeout: 24h * 90 }

// HOSTS lists the names that the server answers to, and DATA is the folder for its data.
pub fn main() {
  system.private_file_modes()  // so that this machine's other users can't read what it saves
  host = settings.host("HOST") else "127.0.0.1"
  port = settings.port("PORT") else 8080
  send_limit = sends.Limit { burst: settings.int("SEND_BURST", 1, 1_000_000) else 1_000 }

  http_config = http.Config { max_body: 65_536 }

  // Check the settings first, since opening the data may upgrade it, and that can't be undone.
  http_config.validate(host)
  with saved_state.Store =
        saved_state_disk.open(database, saved_state.Options { members: sessions }),
      settings.Given = settings.give(send_limit) {
    cores.each(config.core_count(port), _ => {
      http.serve(
        host,
        port,
        http_config,
        sign_in,
        http.coded_errors,
        add_routes,
        store: database.upkeep(),
      )
    })
  }
}
