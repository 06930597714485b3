// The routes for founding a team, joining one, changing its code and removing a member.
import error
import json { Json }
import server/http { Created, Reply, Request, Response, SignedIn }
import server/members { Members }
import server/saved_state { Tx }
import server/verbs { Verbs }
import ./access { Player }
import ./calendar { phase_of }
import ./names
import ./sends
import ./state { code_hash, database, draw_code, NewName, Place, State, Team }

pub fn add_routes(edit router: http.Router<Text>) {
  router.write("POST /hunts/:hunt/teams", found)
  router.write("POST /hunts/:hunt/join", join)
  router.read("GET /hunts/:hunt/team", show)
  router.write("POST /hunts/:hunt/team/code", change_code)
  router.write("POST /hunts/:hunt/team/remove", remove)
}

data TeamView is Json { name: Text, code: Text, members: List<Text> }

fn view(state: State, accounts: Members, player: Player) -> TeamView {
  team = state.teams.get(player.team_key()) else panic("a player's team exists")
  places = state.players.all_with_key(it => it.team, player.team_key()).keys()

  // A deleted account keeps its place for a moment, until `State.forget_account` has run.
  listed = places.filter_map(((member, _)) => accounts.get(member)?.name)
  TeamView { name: team.name, code: player.open(team.code), members: listed.sorted() }
}

fn show(caller: SignedIn<Text>, request: Request, hunt: Str) -> TeamView {
  accounts = database.members()
  database.read(request, state => view(state, accounts, access.player_for(state, caller, hunt)))
}

data NewTeam is Json { name: NewName }

fn found(caller: SignedIn<Text>, request: Request, hunt: Str, new: NewTeam) -> Response {
  database.write(request, caller, (state, tx) => {
    check_can_enter(edit state, edit tx, hunt)
    id = tx.new_id()
    access.check_not_switching(state, tx, hunt, id)
    if state.teams.count_by(it => it.name_key, (hunt, names.key(new.name))) > 0 {
      fail error.conflict("Another team has that name.", code: "name_taken")
    }

    state.teams.insert((hunt, id), Team { name: new.name, code: draw_code(id) })
    Created(enter(edit state, edit tx, hunt, id)).respond()
  })
}

data Invitation is Json { code: Text }

fn join(caller: SignedIn<Text>, request: Request, hunt: Str, invitation: Invitation) -> Response {
  sends.spend(caller)
  database.write(request, caller, (state, tx) => {
    http.json_of(200, join_by_code(edit state, edit tx, hunt, invitation.code))
  })
}

fn join_by_code(edit state: State, edit tx: Tx, hunt: Str, code: Str) -> TeamView {
  // The team that they're on afterward is one that has this code now.
  claim if succeeds {
    state.players.row((tx.user_id, hunt)) is some(place)
      and (old state.teams)
        .rows_with(it => it.code, (hunt, code_hash(code)))
        .has((hunt, place.team))
  }

  // Everyone who could have read the code is still on that team's list.
  claim if succeeds and state.players.row((tx.user_id, hunt)) is some(place) {
    every member: Text {
      if (old state.players).row((member, hunt))?.team == place.team {
        (old tx.members).get(member) is not none
      }
    }
  }

  check_can_enter(edit state, edit tx, hunt)
  ((_, id), _) = error.found(state.teams.find(it => it.code, (hunt, code_hash(code))))

  // A deleted account's code stops working at once, before `State.forget_account` has replaced it.
  for (member, _) in state.players.all_with_key(it => it.team, (hunt, id)).keys() {
    if tx.members.get(member) is none { fail error.not_found() }
  }

  access.check_not_switching(state, tx, hunt, id)
  enter(edit state, edit tx, hunt, id)
}

fn check_can_enter(edit state: State, edit tx: Tx, hunt: Str) {
  state.pass_nights(edit tx, hunt)  // The job that does this may be running late.
  access.check_may_enter(state, tx, hunt)
  if phase_of(state.today_in(hunt)) is :over {
    fail error.conflict("The hunt is over.", code: "hunt_over")
  }
}

fn enter(edit state: State, edit tx: Tx, hunt: Str, team: Str) -> TeamView {
  latest = state.places_on(hunt, team).map(place => place.arrival).max() else 0
  state.players.insert((tx.user_id, hunt), Place { team, arrival: latest + 1 })
  view_after_change(state, edit tx, hunt)
}

fn change_code(caller: SignedIn<Text>, request: Request, hunt: Str) -> Response {
  sends.spend(caller)
  database.write(request, caller, (state, tx) => {
    state.replace_code(access.player_in(state, tx, hunt).team_key())
    http.json_of(200, view_after_change(state, edit tx, hunt))
  })
}

type KeptNames = List<Text> where it.size <= 50

data Removal { name: Text?, all_but: KeptNames? }
  where (name is none) != (all_but is none), "must have either name or all_but, and not both"

Removal is Json { null_is_none = false }

fn Removal.members(self, state: State, tx: Tx, hunt: Str) -> List<Text> {
  if @name is some(name) { return [access.junior_named(state, tx, hunt, name)] }
  access.juniors_except(state, tx, hunt, @all_but else panic("a removal has one of the two"))
}

// This takes no send, so that a member who has none left can still shut a rival out.
fn remove(caller: SignedIn<Text>, request: Request, hunt: Str, removal: Removal) -> Response {
  database.write(request, caller, (state, tx) => {
    player = access.player_in(state, tx, hunt)
    take_off_team(edit state, hunt, player.team_key().1, removal.members(state, tx, hunt))
    state.replace_code(player.team_key())
    tx.allow_when_full()  // Otherwise they could go on reading until there was room.
    http.json_of(200, view_after_change(state, edit tx, hunt))
  })
}

fn take_off_team(edit state: State, hunt: Str, team: Str, going: [Text]) {
  for done, member in going {
    invariant every key: (Text, Text) {
      if key.1 == hunt and going[..done].has(key.0) {
        state.players.row(key) is none and state.removals.row(key) == team
      } else {
        identical(state.players.row(key), (old state.players).row(key))
      }
    }

    state.players.remove((member, hunt))
    state.removals.put((member, hunt), team)
  }
}

fn view_after_change(state: State, edit tx: Tx, hunt: Str) -> TeamView {
  tx.mark_response_secret()  // It has the team's code.
  view(state, tx.members, access.player_in(state, tx, hunt))
}
