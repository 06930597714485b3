// Who may do what. Handlers reach a team's secrets only through these functions.
import error
import server/http { SignedIn }
import server/private_rows { Private, Reader }
import server/saved_state { Tx }
import ./attempts { Attempts }
import ./calendar { Today }
import ./puzzle { Puzzle }
import ./readings { Reading }
import ./state { Place, State }

// A member, as part of their team in one hunt.
pub check Player { hunt: Text, reader: Reader }

pub fn player_for(state: State, caller: SignedIn<Text>, hunt: Str) -> Player {
  claim if succeeds {
    state.players.row((caller.id, hunt))?.team == result.reader.owner
  }

  Player { hunt, reader: private_rows.read_as(place_of(state, caller.id, hunt).team) }
}

// The same, inside a change.
pub fn player_in(state: State, tx: Tx, hunt: Str) -> Player {
  claim if succeeds {
    state.players.row((tx.user_id, hunt))?.team == result.reader.owner
  }

  Player { hunt, reader: private_rows.read_as(place_of(state, tx.user_id, hunt).team) }
}

// Acts for any team, with no test of the caller. A claim in main.stet keeps this for adding up
// points.
pub fn any_player(hunt: Str, team: Str) -> Player {
  Player { hunt, reader: private_rows.read_as(team) }
}

fn place_of(state: State, member: Str, hunt: Str) -> Place {
  if not state.hunts.has(hunt) { fail error.not_found() }
  state.players.get((member, hunt)) else fail no_team()
}

fn no_team() -> error.Error {
  error.forbidden("You aren't on a team in this hunt.", code: "no_team")
}

// What someone is told if they have no part in a hunt.
pub spec fn outsider_refusal(state: State, hunt: Str) -> error.Error {
  if state.hunts.row(hunt) is none { error.not_found() } else { no_team() }
}

pub fn Player.team_key(self) -> (Text, Text) { (@hunt, @reader.owner) }

pub fn Player.open<T>(self, stored: Private<T>) -> read T {
  stored.read(@reader) else panic("a row under a team's key belongs to that team")
}

pub fn Player.attempts(self, state: State, challenge: Int) -> Attempts {
  claim identical(result, team_attempts(state, @hunt, @reader.owner, challenge))

  @open(state.attempts.get((@hunt, @reader.owner, challenge)) else return Attempts())
}

pub fn Player.save_attempts(self, edit state: State, challenge: Int, take sent: Attempts) {
  state.attempts.put((@hunt, @reader.owner, challenge), Private(@reader.owner, sent))
}

// What the caller's team has sent for a challenge. The host has no team, and so has sent nothing.
pub fn attempts_for(state: State, caller: SignedIn<Text>, hunt: Str, challenge: Int) -> Attempts {
  claim succeeds == takes_part(state, caller.id, hunt)
  claim if succeeds {
    result == visible_attempts(state, caller.id, hunt, challenge)
  }

  if is_host(state, caller.id, hunt) { return Attempts() }
  player_for(state, caller, hunt).attempts(state, challenge)
}

pub spec fn visible_attempts(state: State, member: Str, hunt: Str, challenge: Int) -> Attempts {
  is_hosting = state.hunts.row(hunt)?.host == member
  if is_hosting { Attempts() } else { own_attempts(state, member, hunt, challenge) }
}

pub spec fn own_attempts(state: State, member: Str, hunt: Str, challenge: Int) -> Attempts {
  place = state.players.row((member, hunt)) else return Attempts()
  team_attempts(state, hunt, place.team, challenge)
}

spec fn team_attempts(state: State, hunt: Str, team: Str, challenge: Int) -> Attempts {
  stored = state.attempts.row((hunt, team, challenge)) else return Attempts()
  stored.read(private_rows.read_as(team)) else Attempts()
}

pub fn Player.reading(self, state: State, fragment: Int) -> Reading? {
  claim result == team_reading(state, @hunt, @reader.owner, fragment)

  @open(try state.readings.get((@hunt, @reader.owner, fragment)))
}

pub fn Player.save_reading(self, edit state: State, fragment: Int, take left: Reading?) {
  key = (copy @hunt, copy @reader.owner, fragment)
  match take left {
    some(reading) => state.readings.put(key, Private(@reader.owner, reading))
    none => state.readings.remove(key)
  }
}

// The reading that the caller's team has left for a fragment. The host has none.
pub fn reading_for(state: State, caller: SignedIn<Text>, hunt: Str, fragment: Int) -> Reading? {
  claim succeeds == takes_part(state, caller.id, hunt)
  claim if succeeds { result == visible_reading(state, caller.id, hunt, fragment) }

  if is_host(state, caller.id, hunt) { return none }
  player_for(state, caller, hunt).reading(state, fragment)
}

pub spec fn visible_reading(state: State, member: Str, hunt: Str, fragment: Int) -> Reading? {
  is_hosting = state.hunts.row(hunt)?.host == member
  if is_hosting { none } else { own_reading(state, member, hunt, fragment) }
}

pub spec fn own_reading(state: State, member: Str, hunt: Str, fragment: Int) -> Reading? {
  place = try state.players.row((member, hunt))
  team_reading(state, hunt, place.team, fragment)
}

pub spec fn team_reading(state: State, hunt: Str, team: Str, fragment: Int) -> Reading? {
  stored = try state.readings.row((hunt, team, fragment))
  stored.read(private_rows.read_as(team))
}

// Fails unless the change's member may found or join a team in this hunt.
pub fn check_may_enter(state: State, tx: Tx, hunt: Str) {
  if is_host(state, tx.user_id, hunt) {
    fail error.forbidden("The host knows the seed, and so can't play.", code: "host_cannot_play")
  }

  if state.players.has((tx.user_id, hunt)) {
    fail error.conflict("You're already on a team in this hunt.", code: "already_playing")
  }
}

// Fails if the change's member was removed from any team in this hunt but this one.
pub fn check_not_switching(state: State, tx: Tx, hunt: Str, team: Str) {
  if state.removals.get((tx.user_id, hunt)) is some(former) and former != team {
    fail error.conflict("You've been on another team in this hunt.", code: "already_playing")
  }
}

// Returns the id of the teammate with this name. Fails unless they joined after the change's
// member.
pub fn junior_named(state: State, tx: Tx, hunt: Str, name: Str) -> Text {
  own = place_of(state, tx.user_id, hunt)
  (member, place) = member_named(state, tx, hunt, own.team, name)
  if place.arrival <= own.arrival {
    fail error.forbidden("You can only remove someone who joined after you.", code: "not_senior")
  }

  member
}

// Returns the ids of the teammates who joined after the change's member, but for the named ones.
// Fails unless those are all on the team.
pub fn juniors_except(state: State, tx: Tx, hunt: Str, names: [Text]) -> List<Text> {
  claim if succeeds and state.players.row((tx.user_id, hunt)) is some(senior) {
    every member: Text {
      result.has(member)
        == (is_junior(state.players.row((member, hunt)), senior)
          and every name in names { tx.members.any_by_name(name)?.id != member })
    }
  }

  own = place_of(state, tx.user_id, hunt)
  var kept = List<Text>()
  for at, name in names {
    invariant kept.size == at
      and every i in 0..at { tx.members.any_by_name(names[i])?.id == kept[i] }

    kept.push(member_named(state, tx, hunt, own.team, name).0)
  }

  juniors_of(state, hunt, own).filter(member => not kept.has(member))
}

fn juniors_of(state: State, hunt: Str, senior: Place) -> List<Text> {
  claim every member: Text {
    result.has(member) == is_junior(state.players.row((member, hunt)), senior)
  }

  var juniors = List<Text>()
  for row in state.players.all_with_key(it => it.team, (hunt, senior.team)) {
    invariant every member: Text {
      key = (member, hunt)
      juniors.has(member)
        == (not _rest.rows_left().has(key) and is_junior(state.players.row(key), senior))
    }

    if row.value().arrival > senior.arrival { juniors.push(row.key().0) }
  }

  juniors
}

spec fn is_junior(row: Place?, senior: Place) -> Bool {
  row is some(place) and place.team == senior.team and place.arrival > senior.arrival
}

fn member_named(state: State, tx: Tx, hunt: Str, team: Str, name: Str) -> (Text, Place) {
  // `by_name` would miss a member whose name looks like an email address.
  member = error.found(tx.members.any_by_name(name)).id
  place = error.found(state.players.get((member, hunt)))
  if place.team != team { fail error.not_found() }
  (member, place)
}

pub fn puzzle_for(state: State, caller: SignedIn<Text>, hunt: Str) -> Puzzle {
  claim if fails error.Error(refusal) { identical(refusal, outsider_refusal(state, hunt)) }
  claim succeeds == takes_part(state, caller.id, hunt)
  claim if succeeds {
    state.puzzles.row(hunt) is some(puzzle) and identical(result, puzzle)
  }

  check_takes_part(state, caller, hunt)
  state.puzzles.get(hunt) else panic("every hunt has a puzzle")
}

pub fn today_for(state: State, caller: SignedIn<Text>, hunt: Str) -> Today {
  claim if fails error.Error(refusal) { identical(refusal, outsider_refusal(state, hunt)) }
  claim succeeds == takes_part(state, caller.id, hunt)
  claim if succeeds { result == state.day_of(hunt) }

  check_takes_part(state, caller, hunt)
  state.today_in(hunt)
}

pub spec fn takes_part(state: State, member: Str, hunt: Str) -> Bool {
  state.hunts.row(hunt) is some(found)
    and (found.host == member or state.players.row((member, hunt)) is not none)
}

// A hunt's tablets, challenges and results are for its teams and its host.
fn check_takes_part(state: State, caller: SignedIn<Text>, hunt: Str) {
  if not is_host(state, caller.id, hunt) { _ = place_of(state, caller.id, hunt) }
}

fn is_host(state: State, member: Str, hunt: Str) -> Bool {
  error.found(state.hunts.get(hunt)).host == member
}
