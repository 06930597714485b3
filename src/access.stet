// Who may do what. Handlers reach a team's secrets only through these functions.
import error
import json { Json }
import server/http { SignedIn }
import server/private_rows { Private, Reader }
import server/saved_state { Tx }
import ./attempts { Attempts }
import ./calendar { Day, Today, days_in_hunt }
import ./challenges { challenges_in_hunt }
import ./fragments { Fragment }
import ./puzzle { Puzzle }
import ./readings { Reading, win_for }
import ./state { open_as_owner, Place, State, Team }

// A member, as part of their team in one hunt.
pub check Player { hunt: Text, reader: Reader }

pub fn player_for(state: State, caller: SignedIn<Text>, hunt: Str) -> Player {
  claim if succeeds {
    state.players.row((caller.id, hunt))?.team == result.reader.owner
  }

  Player { hunt, reader: private_rows.read_as(place_of(state, caller.id, hunt).team) }
}

// The same, inside a change.
pub fn player_in(state: State, tx: Tx, hunt: Str) -> Player {
  claim if succeeds {
    state.players.row((tx.user_id, hunt))?.team == result.reader.owner
  }

  Player { hunt, reader: private_rows.read_as(place_of(state, tx.user_id, hunt).team) }
}

fn place_of(state: State, member: Str, hunt: Str) -> Place {
  if not state.hunts.has(hunt) { fail error.not_found() }
  state.players.get((member, hunt)) else fail no_team()
}

fn no_team() -> error.Error {
  error.forbidden("You aren't on a team in this hunt.", code: "no_team")
}

// What someone is told if they have no part in a hunt.
pub spec fn outsider_refusal(state: State, hunt: Str) -> error.Error {
  if state.hunts.row(hunt) is none { error.not_found() } else { no_team() }
}

pub fn Player.team_key(self) -> (Text, Text) { (@hunt, @reader.owner) }

pub fn Player.open<T>(self, stored: Private<T>) -> read T {
  stored.read(@reader) else panic("a row under a team's key belongs to that team")
}

pub fn Player.attempts(self, state: State, challenge: Int) -> Attempts {
  claim identical(result, team_attempts(state, @hunt, @reader.owner, challenge))

  @open(state.attempts.get((@hunt, @reader.owner, challenge)) else return Attempts())
}

pub fn Player.save_attempts(self, edit state: State, challenge: Int, take sent: Attempts) {
  state.attempts.put((@hunt, @reader.owner, challenge), Private(@reader.owner, sent))
}

// What the caller's team has sent for a challenge. The host has no team, and so has sent nothing.
pub fn attempts_for(state: State, caller: SignedIn<Text>, hunt: Str, challenge: Int) -> Attempts {
  claim succeeds == takes_part(state, caller.id, hunt)
  claim if succeeds {
    result == visible_attempts(state, caller.id, hunt, challenge)
  }

  if is_host(state, caller.id, hunt) { return Attempts() }
  player_for(state, caller, hunt).attempts(state, challenge)
}

pub spec fn visible_attempts(state: State, member: Str, hunt: Str, challenge: Int) -> Attempts {
  is_hosting = state.hunts.row(hunt)?.host == member
  if is_hosting { Attempts() } else { own_attempts(state, member, hunt, challenge) }
}

pub spec fn own_attempts(state: State, member: Str, hunt: Str, challenge: Int) -> Attempts {
  place = state.players.row((member, hunt)) else return Attempts()
  team_attempts(state, hunt, place.team, challenge)
}

spec fn team_attempts(state: State, hunt: Str, team: Str, challenge: Int) -> Attempts {
  stored = state.attempts.row((hunt, team, challenge)) else return Attempts()
  stored.read(private_rows.read_as(team)) else Attempts()
}

pub fn Player.reading(self, state: State, fragment: Int) -> Reading? {
  claim result == team_reading(state, @hunt, @reader.owner, fragment)

  @open(try state.readings.get((@hunt, @reader.owner, fragment)))
}

pub fn Player.save_reading(self, edit state: State, fragment: Int, take left: Reading?) {
  key = (copy @hunt, copy @reader.owner, fragment)
  match take left {
    some(reading) => state.readings.put(key, Private(@reader.owner, reading))
    none => state.readings.remove(key)
  }
}

// The reading that the caller's team has left for a fragment. The host has none.
pub fn reading_for(state: State, caller: SignedIn<Text>, hunt: Str, fragment: Int) -> Reading? {
  claim succeeds == takes_part(state, caller.id, hunt)
  claim if succeeds { result == visible_reading(state, caller.id, hunt, fragment) }

  if is_host(state, caller.id, hunt) { return none }
  player_for(state, caller, hunt).reading(state, fragment)
}

pub spec fn visible_reading(state: State, member: Str, hunt: Str, fragment: Int) -> Reading? {
  is_hosting = state.hunts.row(hunt)?.host == member
  if is_hosting { none } else { own_reading(state, member, hunt, fragment) }
}

pub spec fn own_reading(state: State, member: Str, hunt: Str, fragment: Int) -> Reading? {
  place = try state.players.row((member, hunt))
  team_reading(state, hunt, place.team, fragment)
}

spec fn team_reading(state: State, hunt: Str, team: Str, fragment: Int) -> Reading? {
  stored = try state.readings.row((hunt, team, fragment))
  stored.read(private_rows.read_as(team))
}

// Fails unless the change's member may found or join a team in this hunt.
pub fn check_may_enter(state: State, tx: Tx, hunt: Str) {
  if is_host(state, tx.user_id, hunt) {
    fail error.forbidden("The host knows the seed, and so can't play.", code: "host_cannot_play")
  }

  if state.players.has((tx.user_id, hunt)) {
    fail error.conflict("You're already on a team in this hunt.", code: "already_playing")
  }
}

// Fails if the change's member was removed from any team in this hunt but this one.
pub fn check_not_switching(state: State, tx: Tx, hunt: Str, team: Str) {
  if state.removals.get((tx.user_id, hunt)) is some(former) and former != team {
    fail error.conflict("You've been on another team in this hunt.", code: "already_playing")
  }
}

// Returns the id of the teammate with this name. Fails unless they joined after the change's
// member.
pub fn junior_named(state: State, tx: Tx, hunt: Str, name: Str) -> Text {
  own = place_of(state, tx.user_id, hunt)
  (member, place) = member_named(state, tx, hunt, own.team, name)
  if place.arrival <= own.arrival {
    fail error.forbidden("You can only remove someone who joined after you.", code: "not_senior")
  }

  member
}

// Returns the ids of the teammates who joined after the change's member, but for the named ones.
// Fails unless those are all on the team.
pub fn juniors_except(state: State, tx: Tx, hunt: Str, names: [Text]) -> List<Text> {
  claim if succeeds and state.players.row((tx.user_id, hunt)) is some(senior) {
    every member: Text {
      result.has(member)
        == (is_junior(state.players.row((member, hunt)), senior)
          and every name in names { tx.members.any_by_name(name)?.id != member })
    }
  }

  own = place_of(state, tx.user_id, hunt)
  var kept = List<Text>()
  for at, name in names {
    invariant kept.size == at
      and every i in 0..at { tx.members.any_by_name(names[i])?.id == kept[i] }

    kept.push(member_named(state, tx, hunt, own.team, name).0)
  }

  juniors_of(state, hunt, own).filter(member => not kept.has(member))
}

fn juniors_of(state: State, hunt: Str, senior: Place) -> List<Text> {
  claim every member: Text {
    result.has(member) == is_junior(state.players.row((member, hunt)), senior)
  }

  var juniors = List<Text>()
  for row in state.players.all_with_key(it => it.team, (hunt, senior.team)) {
    invariant every member: Text {
      key = (member, hunt)
      juniors.has(member)
        == (not _rest.rows_left().has(key) and is_junior(state.players.row(key), senior))
    }

    if row.value().arrival > senior.arrival { juniors.push(row.key().0) }
  }

  juniors
}

spec fn is_junior(row: Place?, senior: Place) -> Bool {
  row is some(place) and place.team == senior.team and place.arrival > senior.arrival
}

fn member_named(state: State, tx: Tx, hunt: Str, team: Str, name: Str) -> (Text, Place) {
  // `by_name` would miss a member whose name looks like an email address.
  member = error.found(tx.members.any_by_name(name)).id
  place = error.found(state.players.get((member, hunt)))
  if place.team != team { fail error.not_found() }
  (member, place)
}

pub fn puzzle_for(state: State, caller: SignedIn<Text>, hunt: Str) -> Puzzle {
  claim if fails error.Error(refusal) { identical(refusal, outsider_refusal(state, hunt)) }
  claim succeeds == takes_part(state, caller.id, hunt)
  claim if succeeds {
    state.puzzles.row(hunt) is some(puzzle) and identical(result, puzzle)
  }

  check_takes_part(state, caller, hunt)
  state.puzzles.get(hunt) else panic("every hunt has a puzzle")
}

pub fn today_for(state: State, caller: SignedIn<Text>, hunt: Str) -> Today {
  claim if fails error.Error(refusal) { identical(refusal, outsider_refusal(state, hunt)) }
  claim succeeds == takes_part(state, caller.id, hunt)
  claim if succeeds { result == state.day_of(hunt) }

  check_takes_part(state, caller, hunt)
  state.today_in(hunt)
}

pub data Score { team: Text, points: Int = 0, solved: Int = 0, read: Int = 0 }

pub data Totals is Json { points: Int, solved: Int, read: Int }

// Some teams' totals, by their ids.
pub type Tally = Map<Text, Totals>

// Whether each team in the tally has the totals that it had this morning.
pub spec fn is_true_tally(tally: Tally, state: State, hunt: Str) -> Bool {
  every team: Text {
    if tally.get(team) is some(totals) {
      totals.are_those_of(state, hunt, team, state.day_of(hunt))
    }
  }
}

// This reads every request and reading in the hunt, which can take a second.
pub fn tally_for(state: State, caller: SignedIn<Text>, hunt: Str) -> Tally {
  claim if fails error.Error(refusal) { identical(refusal, outsider_refusal(state, hunt)) }
  claim succeeds == takes_part(state, caller.id, hunt)
  claim if succeeds { is_true_tally(result, state, hunt) }
  claim if succeeds {
    every id: Text {
      result.has(id) == any (key, _) in teams_in(state, hunt) { key.1 == id }
    }
  }

  (puzzle, today) = (puzzle_for(state, caller, hunt), state.today_in(hunt))
  found = puzzle.fragments_by_day(today)
  var tally = Map<Text, Totals>()
  teams = teams_in(state, hunt)
  for at, (key, _) in teams {
    invariant every id: Text {
      tally.has(id) == any i in 0..at { teams[i].0.1 == id }
    }

    tally[key.1] = totals_of(state, hunt, key.1, found, today)
  }

  tally
}

// Lists every team, and works out the totals of any that the tally lacks.
pub fn scores_for(state: State, caller: SignedIn<Text>, hunt: Str, tally: Tally) -> List<Score> {
  claim if fails error.Error(refusal) { identical(refusal, outsider_refusal(state, hunt)) }
  claim succeeds == takes_part(state, caller.id, hunt)
  claim if succeeds and is_true_tally(tally, state, hunt) {
    are_totals(result, state, hunt, state.day_of(hunt))
  }

  (puzzle, today) = (puzzle_for(state, caller, hunt), state.today_in(hunt))
  found = puzzle.fragments_by_day(today)
  teams = teams_in(state, hunt)
  var scores = List<Score>()
  for at, (key, team) in teams {
    invariant scores.size == at
    invariant if is_true_tally(tally, state, hunt) {
      every i in 0..at {
        scores[i].is_that_of(state, hunt, teams[i].0.1, teams[i].1, today)
      }
    }

    totals = tally.get(key.1) else totals_of(state, hunt, key.1, found, today)
    scores.push(Score {
      team: team.name,
      points: totals.points,
      solved: totals.solved,
      read: totals.read,
    })
  }

  scores
}

// This opens any team's attempts and readings, and lets out only its totals as of this morning.
fn totals_of(
  state: State,
  hunt: Str,
  team: Str,
  found: Map<Int, Fragment>,
  today: Today,
) -> Totals {
  proved require today == state.day_of(hunt)
  proved require every day: Int { found.get(day) == fragment_in(state, hunt, day) }
  claim result.are_those_of(state, hunt, team, today)

  player = Player { hunt, reader: private_rows.read_as(team) }
  (wins, fragment_wins) = (player.wins(state, today), player.fragment_wins(state, found, today))
  Totals {
    points: wins.sum(won => won else 0) + fragment_wins.sum(won => won else 0),
    solved: wins.count(won => won is not none),
    read: fragment_wins.count(won => won is not none),
  }
}

// Whether there's a score for each team in order, which adds up its wins as of this morning.
pub spec fn are_totals(scores: [Score], state: State, hunt: Str, today: Today) -> Bool {
  teams = teams_in(state, hunt)
  scores.size == teams.size
    and every at, (key, team) in teams { scores[at].is_that_of(state, hunt, key.1, team, today) }
}

spec fn Score.is_that_of(self, state: State, hunt: Str, id: Str, team: Team, today: Today) -> Bool {
  totals = Totals { points: @points, solved: @solved, read: @read }
  @team == team.name and totals.are_those_of(state, hunt, id, today)
}

spec fn Totals.are_those_of(self, state: State, hunt: Str, team: Str, today: Today) -> Bool {
  (wins, fragment_wins) = (wins_of(state, hunt, team, today), fragment_wins_of(state, hunt, team))
  @points == wins.sum(won => won else 0) + fragment_wins.sum(won => won else 0)
    and @solved == wins.count(won => won is not none)
    and @read == fragment_wins.count(won => won is not none)
}

// Whether all that has been judged is the same, in each hunt whose day hasn't turned.
pub spec fn keeps_wins(before: State, after: State) -> Bool {
  every hunt: Text {
    if before.hunts.row(hunt)?.calendar.today is some(today)
        and after.hunts.row(hunt)?.calendar.today == today {
      identical(before.puzzles.row(hunt), after.puzzles.row(hunt)) and every team: Text {
        every number: Int {
          key = (hunt, team, number)
          win_in(before.attempts.row(key), today) == win_in(after.attempts.row(key), today)
            and identical(
              judged_in(before.readings.row(key), today),
              judged_in(after.readings.row(key), today),
            )
        }
      }
    }
  }
}

spec fn judged_in(row: Private<Reading>?, today: Today) -> Private<Reading>? {
  stored = try row
  if open_as_owner(stored).day < today { stored } else { none }
}

// `State.rules` proves `keeps_wins` of every change.
pub proof fn a_tally_is_true_all_day(tally: Tally, before: State, after: State, hunt: Str) {
  require keeps_wins(before, after)
  require before.hunts.row(hunt) is not none, after.day_of(hunt) == before.day_of(hunt)
  claim is_true_tally(tally, after, hunt) == is_true_tally(tally, before, hunt)

  spec today = before.day_of(hunt)
  prove every team: Text {
    wins_of(before, hunt, team, today) == wins_of(after, hunt, team, today)
  }

  prove every team: Text {
    fragment_wins_of(before, hunt, team) == fragment_wins_of(after, hunt, team)
  }
}

fn teams_in(state: State, hunt: Str) -> List<((Text, Text), Team)> {
  state.teams.all().under(hunt).to_list()
}

// The points that a team has won for each challenge in order, or none for one that isn't solved.
pub spec fn wins_of(state: State, hunt: Str, team: Str, today: Today) -> [Int?] {
  range_list(0, challenges_in_hunt)
    .map(at => win_in(state.attempts.row((hunt, team, at + 1)), today))
}

pub spec fn win_in(row: Private<Attempts>?, today: Today) -> Int? {
  open_as_owner(try row).winner(today)?.worth
}

fn Player.wins(self, state: State, today: Today) -> List<Int?> {
  claim result == wins_of(state, @hunt, @reader.owner, today)

  var wins = List<Int?>.filled(challenges_in_hunt, none)
  for row in state.attempts.all().under(@team_key()) {
    invariant wins.size == challenges_in_hunt
    invariant every at in 0..challenges_in_hunt {
      key = (@hunt, @reader.owner, at + 1)
      wins[at]
        == if _rest.rows_left().has(key) { none } else { win_in(state.attempts.row(key), today) }
    }

    wins[row.key().2 - 1] = row.read(stored => @open(stored).winner(today)?.worth)
  }

  wins
}

// The points that a team has won for each day's fragment, or none where it hasn't read one.
pub spec fn fragment_wins_of(state: State, hunt: Str, team: Str) -> [Int?] {
  range_list(0, days_in_hunt).map(at => fragment_win(state, hunt, team, at + 1))
}

spec fn fragment_win(state: State, hunt: Str, team: Str, day: Int) -> Int? {
  fragment = try fragment_in(state, hunt, day)
  win_for(fragment, team_reading(state, hunt, team, day), state.day_of(hunt))
}

// The hunt's fragment of that day, if it has been found.
pub spec fn fragment_in(state: State, hunt: Str, day: Int) -> Fragment? {
  puzzle = try state.puzzles.row(hunt)
  puzzle.fragments_by_day(state.day_of(hunt)).get(day)
}

fn Player.fragment_wins(self, state: State, found: Map<Int, Fragment>, today: Today) -> List<Int?> {
  proved require today == state.day_of(@hunt)
  proved require every day: Int { found.get(day) == fragment_in(state, @hunt, day) }
  claim result == fragment_wins_of(state, @hunt, @reader.owner)

  List.filled_by(days_in_hunt, at => win_for(try found.get(at + 1), @reading(state, at + 1), today))
}

pub spec fn takes_part(state: State, member: Str, hunt: Str) -> Bool {
  state.hunts.row(hunt) is some(found)
    and (found.host == member or state.players.row((member, hunt)) is not none)
}

// A hunt's tablets, challenges and results are for its teams and its host.
fn check_takes_part(state: State, caller: SignedIn<Text>, hunt: Str) {
  if not is_host(state, caller.id, hunt) { _ = place_of(state, caller.id, hunt) }
}

fn is_host(state: State, member: Str, hunt: Str) -> Bool {
  error.found(state.hunts.get(hunt)).host == member
}
