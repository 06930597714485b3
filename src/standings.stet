// The route for the standings. Each team's wins are added up once a day, and then ranked.
import error
import format { Flat }
import json { Json }
import server/cached
import server/http { Request, SignedIn }
import server/private_rows { Private }
import server/verbs { Verbs }
import ./access
import ./attempts { Attempts }
import ./calendar { Today, days_in_hunt }
import ./challenges { challenges_in_hunt }
import ./fragments { Fragment }
import ./readings { Reading, win_for }
import ./restoration { fragment_in }
import ./state { database, open_as_owner, State, Team }

pub fn add_routes(edit router: http.Router<Text>) {
  router.read("GET /hunts/:hunt/standings", show_standings)
}

// A team's points, the challenges that it has solved, and the fragments that it has read.
pub data Totals is Json { points: Int, solved: Int, read: Int }

// `team` is its name. A `Standing` is a score that has been ranked, as players get it.
pub data Score { team: Text, totals: Totals }
pub data Standing { rank: Int, team: Text, totals: Flat<Totals> }
pub data Standings is Json { standings: List<Standing> }

// Some teams' totals, by their ids.
pub type Tally = Map<Text, Totals>

fn show_standings(caller: SignedIn<Text>, request: Request, hunt: Str) -> Standings {
  // These reads all have to be of the same day.
  state = database.state()
  today = database.read(request, _ => access.today_for(state, caller, hunt))

  // A tally is true all day, and the same for everyone, so those who ask at once share one.
  tally = cached.any_answer("tallies", 24h, (copy hunt, today), () => {
    database.read(request, _ => tally_for(state, caller, hunt))
  })

  database.read(request, _ => standings_of(state, caller, hunt, tally))
}

pub fn standings_of(state: State, caller: SignedIn<Text>, hunt: Str, tally: Tally) -> Standings {
  claim succeeds == access.takes_part(state, caller.id, hunt)
  claim if fails error.Error(refusal) { identical(refusal, access.outsider_refusal(state, hunt)) }
  claim if succeeds and is_true_tally(tally, state, hunt) {
    any scores: List<Score> {
      are_totals(scores, state, hunt, state.day_of(hunt)) and result.standings == rank(scores)
    }
  }

  Standings { standings: rank(scores_for(state, caller, hunt, tally)) }
}

// Teams with equal points share a rank.
fn rank(scores: [Score]) -> List<Standing> {
  claim is_permutation(result.map(standing => standing.score()), scores)
  claim every standing in result {
    standing.rank == 1 + scores.count(other => other.totals.points > standing.totals.value.points)
  }

  claim every at in 1..result.size { result[at - 1].rank <= result[at].rank }

  standings = scores.map(score => Standing {
    rank: 1 + scores.count(other => other.totals.points > score.totals.points),
    team: score.team,
    totals: Flat(score.totals),
  })

  standings.sorted_by(standing => (standing.rank, standing.team[..]))
}

spec fn Standing.score(self) -> Score { Score { team: @team, totals: @totals.value } }

// Lists every team, and works out the totals of any that the tally lacks.
fn scores_for(state: State, caller: SignedIn<Text>, hunt: Str, tally: Tally) -> List<Score> {
  claim if fails error.Error(refusal) { identical(refusal, access.outsider_refusal(state, hunt)) }
  claim succeeds == access.takes_part(state, caller.id, hunt)
  claim if succeeds and is_true_tally(tally, state, hunt) {
    are_totals(result, state, hunt, state.day_of(hunt))
  }

  (puzzle, today) = (access.puzzle_for(state, caller, hunt), state.today_in(hunt))
  found = puzzle.fragments_by_day(today)
  teams = teams_in(state, hunt)
  var scores = List<Score>()
  for at, (key, team) in teams {
    invariant scores.size == at
    invariant if is_true_tally(tally, state, hunt) {
      every i in 0..at {
        scores[i].is_that_of(state, hunt, teams[i].0.1, teams[i].1, today)
      }
    }

    totals = tally.get(key.1) else totals_of(state, hunt, key.1, found, today)
    scores.push(Score { team: team.name, totals })
  }

  scores
}

// This reads every request and reading in the hunt, which can take a second.
pub fn tally_for(state: State, caller: SignedIn<Text>, hunt: Str) -> Tally {
  claim if fails error.Error(refusal) { identical(refusal, access.outsider_refusal(state, hunt)) }
  claim succeeds == access.takes_part(state, caller.id, hunt)
  claim if succeeds { is_true_tally(result, state, hunt) }
  claim if succeeds {
    every id: Text {
      result.has(id) == any (key, _) in teams_in(state, hunt) { key.1 == id }
    }
  }

  (puzzle, today) = (access.puzzle_for(state, caller, hunt), state.today_in(hunt))
  found = puzzle.fragments_by_day(today)
  var tally = Map<Text, Totals>()
  teams = teams_in(state, hunt)
  for at, (key, _) in teams {
    invariant every id: Text {
      tally.has(id) == any i in 0..at { teams[i].0.1 == id }
    }

    tally[key.1] = totals_of(state, hunt, key.1, found, today)
  }

  tally
}

fn teams_in(state: State, hunt: Str) -> List<((Text, Text), Team)> {
  state.teams.all().under(hunt).to_list()
}

// This opens any team's attempts and readings, and lets out only its totals as of this morning.
fn totals_of(
  state: State,
  hunt: Str,
  team: Str,
  found: Map<Int, Fragment>,
  today: Today,
) -> Totals {
  proved require today == state.day_of(hunt)
  proved require every day: Int { found.get(day) == fragment_in(state, hunt, day) }
  claim result.are_those_of(state, hunt, team, today)

  solved = challenge_wins(state, hunt, team, today)
  read = fragment_wins(state, hunt, team, found, today)
  Totals {
    points: solved.sum(won => won else 0) + read.sum(won => won else 0),
    solved: solved.count(won => won is not none),
    read: read.count(won => won is not none),
  }
}

fn challenge_wins(state: State, hunt: Str, team: Str, today: Today) -> List<Int?> {
  claim result == wins_of(state, hunt, team, today)

  player = access.any_player(hunt, team)
  var wins = List<Int?>.filled(challenges_in_hunt, none)
  for row in state.attempts.all().under(player.team_key()) {
    invariant wins.size == challenges_in_hunt
    invariant every at in 0..challenges_in_hunt {
      key = (hunt, team, at + 1)
      wins[at]
        == if _rest.rows_left().has(key) { none } else { win_in(state.attempts.row(key), today) }
    }

    wins[row.key().2 - 1] = row.read(stored => player.open(stored).winner(today)?.worth)
  }

  wins
}

fn fragment_wins(
  state: State,
  hunt: Str,
  team: Str,
  found: Map<Int, Fragment>,
  today: Today,
) -> List<Int?> {
  proved require today == state.day_of(hunt)
  proved require every day: Int { found.get(day) == fragment_in(state, hunt, day) }
  claim result == fragment_wins_of(state, hunt, team)

  player = access.any_player(hunt, team)
  List.filled_by(
    days_in_hunt,
    at => win_for(try found.get(at + 1), player.reading(state, at + 1), today),
  )
}

// The rest is for the claims. It says what the totals should be, apart from the code above.

// Whether each team in the tally has the totals that it had this morning.
pub spec fn is_true_tally(tally: Tally, state: State, hunt: Str) -> Bool {
  every team: Text {
    if tally.get(team) is some(totals) {
      totals.are_those_of(state, hunt, team, state.day_of(hunt))
    }
  }
}

// Whether there's a score for each team in order, which adds up its wins as of this morning.
pub spec fn are_totals(scores: [Score], state: State, hunt: Str, today: Today) -> Bool {
  teams = teams_in(state, hunt)
  scores.size == teams.size
    and every at, (key, team) in teams { scores[at].is_that_of(state, hunt, key.1, team, today) }
}

spec fn Score.is_that_of(self, state: State, hunt: Str, id: Str, team: Team, today: Today) -> Bool {
  @team == team.name and @totals.are_those_of(state, hunt, id, today)
}

spec fn Totals.are_those_of(self, state: State, hunt: Str, team: Str, today: Today) -> Bool {
  (wins, reading_wins) = (wins_of(state, hunt, team, today), fragment_wins_of(state, hunt, team))
  @points == wins.sum(won => won else 0) + reading_wins.sum(won => won else 0)
    and @solved == wins.count(won => won is not none)
    and @read == reading_wins.count(won => won is not none)
}

// The points that a team has won for each challenge in order, or none for one that isn't solved.
pub spec fn wins_of(state: State, hunt: Str, team: Str, today: Today) -> [Int?] {
  range_list(0, challenges_in_hunt)
    .map(at => win_in(state.attempts.row((hunt, team, at + 1)), today))
}

spec fn win_in(row: Private<Attempts>?, today: Today) -> Int? {
  open_as_owner(try row).winner(today)?.worth
}

// The points that a team has won for each day's fragment, or none where it hasn't read one.
pub spec fn fragment_wins_of(state: State, hunt: Str, team: Str) -> [Int?] {
  range_list(0, days_in_hunt).map(at => fragment_win(state, hunt, team, at + 1))
}

spec fn fragment_win(state: State, hunt: Str, team: Str, day: Int) -> Int? {
  fragment = try fragment_in(state, hunt, day)
  win_for(fragment, access.team_reading(state, hunt, team, day), state.day_of(hunt))
}

// Whether all that has been judged is the same, in each hunt whose day hasn't turned.
pub spec fn keeps_wins(before: State, after: State) -> Bool {
  every hunt: Text {
    if before.hunts.row(hunt)?.calendar.today is some(today)
        and after.hunts.row(hunt)?.calendar.today == today {
      identical(before.puzzles.row(hunt), after.puzzles.row(hunt)) and every team: Text {
        every number: Int {
          key = (hunt, team, number)
          win_in(before.attempts.row(key), today) == win_in(after.attempts.row(key), today)
            and identical(
              judged_in(before.readings.row(key), today),
              judged_in(after.readings.row(key), today),
            )
        }
      }
    }
  }
}

spec fn judged_in(row: Private<Reading>?, today: Today) -> Private<Reading>? {
  stored = try row
  if open_as_owner(stored).day < today { stored } else { none }
}

// `State.rules` proves `keeps_wins` of every change.
pub proof fn a_tally_is_true_all_day(tally: Tally, before: State, after: State, hunt: Str) {
  require keeps_wins(before, after)
  require before.hunts.row(hunt) is not none, after.day_of(hunt) == before.day_of(hunt)
  claim is_true_tally(tally, after, hunt) == is_true_tally(tally, before, hunt)

  spec today = before.day_of(hunt)
  prove every team: Text {
    wins_of(before, hunt, team, today) == wins_of(after, hunt, team, today)
  }

  prove every team: Text {
    fragment_wins_of(before, hunt, team) == fragment_wins_of(after, hunt, team)
  }
}
