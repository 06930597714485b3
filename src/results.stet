// The routes for a hunt's standings, and for its solution once it's over.
import error
import json { Json }
import server/cached
import server/http { Request, SignedIn }
import server/verbs { Verbs }
import ./access
import ./challenges { Challenge }
import ./grammar { Grammar, Morpheme, Verb }
import ./language { Draft, Language }
import ./scenes { Noun }
import ./state { database, State }

pub fn add_routes(edit router: http.Router<Text>) {
  router.read("GET /hunts/:hunt/standings", show_standings)
  router.read("GET /hunts/:hunt/solution", show_solution)
}

pub data Standing { rank: Int, team: Text, points: Int, solved: Int, read: Int }
pub data Standings is Json { standings: List<Standing> }

fn show_standings(caller: SignedIn<Text>, request: Request, hunt: Str) -> Standings {
  // These reads all have to be of the same day.
  state = database.state()
  today = database.read(request, _ => access.today_for(state, caller, hunt))

  // A tally is true all day, and the same for everyone, so those who ask at once share one.
  tally = cached.any_answer("tallies", 24h, (copy hunt, today), () => {
    database.read(request, _ => access.tally_for(state, caller, hunt))
  })

  database.read(request, _ => standings_of(state, caller, hunt, tally))
}

pub fn standings_of(
  state: State,
  caller: SignedIn<Text>,
  hunt: Str,
  tally: access.Tally,
) -> Standings {
  claim succeeds == access.takes_part(state, caller.id, hunt)
  claim if fails error.Error(refusal) { identical(refusal, access.outsider_refusal(state, hunt)) }
  claim if succeeds and access.is_true_tally(tally, state, hunt) {
    any scores: List<access.Score> {
      access.are_totals(scores, state, hunt, state.day_of(hunt))
        and result.standings == rank(scores)
    }
  }

  Standings { standings: rank(access.scores_for(state, caller, hunt, tally)) }
}

// Teams with equal points share a rank.
fn rank(scores: [access.Score]) -> List<Standing> {
  claim is_permutation(result.map(standing => standing.score()), scores)
  claim every standing in result {
    standing.rank == 1 + scores.count(other => other.points > standing.points)
  }

  claim every at in 1..result.size { result[at - 1].rank <= result[at].rank }

  standings = scores.map(score => Standing {
    rank: 1 + scores.count(other => other.points > score.points),
    team: score.team,
    points: score.points,
    solved: score.solved,
    read: score.read,
  })

  standings.sorted_by(standing => (standing.rank, standing.team[..]))
}

spec fn Standing.score(self) -> access.Score {
  access.Score { team: @team, points: @points, solved: @solved, read: @read }
}

pub data Answer { number: Int, text: Text }

pub data Solution is Json {
  grammar: Grammar,
  nouns: Map<Text, Text>,
  verbs: Map<Text, Text>,
  endings: Map<Text, Text>,
  answers: List<Answer>,
}

fn show_solution(caller: SignedIn<Text>, request: Request, hunt: Str) -> Solution {
  database.read(request, state => solution_of(state, caller, hunt))
}

pub fn solution_of(state: State, caller: SignedIn<Text>, hunt: Str) -> Solution {
  claim succeeds == (access.takes_part(state, caller.id, hunt) and state.day_of(hunt) == 31)
  claim if succeeds {
    state.puzzles.row(hunt) is some(puzzle)
      and puzzle.revealed_language(31) is some(language)
      and identical(result, write_solution(language, puzzle.challenges_by_number(31)))
  }

  (puzzle, today) = (access.puzzle_for(state, caller, hunt), state.today_in(hunt))
  language = puzzle.revealed_language(today)
    else fail error.forbidden("The solution comes out when the hunt is over.", code: "not_over")

  write_solution(language, puzzle.challenges_by_number(today))
}

fn write_solution(language: Language, challenges: Map<Int, Challenge>) -> Solution {
  var answers = List<Answer>()
  for number, challenge in challenges {
    answers.push(Answer { number, text: challenge.answer_in(language) })
  }

  draft = language.draft
  Solution {
    grammar: draft.grammar,
    nouns: Map.of(Noun.all, noun => entry(draft, :noun(noun))),
    verbs: Map.of(Verb.all, verb => entry(draft, :verb(verb))),
    endings: Map.of(grammar.all_endings(), ending => entry(draft, ending)),
    answers,
  }
}

// A morpheme's meaning, and its sound.
fn entry(draft: Draft, morpheme: Morpheme) -> (Text, Text) {
  meaning: Text = match morpheme {
    :noun(noun) => noun.name
    :verb(verb) => verb.name
    :role(role) => role.name
    :number(kind, count) => "{kind.name}, {count.name}"
    :agreement(count) => "verb, {count.name}"
  }

  (meaning, draft.sound(morpheme))
}
