// The route for a hunt's solution, which comes out once it's over.
import error
import json { Json }
import server/http { Request, SignedIn }
import server/verbs { Verbs }
import ./access
import ./challenges { Challenge }
import ./grammar { Grammar, Morpheme, Verb }
import ./language { Draft, Language }
import ./scenes { Noun }
import ./state { database, State }

pub fn add_routes(edit router: http.Router<Text>) {
  router.read("GET /hunts/:hunt/solution", show_solution)
}

pub data Answer { number: Int, text: Text }

pub data Solution is Json {
  grammar: Grammar,
  nouns: Map<Text, Text>,
  verbs: Map<Text, Text>,
  endings: Map<Text, Text>,
  answers: List<Answer>,
}

fn show_solution(caller: SignedIn<Text>, request: Request, hunt: Str) -> Solution {
  database.read(request, state => solution_of(state, caller, hunt))
}

pub fn solution_of(state: State, caller: SignedIn<Text>, hunt: Str) -> Solution {
  claim succeeds == (access.takes_part(state, caller.id, hunt) and state.day_of(hunt) == 31)
  claim if succeeds {
    state.puzzles.row(hunt) is some(puzzle)
      and puzzle.revealed_language(31) is some(language)
      and identical(result, write_solution(language, puzzle.challenges_by_number(31)))
  }

  (puzzle, today) = (access.puzzle_for(state, caller, hunt), state.today_in(hunt))
  language = puzzle.revealed_language(today)
    else fail error.forbidden("The solution comes out when the hunt is over.", code: "not_over")

  write_solution(language, puzzle.challenges_by_number(today))
}

fn write_solution(language: Language, challenges: Map<Int, Challenge>) -> Solution {
  var answers = List<Answer>()
  for number, challenge in challenges {
    answers.push(Answer { number, text: challenge.answer_in(language) })
  }

  draft = language.draft
  Solution {
    grammar: draft.grammar,
    nouns: Map.of(Noun.all, noun => entry(draft, :noun(noun))),
    verbs: Map.of(Verb.all, verb => entry(draft, :verb(verb))),
    endings: Map.of(grammar.all_endings(), ending => entry(draft, ending)),
    answers,
  }
}

// A morpheme's meaning, and its sound.
fn entry(draft: Draft, morpheme: Morpheme) -> (Text, Text) {
  meaning: Text = match morpheme {
    :noun(noun) => noun.name
    :verb(verb) => verb.name
    :role(role) => role.name
    :number(kind, count) => "{kind.name}, {count.name}"
    :agreement(count) => "verb, {count.name}"
  }

  (meaning, draft.sound(morpheme))
}
