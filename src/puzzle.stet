// All that a hunt's seed gives: the language, the tablets, the challenges and the fragments. The
// fields are private, and each method gives out only what has come to light by `today`.
import random
import sha256
import server/store
import ./calendar { Day, Today, days_in_hunt, phase_of }
import ./challenges { Challenge, has_three_a_day, is_taught, set_challenges }
import ./fragments { Fragment, make_fragments }
import ./grammar { Sentence, scene_of }
import ./invention { invent_language }
import ./keeper { Inscription, Outcome }
import ./language { Language }
import ./lessons { plan_tablets }
import ./window

// This is saved in place of the seed, so that a release that invents or teaches differently leaves
// running hunts as they are.
pub type Puzzle {
  language: Language,
  tablets: List<List<Sentence>>,
  challenges: List<Challenge>,
  // A hunt that was saved before there were fragments has none.
  fragments: List<Fragment> = [],
}
  claim @tablets.size == days_in_hunt

pub Puzzle is store.Row
pub Puzzle is Equal

// The host's id goes into the seed, or a player could guess a seed such as 42, host a quick hunt
// with it, and read the answers.
pub fn Puzzle.new(host: Str, seed: Int) -> Puzzle {
  claim terminates
  claim if succeeds { result.language.is_decent() }
  claim if succeeds {
    result.challenges.size == 90 and has_three_a_day(result.challenges)
  }

  claim if succeeds {
    every challenge in result.challenges {
      every sentence in challenge.answer {
        is_taught(result.language.draft.grammar, result.tablets[..challenge.day], sentence)
      }
    }
  }

  claim if succeeds {
    result.fragments.size == 26 and every at, fragment in result.fragments {
      fragment.day == at + 5 and fragment.is_well_made(result.language)
    }
  }

  claim if succeeds {
    every fragment in result.fragments {
      every line in fragment.lines {
        is_taught(result.language.draft.grammar, result.tablets[..fragment.day], line.sentence)
      }
    }
  }

  var rng = random.new(sha256.sha256("{seed} {host}").load_le64(0))
  language = invent_language(edit rng)
  tablets = plan_tablets(edit rng, language.draft.grammar)
  challenges = set_challenges(edit rng, language.draft.grammar, tablets)

  // These are drawn last, so that a seed gives the rest as it did before there were any.
  fragments = make_fragments(edit rng, language, tablets, challenges)
  Puzzle { language, tablets, challenges, fragments }
}

// Returns none for a day that hasn't come.
pub fn Puzzle.inscriptions(self, day: Day, today: Today) -> List<Inscription>? {
  claim (result is not none) == (day <= today)
  claim if result is some(shown) {
    shown.size == @tablets[day - 1].size and every i, sentence in @tablets[day - 1] {
      shown[i] == keeper.inscribe(@language, sentence)
    }
  }

  if day > today { return none }
  @tablets[day - 1].map(sentence => keeper.inscribe(@language, sentence))
}

// The challenges that have been set so far, which are numbered from 1.
pub fn Puzzle.challenges_by_number(self, today: Today) -> Map<Int, Challenge> {
  claim result.keys().is_sorted()
  claim every number, challenge in result {
    challenge.day <= today and @challenges.get(number - 1) == challenge
  }

  claim every at, challenge in @challenges {
    if challenge.day <= today { result.get(at + 1) == challenge }
  }

  var found = Map<Int, Challenge>()
  for at, challenge in @challenges {
    if challenge.day <= today { found[at + 1] = challenge }
  }

  found
}

pub fn Puzzle.carry_out(self, request: Str, challenge: Challenge) -> Outcome {
  claim result == keeper.carry_out(@language, request, scene_of(challenge.answer))

  keeper.carry_out(@language, request, challenge.goal())
}

// The fragments that have been found so far, in order.
pub fn Puzzle.fragments_by_day(self, today: Today) -> Map<Int, Fragment> {
  claim every day, fragment in result { fragment.day == day and day <= today }

  var found = Map<Int, Fragment>()
  for fragment in @fragments {
    if fragment.day <= today { found[fragment.day] = fragment }
  }

  found
}

// Returns none until the fragment's last night has passed.
pub fn Puzzle.restore(self, fragment: Fragment, today: Today) -> Text? {
  claim (result is not none) == (today > min(fragment.day + 2, 30))

  if today > window.last_day(fragment.day) { fragment.restored_in(@language) } else { none }
}

// Returns none until the hunt is over.
pub fn Puzzle.revealed_language(self, today: Today) -> read Language? {
  claim (result is not none) == (today > days_in_hunt)
  claim if result is some(language) { identical(language, @language) }

  if phase_of(today) is :over { @language } else { none }
}
