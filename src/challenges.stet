// Sets the scenes that teams have to get arranged.
import random { Rng }
import ./calendar { Day, Today, days_in_hunt }
import ./grammar { Grammar, Morpheme, Sentence, scene_of }
import ./language { Language }
import ./lessons { draw_sentence }
import ./scenes { Event, Scene }
import ./window

const challenges_a_day = 3
pub const challenges_in_hunt = challenges_a_day * days_in_hunt

// `answer` is one request that would do. It's kept secret until the hunt is over.
pub data Challenge { day: Day, answer: List<Sentence> }

pub fn Challenge.goal(self) -> Scene { scene_of(@answer) }

pub fn Challenge.answer_in(self, language: Language) -> Text {
  @answer.map(sentence => "{language.write(sentence)}.").join(" ")
}

// What a right request earns if it's sent today.
pub fn Challenge.worth(self, today: Today) -> Int {
  require window.is_open(@day, today)
  claim result == @answer.size * [3, 2, 1][today - @day]

  window.worth(@answer.size, @day, today)
}

// Whether each of the sentence's stems and endings is on a tablet of one of these days.
pub spec fn is_taught(grammar: Grammar, days: [List<Sentence>], sentence: Sentence) -> Bool {
  every word in grammar.words(sentence) {
    every morpheme in grammar.morphemes(word) { is_shown(grammar, days, morpheme) }
  }
}

spec fn is_shown(grammar: Grammar, days: [List<Sentence>], morpheme: Morpheme) -> Bool {
  any tablets in days {
    any tablet in tablets {
      any word in grammar.words(tablet) { grammar.morphemes(word).has(morpheme) }
    }
  }
}

// Whether the challenges come three a day from the first, and each asks for one to three events.
pub spec fn has_three_a_day(challenges: [Challenge]) -> Bool {
  every at, challenge in challenges {
    challenge.day == at / 3 + 1 and 1 <= challenge.answer.size <= 3
  }
}

// `tablets` has the sentences of each day.
pub fn set_challenges(
  edit rng: Rng,
  grammar: Grammar,
  tablets: [List<Sentence>],
) -> List<Challenge> {
  require tablets.size == days_in_hunt
  claim if succeeds { result.size == 90 and has_three_a_day(result) }
  claim if succeeds {
    every challenge in result {
      every sentence in challenge.answer { is_taught(grammar, tablets[..challenge.day], sentence) }
    }
  }

  var challenges = List<Challenge>()
  for day in 1..=days_in_hunt {
    invariant challenges.size == 3 * (day - 1) and has_three_a_day(challenges)

    known = morphemes_on(grammar, tablets[..day])
    known_before = morphemes_on(grammar, tablets[..day - 1])
    new = known.filter(morpheme => not known_before.has(morpheme))

    // An answer can't be copied from a tablet, even one that's found while the challenge is open.
    told = tablets.first_items(window.last_day(day)).flat_map(found => found.map(it => it.event))
    var taken = told + challenges.flat_map(earlier => earlier.answer.map(it => it.event))
    for slot in 0..challenges_a_day {
      var answer = List<Sentence>()
      for drawn in 0..event_count(day, slot) {
        invariant answer.size == drawn
        invariant every sentence in answer { is_taught(grammar, tablets[..day], sentence) }

        wanted = if slot == 0 { new[..] } else { [] }
        sentence = draw_sentence(edit rng, grammar, known, wanted, taken)
        taken.push(sentence.event)
        answer.push(sentence)
      }

      challenges.push(Challenge { day, answer })
    }
  }

  challenges
}

// A day's first challenge has one event. The others have up to two from day 10, and three from 20.
fn event_count(day: Day, slot: Int) -> Int { 1 + min(slot, day / 10) }

pub fn morphemes_on(grammar: Grammar, days: [List<Sentence>]) -> List<Morpheme> {
  claim every morpheme in result { is_shown(grammar, days, morpheme) }

  shown = days.flat_map(tablets => tablets.flat_map(tablet => grammar.morphemes_in(tablet)))
  Set.of(shown).keys()
}
