// Chooses the sentences on each day's tablets, so that the language comes out a little at a time.
part proofs/lessons

import random { Rng }
import ./calendar { days_in_hunt }
import ./draws { NothingFits, max_draws, pick }
import ./grammar { Grammar, Morpheme, Sentence, Verb }
import ./scenes { Action, Count, Event, Group, Kind, Noun }

const min_tablets_a_day = 6

// One example of a new stem or ending wouldn't be enough to tell what it means.
const examples_of_each = 3

// Returns the sentences of each day, from the first. No event is told twice.
pub fn plan_tablets(edit rng: Rng, grammar: Grammar) -> List<List<Sentence>> {
  claim if succeeds { result.size == days_in_hunt }

  nouns = order_nouns(edit rng)
  var days = List<List<Sentence>>(), taught = List<Morpheme>(), told = List<Event>()
  for index in 0..days_in_hunt {
    lesson = new_nouns(nouns, index + 1).map(noun => Morpheme.noun(noun)) + new_grammar(index + 1)
    taught.extend(lesson)

    var tablets = draw_tablets(edit rng, grammar, taught, lesson, edit told)
    rng.shuffle(edit tablets)
    days.push(tablets)
  }

  days
}

// Draws one day's sentences, and adds their events to `told`.
fn draw_tablets(
  edit rng: Rng,
  grammar: Grammar,
  taught: [Morpheme],
  lesson: [Morpheme],
  edit told: List<Event>,
) -> List<Sentence> {
  claim terminates
  claim if succeeds {
    result.size >= min_tablets_a_day
      and every morpheme in lesson { examples_in(grammar, result, morpheme) >= examples_of_each }
  }

  var tablets = List<Sentence>()
  loop {
    // Each tablet is an example that was wanted, or else fills up the day.
    decreases examples_missing(grammar, lesson, tablets) + max(min_tablets_a_day - tablets.size, 0)

    wanted = lesson.filter(morpheme => {
      tablets.count(tablet => grammar.morphemes_in(tablet).has(morpheme)) < examples_of_each
    })

    if wanted.is_empty() and tablets.size >= min_tablets_a_day { return tablets }
    sentence = draw_sentence(edit rng, grammar, taught, wanted, told)
    proof an_example_is_progress(grammar, lesson, tablets, sentence)
    told.push(sentence.event)
    spec before = tablets
    tablets.push(sentence)
    prove tablets == before + [sentence]
    prove every morpheme in wanted {
      lesson.has(morpheme) and examples_in(grammar, before, morpheme) < examples_of_each
    }

    prove examples_missing(grammar, lesson, tablets) <= examples_missing(grammar, lesson, before)
    prove if not wanted.is_empty() {
      examples_missing(grammar, lesson, tablets) < examples_missing(grammar, lesson, before)
    }
  }
}

spec fn examples_in(grammar: Grammar, tablets: [Sentence], morpheme: Morpheme) -> Int {
  tablets.count(tablet => grammar.morphemes_in(tablet).has(morpheme))
}

// The verbs and endings that each day brings. A converse comes well after its plain verb.
fn new_grammar(day: Int) -> List<Morpheme> {
  match day {
    1 => [
      :verb(:watch),
      :verb(:lead),
      :role(:subject),
      :role(:object),
      :agreement(:one),
      :number(:person, :one),
      :number(:animal, :one),
    ]
    2 => [:number(:animal, :many), :agreement(:many)]
    3 => [:verb(:carry), :number(:good, :one)]
    4 => [:number(:person, :many)]
    5 => [:verb(:give), :role(:to)]
    6 => [:verb(:wash), :number(:good, :many)]
    7 => [:verb(:chase)]
    9 => [:verb(:sell)]
    11 => [:number(:good, :two)]
    13 => [:verb(:follow)]
    15 => [:number(:person, :two), :agreement(:two)]
    16 => [:verb(:hide)]
    18 => [:verb(:receive), :role(:from)]
    20 => [:number(:animal, :two)]
    21 => [:verb(:lend)]
    23 => [:verb(:flee)]
    25 => [:verb(:buy)]
    26 => [:verb(:show)]
    28 => [:verb(:borrow)]
    else => []
  }
}

// The first day has three people and two animals, and the third has two goods.
fn order_nouns(edit rng: Rng) -> List<Noun> {
  var first = List<Noun>()
  for (kind, count) in [(Kind.person, 3), (Kind.animal, 2), (Kind.good, 2)] {
    first.append(rng.sample(Noun.all.filter(noun => noun.kind == kind), count))
  }

  var later = Noun.all.filter(noun => not first.has(noun))
  rng.shuffle(edit later)
  first + later
}

fn new_nouns(ordered: [Noun], day: Int) -> [Noun] {
  match day {
    1 => ordered[..5]
    3 => ordered[5..7]
    2 | 4..=7 => []
    else => ordered[day - 1..day]
  }
}

// Draws a sentence that has only `known` morphemes, and one of `wanted` unless that's empty, and
// whose event isn't among `taken`. It fails if it finds none. No seed is known to do that. The
// tightest days are the first, which has 32 events, and the one that brings "follow", which may
// have only 48 events of leading, some of them told already.
pub fn draw_sentence(
  edit rng: Rng,
  grammar: Grammar,
  known: [Morpheme],
  wanted: [Morpheme],
  taken: [Event],
) -> Sentence {
  claim if succeeds {
    every word in grammar.words(result) {
      every morpheme in grammar.morphemes(word) { known.has(morpheme) }
    }
  }

  claim if succeeds and not wanted.is_empty() {
    any morpheme in wanted { grammar.morphemes_in(result).has(morpheme) }
  }

  claim if succeeds { not taken.has(result.event) }

  verbs = Verb.all.filter(verb => known.has(:verb(verb)))
  groups = Noun.all.filter(noun => known.has(:noun(noun))).flat_map(noun => {
    Count.all
      .filter(count => known.has(:number(noun.kind, count)))
      .map(count => Group { noun, count })
  })

  for _ in 0..max_draws {
    verb = pick(edit rng, verbs)
    sentence = Sentence { verb, event: draw_event(edit rng, verb.action, groups) }
    morphemes = grammar.morphemes_in(sentence)
    is_wanted = wanted.is_empty() or wanted.any(morpheme => morphemes.has(morpheme))
    is_known = morphemes.all(morpheme => known.has(morpheme))
    if is_wanted and is_known and not taken.has(sentence.event) { return sentence }
  }

  fail NothingFits {}
}

// Draws an event that makes sense, and has no noun twice.
fn draw_event(edit rng: Rng, action: Action, groups: [Group]) -> Event {
  claim result.action == action

  agent = pick(edit rng, groups.filter(group => can_do(group.noun.kind, action)))
  others = groups.filter(group => group.noun != agent.noun)
  object = pick(edit rng, others.filter(group => can_undergo(group.noun.kind, action)))
  if not action.has_recipient { return Event { agent, action, object } }

  people = others.filter(group => group.noun.kind is :person)
  Event { agent, action, object, recipient: pick(edit rng, people) }
}

table can_do(kind: Kind, action: Action) -> Bool {
  :person | _                          => true
  :animal | :watch or :chase or :carry => true
  _       | _                          => false
}

table can_undergo(kind: Kind, action: Action) -> Bool {
  :person | :watch or :lead or :chase => true
  :person | _                         => false
  :animal | :carry                    => false
  :good   | :lead or :chase           => false
  _       | _                         => true
}
