import ./grammar { Sentence }
import ./scenes { Event }

fn language_for(seed: Int) -> Language {
  var rng = random.new(seed)
  invent_language(edit rng)
}

test "any seed gives a language that reads what it writes" (seed: Int, events: List<Event>) {
  language = language_for(seed)
  for event in events {
    for verb in Verb.all.filter(verb => verb.action == event.action) {
      sentence = Sentence { verb, event }
      expect language.read_sentence(language.write(sentence)) == :sentence(sentence)
    }
  }
}

test "the seed decides the vocabulary, the word order and the endings" {
  expect language_for(7) == language_for(7)

  drafts = List.filled_by(200, seed => copy language_for(seed).draft)
  expect Set.of(drafts.map(draft => draft.sounds.values())).size == 200
  expect WordOrder.all.all(order => drafts.any(draft => draft.grammar.word_order == order))
  expect Set.of(drafts.map(draft => "{draft.sound(:role(:object))}")).size > 50
  expect 50 < drafts.count(draft => draft.sound(:number(:person, :one)) == "") < 150
}

test "a seed keeps the first language that it draws, unless that has a banned word" (seed: Int) {
  var rng = random.new(seed)
  first = draw_language(edit rng)
  expect (language_for(seed) == first) == not first.has_banned_word()
}

test "the last stem that's free is found, and the search ends if there's none" {
  var rng = random.new(1)
  expect draw_new_stem(edit rng, ["pa", "ta"], ["k"], ["pa", "tap", "tat"]) == "tak"
  expect draw_new_stem(edit rng, ["pa", "ta"], ["k"], ["pa", "ta"]) fails NothingFits {}
}
