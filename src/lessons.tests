import ./grammar { Role }

fn tablets_for(seed: Int, grammar: Grammar) -> List<List<Sentence>> {
  var rng = random.new(seed)
  plan_tablets(edit rng, grammar)
}

test "each day teaches something, by three examples, until all is taught" (
  seed: Int,
  grammar: Grammar,
) {
  var seen = Set<Morpheme>()
  for tablets in tablets_for(seed, grammar) {
    shown = tablets.map(tablet => grammar.morphemes_in(tablet))
    new = shown.flat_map(morphemes => morphemes.filter(morpheme => not seen.has(morpheme)))
    expect tablets.size >= 6 and not new.is_empty()
    expect new.all(morpheme => shown.count(morphemes => morphemes.has(morpheme)) >= 3)
    seen.extend(new)
  }

  endings = Role.all.size + (Kind.all.size + 1) * Count.all.size
  expect seen.size == Noun.all.size + Verb.all.size + endings
}

test "no event is told twice, and goods never act" (seed: Int, grammar: Grammar) {
  events = tablets_for(seed, grammar).flat_map(tablets => tablets.map(tablet => tablet.event))
  for at, event in events {
    expect not events[..at].has(event)
    expect event.agent.noun.kind != :good
  }
}

test "the first day's last free event is found, and the search ends if there's none" (
  seed: Int,
  grammar: Grammar,
) {
  var rng = random.new(seed), told = List<Event>()
  nouns = order_nouns(edit rng)
  known = new_nouns(nouns, 1).map(noun => Morpheme.noun(noun)) + new_grammar(1)

  // Five can each watch the other four, and the three people can lead them.
  for _ in 0..32 {
    told.push(draw_sentence(edit rng, grammar, known, [], told).event)
  }

  expect draw_sentence(edit rng, grammar, known, [], told) fails NothingFits {}
}
