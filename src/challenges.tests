import ./lessons { plan_tablets }

test "each day has three fresh challenges, and the first uses what's new" (
  seed: Int,
  grammar: Grammar,
) {
  var rng = random.new(seed), seen = Set<Morpheme>(), asked = List<Event>()
  tablets = plan_tablets(edit rng, grammar)
  challenges = set_challenges(edit rng, grammar, tablets)
  expect challenges.map(challenge => Int(challenge.day)) == List.filled_by(90, at => at / 3 + 1)

  for at, found in tablets {
    shown = found.flat_map(tablet => grammar.morphemes_in(tablet))
    expect grammar.morphemes_in(challenges[at * 3].answer[0])
      .any(morpheme => not seen.has(morpheme))
    seen.extend(shown)

    for challenge in challenges[at * 3..at * 3 + 3] {
      expect 1 <= challenge.answer.size <= 3
      readable = tablets[..window.last_day(challenge.day)]
      for sentence in challenge.answer {
        expect grammar.morphemes_in(sentence).all(morpheme => seen.has(morpheme))
        expect readable.all(day => day.all(it => it.event != sentence.event))
        expect not asked.has(sentence.event)
        asked.push(sentence.event)
      }
    }
  }
}
