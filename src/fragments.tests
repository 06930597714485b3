import ./banned { banned_in }
import ./challenges { set_challenges }
import ./invention { invent_language }
import ./lessons { plan_tablets }

test "each day from the fifth has a fragment of fresh events, in words that have been shown" (
  seed: Int,
) {
  var rng = random.new(seed)
  language = invent_language(edit rng)
  grammar = language.draft.grammar
  tablets = plan_tablets(edit rng, grammar)
  challenges = set_challenges(edit rng, grammar, tablets)
  fragments = make_fragments(edit rng, language, tablets, challenges)
  expect fragments.map(fragment => Int(fragment.day)) == List.filled_by(26, at => at + 5)
  expect fragments.map(fragment => Int(fragment.lines.size))
    == List.filled(5, 1) + List.filled(10, 2) + List.filled(11, 3)

  var told = tablets.flat_map(found => found) + challenges.flat_map(challenge => challenge.answer)
  for fragment in fragments {
    shown = tablets[..fragment.day].flat_map(day => day.flat_map(it => grammar.morphemes_in(it)))
    for Line { sentence, .. } in fragment.lines {
      expect grammar.morphemes_in(sentence).all(morpheme => shown.has(morpheme))
      expect sentence.event.agent.noun.kind != :good
      expect told.all(other => other.event != sentence.event)
      told.push(sentence)
    }

    expect fragment.day < 18
      or fragment.lines.any(it => it.sentence.verb is :follow | :flee | :receive | :buy | :borrow)
    expect banned_in(fragment.text().replace(" ", "").replace(".", "")) == []
  }
}
