part of lessons

spec fn examples_missing(grammar: Grammar, lesson: [Morpheme], tablets: [Sentence]) -> Int {
  claim result >= 0

  first = lesson.first() else return 0
  max(examples_of_each - examples_in(grammar, tablets, first), 0)
    + examples_missing(grammar, lesson[1..], tablets)
}

proof fn an_example_is_progress(
  grammar: Grammar,
  lesson: [Morpheme],
  tablets: [Sentence],
  next: Sentence,
) {
  spec before = examples_missing(grammar, lesson, tablets)
  spec after = examples_missing(grammar, lesson, tablets + [next])
  claim after <= before
  claim every morpheme in lesson {
    is_wanted = examples_in(grammar, tablets, morpheme) < examples_of_each
    if is_wanted and grammar.morphemes_in(next).has(morpheme) { after < before }
  }

  if lesson.size > 0 { an_example_is_progress(grammar, lesson[1..], tablets, next) }
}
