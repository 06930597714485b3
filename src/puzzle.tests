test "a host's seed always gives the same puzzle, and another host's doesn't" {
  puzzle = Puzzle("hal", 42)
  expect puzzle == Puzzle("hal", 42)
  expect puzzle.language != Puzzle("hal", 43).language
  expect puzzle.language != Puzzle("ann", 42).language
}

// This looks at the texts that players get, and not at the sentences behind them.
test "inscriptions parse back, and have the pieces of an answer that wins" (seed: Int) {
  puzzle = Puzzle("hal", seed)
  draft = puzzle.language.draft
  var corpus = ""
  for day in 1..=days_in_hunt {
    for Inscription { text, scene } in (puzzle.inscriptions(day, day)
        else panic("the day has come")) {
      expect keeper.carry_out(puzzle.language, text, scene) == :as_requested(scene)
      corpus.add(text)
    }

    for challenge in puzzle.challenges.filter(challenge => challenge.day == day) {
      pieces = challenge.answer.flat_map(sentence => draft.grammar.morphemes_in(sentence))
      expect pieces.all(piece => corpus.contains(draft.sound(piece)))

      request = challenge.answer_in(puzzle.language)
      expect keeper.carry_out(puzzle.language, request, challenge.goal()) is :as_requested(_)
    }
  }
}

test "nothing is given out before its day" {
  puzzle = Puzzle("hal", 1)
  expect puzzle.inscriptions(1, 0) is none and puzzle.inscriptions(3, 2) is none
  expect puzzle.challenges_by_number(0).is_empty()
  expect puzzle.challenges_by_number(2).keys() == [1, 2, 3, 4, 5, 6]
  expect puzzle.revealed_language(30) is none
}

// A host may rehearse a seed, and play it after the server has been upgraded. The last challenge
// depends on every draw before it.
test "a seed gives the puzzle that it gave in earlier releases" {
  puzzle = Puzzle("hal", 42)
  expect puzzle.inscriptions(1, 1)?.first()?.text == "tagukhpapi taththa makhegmegu."
  expect puzzle.challenges[89].answer_in(puzzle.language)
    == "gamtepi thuguslusi khugeli bathikhtigu. misulkhupi bukhili bupakhugu. malpapi situvli sekhitigu."
}
