part of wear

spec fn could_start_with(worn: [u8], start: [u8]) -> Bool {
  start.size <= worn.size and every at, byte in start { worn[at] == '?' or worn[at] == byte }
}

// Whether the text could be these words, taken from the left as the search takes them.
spec fn splits_into(language: Language, worn: [u8], separator: [u8], words: [Word]) -> Bool {
  first = words.first() else return false
  spelling = language.draft.spelling(first)
  if not could_start_with(worn, spelling) { return false }
  rest = worn[spelling.size..]
  if words.size == 1 { return rest.size == 0 }
  rest.size > 0
    and could_start_with(rest, separator)
    and splits_into(language, rest[separator.size..], separator, words[1..])
}

proof fn worn_text_splits_into_its_words(
  language: Language,
  worn: [u8],
  separator: [u8],
  words: [Word],
) {
  require words.size > 0, could_be(worn, language.draft.joined(words, separator))
  claim splits_into(language, worn, separator, words)
  claim worn.size > 0

  spec first = language.draft.spelling(words[0])
  if words.size > 1 {
    spec spellings = words.map(word => language.draft.spelling(word))
    join_from_the_left(spellings, separator)
    prove spellings[1..] == words[1..].map(word => language.draft.spelling(word))
    worn_text_splits_into_its_words(
      language,
      worn[first.size..][separator.size..],
      separator,
      words[1..],
    )
  }
}

proof fn join_from_the_left(parts: [[u8]], separator: [u8]) {
  require parts.size > 1
  claim parts.join(separator) == parts[0] + separator + parts[1..].join(separator)

  if parts.size > 2 { join_from_the_left(parts[..parts.size - 1], separator) }
}
