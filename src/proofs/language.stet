part of language

proof fn joined_words_split(words: [[u8]]) {
  require every word in words { is_letters(word) }
  claim words.join(" ").word_list() == words
  claim every byte in words.join(" ") { byte is 'a'..='z' | ' ' }

  if words.size == 1 { one_word(words[0]) }
  if words.size > 1 {
    join_from_front(words)
    joined_words_split(words[1..])
    first_word(words[0], words[1..].join(" "))
  }
}

proof fn join_from_front(words: [[u8]]) {
  require words.size > 1
  claim words.join(" ") == words[0] + " " + words[1..].join(" ")

  if words.size > 2 { join_from_front(words[..words.size - 1]) }
}

proof fn one_word(word: [u8]) {
  require is_letters(word)
  claim word.word_list() == [word]
}

proof fn first_word(word: [u8], rest: [u8]) {
  require is_letters(word)
  claim (word + " " + rest).word_list() == [word] + rest.word_list()

  space_is_skipped(rest)
}

proof fn space_is_skipped(rest: [u8]) { claim (" " + rest).word_list() == rest.word_list() }
