part of language

proof fn joined_words_split(words: [[u8]]) {
  require every word in words { is_letters(word) }
  claim words.join(" ").word_list() == words
  claim every byte in words.join(" ") { byte is 'a'..='z' | ' ' }

  if words.size > 1 { joined_words_split(words[1..]) }
}
