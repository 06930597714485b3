part of language

proof fn spaces_split_what_they_joined(words: [[u8]]) {
  require every word in words { is_letters(word) }
  claim words.join(" ").word_list() == words
  claim every byte in words.join(" ") { byte is 'a'..='z' | ' ' }

  if words.size > 1 { spaces_split_what_they_joined(words[1..]) }
}
