// What a team or a hunt may be called, and when two names count as the same.
import unicode

// Whether the name shows something, and has nothing that could break or reorder the text around it.
pub fn is_legible(name: Str) -> Bool {
  name.chars.any(c => not is_space(c) and not unicode.is_default_ignorable(c))
    and not name.chars.any(is_control)
}

// The blank Braille pattern looks like a space, though Unicode doesn't count it as one.
fn is_space(c: Char) -> Bool { c.is_space() or c == '\u{2800}' }

// Besides category Cc, these are the separators of lines and paragraphs, and the controls of
// direction.
fn is_control(c: Char) -> Bool {
  unicode.category(c).label == "Cc" or c is '\u{2028}'..='\u{202e}' | '\u{2066}'..='\u{2069}'
}

// Names have the same key if they differ only in case, invisible characters or the kind and amount
// of white space. The invisible ones go first, since they can split a run of spaces, or a letter
// from its accent.
pub fn key(name: Str) -> Text {
  var visible = ""
  for c in name.chars {
    if not unicode.is_default_ignorable(c) {
      visible.push_char(if is_space(c) { ' ' } else { c })
    }
  }

  unicode.name_key(unicode.words(visible).join(" "))
}
