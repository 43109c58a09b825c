// How the names of places and carriers are compared, and which new ones are accepted. Their types
// allow more, since names that were saved earlier still have to be read.
import calls
import unicode

// Two names are the same if they have the same key. Letters that only look alike stay different.
pub fn key(name: Str) -> Text {
  var visible = ""
  for character in name.chars {
    if not is_invisible(character) { visible.push_char(character) }
  }

  // This comes last, so that an accent joins its letter even if something was hidden between them.
  unicode.name_key(visible)
}

fn is_invisible(character: Char) -> Bool {
  character.is_space()
    or unicode.is_default_ignorable(character)
    or unicode.category(character) is :control | :format
    // Unicode calls these symbols: a blank in braille, a missing object and a note with no head.
    or character is '\u{2800}' | '\u{FFFC}' | '\u{1D159}'
}

fn has_line_break(name: Str) -> Bool {
  name.chars.any(character => character is '\n'..='\r' | '\u{85}' | '\u{2028}' | '\u{2029}')
}

pub fn is_readable(name: Str) -> Bool { not key(name).is_empty() and not has_line_break(name) }

// `field` is where a form shows the refusal.
pub fn check_is_readable(name: Str, field: Str? = none) {
  if key(name).is_empty() { fail calls.invalid("Enter a name that can be seen.", field) }
  if has_line_break(name) { fail calls.invalid("Keep the name on one line.", field) }
}
