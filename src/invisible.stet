// Points out a character that she can't see, without which a complaint may make no sense.
import unicode

pub fn first_in(text: Str) -> Char? {
  for c in text.chars {
    if unicode.is_default_ignorable(c) { return c }
  }

  none
}

// Returns what to add to a complaint about her line or name, which is nothing if none was found.
pub fn remark(subject: Str, found: Char?) -> Text {
  c = found else return ""
  " (this {subject} has an invisible character, U+{Int(c).hex(4).upper_ascii()})"
}
