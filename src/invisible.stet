// Points out a character that she can't see, without which a complaint may make no sense.
import unicode

// Returns what to add to a complaint about her line or name, which is nothing if all of it shows.
pub fn remark(subject: Str, text: Str) -> Text {
  for c in text.chars {
    if unicode.is_default_ignorable(c) {
      return " (this {subject} has an invisible character, U+{Int(c).hex(4).upper_ascii()})"
    }
  }

  ""
}
