// Tells when two labels or names differ only in how they were typed.
import unicode

// What's left of a text without its capitals, its spaces and what can't be seen.
pub fn key(text: Str) -> Text {
  parts = unicode.split_where(text, char => char.is_space() or unicode.is_default_ignorable(char))
  unicode.name_key(parts.join(""))
}
