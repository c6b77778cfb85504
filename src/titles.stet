// When two titles name the same document.
import unicode

// Titles have the same key if they differ only in case, spacing or invisible characters. The one
// gap that counts is between two digits, since "Lots 1 2" aren't "Lots 12".
pub fn title_key(title: Str) -> Text {
  var kept = "", follows_digit = false, follows_gap = false
  for char in title.chars {
    if char.is_space() {
      follows_gap = true
    } else if not unicode.is_default_ignorable(char) {
      is_digit = unicode.is_digit(char)
      if follows_digit and follows_gap and is_digit { kept.push(' ') }
      kept.push_char(char)
      follows_digit = is_digit
      follows_gap = false
    }
  }

  unicode.name_key(kept)
}
