// When two titles name the same document.
import unicode

// Titles have the same key if they differ only in case, spacing, typesetting or invisible
// characters. The one gap that counts is between two digits, since "Lots 1 2" aren't "Lots 12".
pub fn title_key(title: Str) -> Text {
  var kept = "", follows_digit = false, follows_gap = false
  for char in spelled_out(title).chars {
    if char.is_space() {
      follows_gap = true
    } else if not unicode.is_default_ignorable(char) {
      is_digit = unicode.is_digit(char)
      if follows_digit and follows_gap and is_digit { kept.push(' ') }
      kept.push_char(char)
      follows_digit = is_digit
      follows_gap = false
    }
  }

  unicode.name_key(without_typesetting(kept))
}

// `nfkc` would run a fraction's digits into those before it, and make a gap of an acute accent.
fn spelled_out(title: Str) -> Text {
  var text = ""
  for char in title.chars {
    match char {
      '¼'..='¾' | '⅐'..='⅟' | '↉' => text.add(" " + unicode.nfkc("{char}"))
      '´' | '\u{384}' | '\u{1ffd}' => text.add("'")  // The last two are Greek's ways to write it.
      else => text.push_char(char)
    }
  }

  text
}

// Phones and word processors curl quotes and lengthen dashes by themselves.
fn without_typesetting(text: Str) -> Text {
  var plain = ""
  for char in unicode.nfkc(text).chars {
    match char {
      '‘' | '’' | '‚' | '‛' | '′' | 'ʼ' | '`' => plain.add("'")
      '"' | '“' | '”' | '„' | '\u{201f}' => plain.add("''")  // `nfkc` splits a double prime in two.
      '\u{2044}' => plain.add("/")  // This is the slash that `nfkc` gives a fraction.
      _ if is_dash(char) => if not plain.ends_with("-") { plain.add("-") }
      else => plain.push_char(char)
    }
  }

  plain
}

fn is_dash(char: Char) -> Bool { char == '−' or unicode.category(char) is :dash_punctuation }
