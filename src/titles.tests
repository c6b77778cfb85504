fn are_same(title: Str, other: Str) -> Bool { title_key(title) == title_key(other) }

test are_same {
  "Paving contract", " PAVING  CONTRACT "    => true
  "Paving contract", "Pav\u{ad}ing contract" => true
  "Budget FY 2026 - 27", "Budget FY2026-27"  => true
  "Caf\u{e9} license", "Cafe\u{301} license" => true
  "Lots 1 2", "Lots 1\u{a0} \u{200b}2"       => true
  "Lots 12", "Lots 1\u{200b}2"               => true
  "Lots 12", "Lots 1 2"                      => false
  "Permit 1 23", "Permit 12 3"               => false
  "Permit 1.2", "Permit 12"                  => false
  "Paving contract", "Paving contracts"      => false
  "Lot 1\u{2044}2", "Lot ½"                  => true
  "Logo ©", "Logo (c)"                       => false
}

table Gap         | text: Str {
  space           | " "
  tab             | "\t"
  line_break      | "\n"
  no_break        | "\u{a0}"
  thin            | "\u{2009}"
  ideographic     | "\u{3000}"
  zero_width      | "\u{200b}"
  byte_order_mark | "\u{feff}"
}

test "no spacing after a word makes a new title" (start: Text, gaps: List<Gap>, end: Text) {
  spacing = gaps.map(gap => gap.text).join("")
  expect are_same("{start}Map{spacing}{end}", "{start}Map {end}")
}

// What a plain keyboard types, and what a phone, a word processor or a PDF may have in its place.
table Mark   | typed: Str | typeset: Str {
  apostrophe | "'"        | "‘’‚‛′ʼ＇´`\u{1ffd}\u{384}\u{1fef}\u{ff40}"
  quote      | "\""       | "“”„\u{201f}\u{2033}\u{ff02}"
  hyphen     | "-"        | "‐‑‒–—―−﹣－"
  dots       | "..."      | "…"
  ampersand  | "&"        | "＆﹠"
  number     | "No"       | "№"
}

test "no typesetting of a mark makes a new title" (start: Text, mark: Mark, end: Text) {
  for char in mark.typeset.chars {
    expect are_same("{start}Map{char}Lot{end}", "{start}Map{mark.typed}Lot{end}")
  }

  for other in Mark.all {
    expect are_same("{start}Map{mark.typed}Lot{end}", "{start}Map{other.typed}Lot{end}")
      == (other == mark)
  }
}

test "every fraction sign in Unicode is its digits and slash, apart from a digit before it" {
  var count = 0
  for code in 0..0x20000 {
    sign = Char.of(code) else continue
    (numerator, some(denominator)) = unicode.nfkc("{sign}").cut_text("\u{2044}") else continue
    if numerator.is_empty() { continue }
    typed = "{numerator}/{denominator}"
    expect are_same("Lot {sign}", "Lot {typed}") and are_same("Lot 12{sign}", "Lot 12 {typed}")
    expect not are_same("Lot 12{sign}", "Lot 12{typed}")
    count += 1
  }

  expect count == 20
}

// ## Whole titles, in which the marks meet each other

// `plain` is how NOTES.md reads a piece.
table Piece  | written: Str | plain: Str {
  letter     | "a"          | "a"
  one        | "1"          | "1"
  two        | "2"          | "2"
  slash      | "/"          | "/"
  half       | "½"          | " 1/2"
  space      | " "          | " "
  invisible  | "\u{200b}"   | ""
  hyphen     | "-"          | "-"
  long_dash  | "—"          | "-"
  apostrophe | "'"          | "'"
  acute      | "´"          | "'"
  grave      | "`"          | "'"
}

// It keeps a gap only between two digits, and just the first dash of a run.
fn plain_reading(pieces: [Piece]) -> Text {
  var reading = ""
  for word in pieces.map(piece => piece.plain).join("").words() {
    if reading.bytes.last()?.is_digit() == true and word[0].is_digit() { reading.add(" ") }
    reading.add(word)
  }

  while reading.contains("--") { reading = reading.replace("--", "-") }
  reading
}

fn written(pieces: [Piece]) -> Text { pieces.map(piece => piece.written).join("") }

test "two titles are the same just if they read the same" (start: List<Piece>, end: List<Piece>) {
  title = start + end
  expect are_same(written(title), plain_reading(title))
  for piece in Piece.all {
    other = start + [piece] + end
    expect are_same(written(title), written(other))
      == (plain_reading(title) == plain_reading(other))
  }
}
