fn are_same(title: Str, other: Str) -> Bool { title_key(title) == title_key(other) }

test are_same {
  "Paving contract", " PAVING  CONTRACT "    => true
  "Paving contract", "Pav\u{ad}ing contract" => true
  "Budget FY 2026 - 27", "Budget FY2026-27"  => true
  "Caf\u{e9} license", "Cafe\u{301} license" => true
  "Lots 1 2", "Lots 1\u{a0} \u{200b}2"       => true
  "Lots 12", "Lots 1\u{200b}2"               => true
  "Lots 12", "Lots 1 2"                      => false
  "Permit 1 23", "Permit 12 3"               => false
  "Permit 1.2", "Permit 12"                  => false
  "Paving contract", "Paving contracts"      => false
}

table Gap         | text: Str {
  space           | " "
  tab             | "\t"
  line_break      | "\n"
  no_break        | "\u{a0}"
  thin            | "\u{2009}"
  ideographic     | "\u{3000}"
  zero_width      | "\u{200b}"
  byte_order_mark | "\u{feff}"
}

test "no spacing after a word makes a new title" (start: Text, gaps: List<Gap>, end: Text) {
  spacing = gaps.map(gap => gap.text).join("")
  expect are_same("{start}Map{spacing}{end}", "{start}Map {end}")
}

// What a plain keyboard types, and what a phone, a word processor or a PDF may have in its place.
table Mark   | typed: Str | typeset: Str {
  apostrophe | "'"        | "‘’‚‛′ʼ＇"
  quote      | "\""       | "“”„\u{201f}\u{2033}\u{ff02}"
  hyphen     | "-"        | "‐‑‒–—―−﹣－"
  dots       | "..."      | "…"
  ampersand  | "&"        | "＆﹠"
  number     | "No"       | "№"
}

test "no typesetting of a mark makes a new title" (start: Text, mark: Mark, end: Text) {
  for char in mark.typeset.chars {
    expect are_same("{start}Map{char}Lot{end}", "{start}Map{mark.typed}Lot{end}")
  }

  for other in Mark.all {
    expect are_same("{start}Map{mark.typed}Lot{end}", "{start}Map{other.typed}Lot{end}")
      == (other == mark)
  }
}
