fn text_of(patterns: [Text], cells: [Text]) -> Text? {
  Source.of_patterns(patterns, Map()).text(cells, Marks {})
}

test "a pattern joins columns" {
  expect Source.of_patterns([`{d} {up}/{low} um`, `{d}`], Map()).columns == ["d", "up", "low"]
  expect text_of([`{d} {up}/{low} um`], [" 25 ", "0", "-10"]) == "25 0/-10 um"
  expect text_of(["NBR"], []) == "NBR"
  expect text_of([" "], []) is none
  expect text_of([`{d`], []) fails Invalid { .. }
}

test "the pattern is chosen by which cells are filled, and none of them is dropped" {
  patterns: List<Text> = [`{a} @ 20 C; {b} @ 80 C; {c} @ 120 C`, `{a} @ 20 C`]
  expect text_of(patterns, ["9", "", "-"]) == "9 @ 20 C"
  expect text_of(patterns, ["9", "", "n/a"]) fails Unreadable { .. }
  expect text_of(patterns, ["", "", ""]) is none
  expect text_of(patterns, ["9", "", "4"]) fails Unreadable { .. }
  expect text_of([`{d} {tolerance}`], ["", "0.1"]) fails Unreadable { .. }
}

test "a placeholder is a missing value" {
  expect text_of([`{a}`], [each("", " \u{a0}", "-", "—", "??", "N/A", "TBD", "#REF!")]) is none
}

test "a word that only looks like a placeholder is a value" {
  word = each("NA49", "N", "none", "0", "-2RS", "?a", "unknown 2", "+")
  expect text_of([`{a}`], [word]) == word
}

test "synonyms come before placeholders and number marks" {
  synonyms: Synonyms = Map.of_pairs([("-", "open"), ("ask", ""), ("P6", "0/-0.008")])
  source = Source.of_column("a", synonyms)
  expect source.text(["-"], Marks {}) == "open"
  expect source.text(["ask"], Marks {}) is none
  expect source.text(["P6"], Marks { decimal: "," }) == "0/-0.008"
  expect source.text(["0,5"], Marks { decimal: "," }) == "0.5"
}

test "a null synonym is matched as others are, by the whole cell and its case" {
  synonyms: Synonyms = Map.of_pairs([("k.A.", none), ("0,5", none), ("ask", "k.A.")])
  source = Source.of_column("a", synonyms)
  expect source.text([each("k.A.", " k.A.\u{a0}", "0,5")], Marks { decimal: "," }) is none
  expect source.text(["ask"], Marks {}) == "k.A."

  other = each("K.A.", "kA", "k.A. 2")
  expect source.text([other], Marks {}) == other
}
