// Two catalogs that have no value haven't agreed on one, whatever they write in its place.
import server/scenarios
import ./inputs { Inputs, Maker, header, seals }

with scenarios

// This is written out apart from the program's list, so that a word can't be lost from that.
const ways_to_say_nothing: List<Text> = [
  "",
  " ",
  "\u{a0}",
  "-",
  "---",
  "\u{2010}",
  "\u{2013}",
  "\u{2014}",
  "\u{2015}",
  "\u{2212}",
  "?",
  "??",
  ".",
  "...",
  "…",
  "*",
  "N/A",
  "N.A.",
  "N.A",
  "NA",
  "NaN",
  "NULL",
  "TBA",
  "TBC",
  "TBD",
  "Unknown",
  "Unspecified",
  "Not applicable",
  "Not available",
  "Not specified",
  "On request",
  "#N/A",
  "#NAME?",
  "#REF!",
  "#VALUE!",
  "#DIV/0!",
  "#NUM!",
  "#NULL!",
  "#SPILL!",
  "#CALC!",
  "\u{ff0d}",
  "- -",
  "n/a.",
  "T.B.D.",
  "not\u{a0}specified",
  "#ERROR!",
  "#BEZUG!",
  "#NV",
  "Err:502",
  "#####",
]

test "two catalogs that have the same placeholder don't agree on a required word" {
  var their_rows = "", our_rows = "", expected: Text = header
  cells = ways_to_say_nothing.flat_map(cell => [cell, cell.lower_ascii(), " {cell.upper_ascii()} "])
  for i, cell in cells {
    // Sizes and ratings differ from row to row, so only parts with the same number are near.
    their_rows.add("T{i},{i + 1} mm ±0.1,{i} bar,{cell}\n")
    our_rows.add("S{i},{i + 1} ±0.1,{i},{cell}\n")
    expected.add("T{i},S{i},near_miss,color,color,,color: missing from both\n")
  }

  var inputs = seals(their_rows, our_rows)
  inputs.rules = inputs.rules.replace(`"required": false`, `"required": true`)
  run = inputs.run()
  expect run.exit_code == 0 and run.stdout == expected
}

test "two catalogs don't agree on a placeholder that has punctuation" {
  cells = [
    `N\A`,
    "TBD!",
    `"N/A,"`,
    "'N/A",
    `"""N/A"""`,
    "“TBD”",
    "on request!",
    "'-",
    "#Н/Д",
    "#I/T",
    "#2",
    "+",
    "#B",
    "TBD:",
  ]

  var their_rows = "no,x\n", our_rows = "no,x\n"
  for i, cell in cells {
    their_rows.add("T{i + 1},{cell}\n")
    our_rows.add("K{i + 1},{cell}\n")
  }

  attributes = `"x": {"column": "x", "synonyms": {"#B": "brass"}}`
  (theirs, ours) = (Maker(their_rows, attributes), Maker(our_rows, attributes))
  offers = ["T11,K11,equivalent", "T12,K12,equivalent", "T13,K13,equivalent"]
  Inputs(theirs, ours, `{"attribute": "x", "must": "equal"}`).expect_offers(offers, [])
}

test "two catalogs agree on a maker's own word unless its synonym is null" {
  attributes = `"spring": {"column": "Spring", "synonyms": {"k.A.": null}}`
  theirs = Maker("no,Spring\nT1,k.A.\nT2,none\n", attributes)
  ours = Maker("no,Spring\nK1,k.A.\nK2,none\n", attributes)
  run = Inputs(theirs, ours, `{"attribute": "spring", "must": "equal"}`).run()
  expect run.stdout == header + """
    T1,K1,near_miss,spring,spring,,spring: missing from both
    T1,K2,near_miss,spring,spring,,spring: missing from theirs
    T2,K2,equivalent,,,,
    T2,K1,near_miss,spring,spring,,spring: missing from ours

    """
  expect run.exit_code == 0
}
