// These tests run the real main on a simulated machine.
import csv
import json
import server/scenarios { CommandResult, check_all_or_nothing, read_file, run_command, write_file }
import ./helpers { Typing }
import ./source { Synonyms }

const inputs = "--theirs t.csv --ours o.csv --mapping m.json --rules r.json"
const header = "their_part,our_part,relation,ours_blocked_by,theirs_blocked_by,unchecked,details\n"

// One catalog, and the members of its mapping other than "part".
data Maker { rows: Text, layout: Text }

fn Maker.json(self) -> Text { `{"part": "no", ` + @layout + "}" }

fn compare(theirs: Maker, ours: Maker, seal_rules: Str, options: Str = "") -> CommandResult {
  write_file("t.csv", theirs.rows)
  write_file("o.csv", ours.rows)
  write_file("r.json", `{"seal": [` + seal_rules + "]}")
  write_file("m.json", `{"theirs": ` + theirs.json() + `, "ours": ` + ours.json() + "}")
  run_command("{inputs} {options}")
}

const bore_rule = `{"attribute": "bore", "must": "fit_within", "unit": "mm"}`

fn bores(rows: Str) -> Maker {
  Maker { rows: "no,d\n{rows}", layout: `"attributes": {"bore": {"column": "d", "unit": "mm"}}` }
}

fn bores_and_tolerances(rows: Str, synonyms: Str = `{}`) -> Maker {
  layout = `
    "attributes": {"bore": {
      "patterns": ["{ID} {Tol}", "{ID}"], "unit": "mm", "general_tolerance": "±0.1 mm", "synonyms":
    `
  Maker { rows: "no,ID,Tol\n{rows}", layout: layout + synonyms + "}}" }
}

test "their N/A doesn't take the general tolerance, as a blank does" with scenarios {
  theirs = bores_and_tolerances(
    "T1,25,N/A\nT2,25,n.a.\nT3,25,NA\nT4,25,\nT5,25,-\nT6,25,NULL\nT7,25,not applicable\n"
  )
  scenarios.run(main, autostart: false, () => {
    run = compare(theirs, bores("K1,25 ±0.1\n"), bore_rule)
    expect run.stdout == header + """
      T1,K1,near_miss,bore,bore,,bore: unreadable in theirs
      T2,K1,near_miss,bore,bore,,bore: unreadable in theirs
      T3,K1,near_miss,bore,bore,,bore: unreadable in theirs
      T4,K1,equivalent,,,,
      T5,K1,equivalent,,,,
      T6,K1,equivalent,,,,
      T7,K1,equivalent,,,,

      """
    expect run.exit_code == 1
    expect run.stderr.starts_with(
      "crossref: t.csv: line 2: T1: bore: \"25 | N/A\" has a cell whose value isn't known\n"
    )
  })
}

test "our N/A doesn't take the general tolerance" with scenarios {
  scenarios.run(main, autostart: false, () => {
    run = compare(bores("T1,25 ±0.2\n"), bores_and_tolerances("K1,25,n/a\nK2,25,\n"), bore_rule)
    expect run.stdout == header + """
      T1,K2,ours_replaces_theirs,,bore,,bore: theirs (24.8 to 25.2 mm) isn't within ours (24.9 to 25.1 mm)
      T1,K1,near_miss,bore,bore,,bore: unreadable in ours

      """
    expect run.exit_code == 1 and run.stderr.contains("K1")
  })
}

test "a seal with N/A for its hot rating isn't compared only when cold" with scenarios {
  theirs = Maker {
    rows: "no,Cold,Hot\nT1,10,N/A\nT2,10,-\n",
    layout: `
      "attributes": {"pressure": {
        "patterns": ["{Cold} @ 20 C; {Hot} @ 100 C", "{Cold} @ 20 C"], "unit": "bar"}}
      `,
  }

  ours = Maker {
    rows: "no,p\nK1,10 @ 20 C\n",
    layout: `"attributes": {"pressure": {"column": "p", "unit": "bar"}}`,
  }

  pressure_rule = `{"attribute": "pressure", "must": "meet_or_exceed", "unit": "bar"}`
  scenarios.run(main, autostart: false, () => {
    run = compare(theirs, ours, pressure_rule)
    expect run.stdout == header + """
      T1,K1,near_miss,pressure,pressure,,pressure: unreadable in theirs
      T2,K1,equivalent,,,,

      """
    expect run.exit_code == 1 and run.stderr.contains("T1")
  })
}

test "N/A by itself is a missing value, with no default and no warning" with scenarios {
  theirs = Maker {
    rows: "no,Compound,RPM\nT1,N/A,3000\nT2,,N/A\n",
    layout: `
      "attributes": {
        "material": {"patterns": ["{Compound}", "NBR"]}, "speed": {"column": "RPM", "unit": "rpm"}}
      `,
  }

  ours = Maker {
    rows: "no,m,n\nK1,NBR,3000\n",
    layout: `"attributes": {"material": {"column": "m"}, "speed": {"column": "n", "unit": "rpm"}}`,
  }

  seal_rules = `
    {"attribute": "material", "must": "equal"},
    {"attribute": "speed", "must": "meet_or_exceed", "unit": "rpm", "required": false}
    `
  scenarios.run(main, autostart: false, () => {
    run = compare(theirs, ours, seal_rules)
    expect run.stdout == header + """
      T1,K1,near_miss,material,material,,material: missing from theirs
      T2,K1,equivalent,,,speed,

      """
    expect run.exit_code == 0 and run.stderr.lines().size == 1
  })
}

test "a blank synonym makes N/A a blank" with scenarios {
  theirs = bores_and_tolerances("T1,25,N/A\n", `{"N/A": ""}`)
  scenarios.run(main, autostart: false, () => {
    run = compare(theirs, bores("K1,25 ±0.1\n"), bore_rule)
    expect run.exit_code == 0 and run.stdout == header + "T1,K1,equivalent,,,,\n"
  })
}

test "a cell whose synonym is null doesn't take the general tolerance" with scenarios {
  theirs = bores_and_tolerances(
    "T1,25,auf Anfrage\nT2,auf Anfrage,\nT3,25,-\nT4,25,\n",
    `{"auf Anfrage": null, "-": null}`,
  )
  scenarios.run(main, autostart: false, () => {
    run = compare(theirs, bores("K1,25 ±0.1\n"), bore_rule)
    expect run.stdout == header + """
      T1,K1,near_miss,bore,bore,,bore: unreadable in theirs
      T2,K1,near_miss,bore,bore,,bore: missing from theirs
      T3,K1,near_miss,bore,bore,,bore: unreadable in theirs
      T4,K1,equivalent,,,,

      """
    expect run.exit_code == 1 and run.stderr.contains("T3")
  })
}

// The ways in which a mapping can stand in for a blank in column b. Column a has the `known` cell.
table Fallback      | known: Str | patterns: Str {
  general_tolerance | "25"       | `["{a} {b}", "{a}"]`
  usual_size        | ""         | `["{b}", "25 ±0.1"]`
  cold_rating       | "10"       | `["{a} @ 20 C; {b} @ 100 C", "{a} @ 20 C"]`
  derating          | "10"       | `["{a} @ 20 C; {b} @ 100 C", "{a}"]`
  shorter_word      | "NBR"      | `["{a} {b}", "{a}"]`
  usual_word        | ""         | `["{b}", "NBR"]`
  shorter_family    | "seal"     | `["{a} {b}", "{a}"]`
  usual_family      | ""         | `["{b}", "seal"]`
}

fn Fallback.rule(self) -> Text {
  `{"attribute": "x", ` + match self {
    :general_tolerance | :usual_size => `"must": "fit_within", "unit": "mm"}`
    :cold_rating | :derating => `"must": "meet_or_exceed", "unit": "bar"}`
    :shorter_word | :usual_word | :shorter_family | :usual_family => `"must": "equal"}`
  }
}

// A catalog of one part, with `cell` in column b.
fn Fallback.maker(self, cell: Str, synonyms: Synonyms = Map()) -> Maker {
  entry = "\{\"patterns\": {@patterns}, \"synonyms\": {json.encode(synonyms)}" + match self {
    :general_tolerance | :usual_size => `, "unit": "mm", "general_tolerance": "±0.1 mm"}`
    :cold_rating => `, "unit": "bar"}`
    :derating => `, "unit": "bar", "derating": "1 @ 20 C; 0.5 @ 100 C"}`
    :shorter_word | :usual_word | :shorter_family | :usual_family => "}"
  }

  layout = if self is :shorter_family | :usual_family {
    `"attributes": {"x": {"patterns": ["NBR"]}}, "family": ` + entry
  } else {
    `"attributes": {"x": ` + entry + "}"
  }

  Maker { rows: "no,a,b\nP1,{@known},{cell}\n", layout }
}

// Compares a part that has the cell with one that's the same, but for a blank in its place.
fn Fallback.compare_with_blank(
  self,
  cell: Str,
  is_ours: Bool,
  synonyms: Synonyms = Map(),
) -> CommandResult {
  (with_cell, with_blank) = (@maker(cell, synonyms), @maker(""))
  if is_ours {
    compare(with_blank, with_cell, @rule())
  } else {
    compare(with_cell, with_blank, @rule())
  }
}

fn offers_a_part(run: CommandResult) -> Bool {
  csv.rows(run.stdout, ',')[1..].any(row => row[2] != "near_miss" and row[2] != "no_match")
}

test "no fallback stands for N/A, however it's typed and wherever it is" (typing: Typing)
    with scenarios {
  set_time_limit(120s)
  (fallback, is_ours) = (each(Fallback.all), each(false, true))
  cell = typing.of_letters("na")
  scenarios.run(main, autostart: false, () => {
    run = fallback.compare_with_blank(cell, is_ours)
    expect not offers_a_part(run)

    undecided = fallback.compare_with_blank("TBD", is_ours)
    expect run == CommandResult { ..undecided, stderr: undecided.stderr.replace("TBD", cell) }
  })
}

test "each fallback stands for a blank, and for what's typed in place of one" with scenarios {
  (fallback, is_ours) = (each(Fallback.all), each(false, true))
  scenarios.run(main, autostart: false, () => {
    for cell in ["", "-", "NULL", "NaN", "not applicable", "not specified", "unspecified"] {
      run = fallback.compare_with_blank(cell, is_ours)
      expect run.exit_code == 0 and run.stdout == header + "P1,P1,equivalent,,,,\n"
    }
  })
}

test "a null synonym makes any cell act as TBD does, and a blank one as a blank" with scenarios {
  (fallback, is_ours) = (each(Fallback.all), each(false, true))
  scenarios.run(main, autostart: false, () => {
    undecided = fallback.compare_with_blank("TBD", is_ours)
    blank = fallback.compare_with_blank("", is_ours)
    for cell in ["auf Anfrage", "0.1", "", "-", "NULL", "N/A", "TBD"] {
      run = fallback.compare_with_blank(cell, is_ours, Map.of_pairs([(cell, none)]))
      expect not offers_a_part(run)
      expect run == CommandResult { ..undecided, stderr: undecided.stderr.replace("TBD", cell) }
      expect fallback.compare_with_blank(cell, is_ours, Map.of_pairs([(cell, "")])) == blank
    }
  })
}

const offers_header = "their_part,our_part,relation,remarks\n"

// Expects just these offers, and a warning for each of the `unreadable` parts and no other.
fn expect_offers(theirs: Maker, ours: Maker, rule: Str, offers: [Str], unreadable: [Str]) {
  var expected: Text = offers_header
  for row in theirs.rows.lines()[1..] {
    part = row.cut(',').0
    expected.add(
      "{offers.first_where(offer => offer.cut(',').0 == part) else "{part},,no_offer"},\n"
    )
  }

  run = compare(theirs, ours, rule, "--offers")
  expect run.stdout == expected
  expect run.exit_code == if unreadable.is_empty() { 0 } else { 1 }
  expect run.stderr.lines().size == unreadable.size + 1
  expect unreadable.all(part => run.stderr.contains(": {part}: "))
}

test "a dash with punctuation takes the general tolerance, and no other mark does" with scenarios {
  theirs = bores_and_tolerances("T1,25,'-\nT2,25,TBD!\nT3,25,+\nT4,25,#I/T\n")
  scenarios.run(main, autostart: false, () => {
    expect_offers(
      theirs,
      bores("K1,25 ±0.1\n"),
      bore_rule,
      ["T1,K1,equivalent"],
      ["T2", "T3", "T4"],
    )
  })
}
