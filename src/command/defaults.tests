// A mapping's defaults stand for a blank, but never for a value that isn't known.
import csv
import json
import server/scenarios { CommandResult }
import ../helpers { Typing }
import ../source { Synonyms }
import ./inputs { Inputs, Maker, bore_rule, header, offers_header }

with scenarios

// A bore that's joined from the columns ID and Tol, or has the general tolerance if Tol is blank.
fn bore_attribute(synonyms: Str = `{}`) -> Text {
  `"bore": {"patterns": ["{ID} {Tol}", "{ID}"], "unit": "mm", "general_tolerance": "±0.1 mm", `
    + "\"synonyms\": {synonyms}}"
}

// The ways in which a mapping can stand in for a blank in column b. Column a has the `known` cell.
table Fallback      | known: Str | patterns: Str {
  general_tolerance | "25"       | `["{a} {b}", "{a}"]`
  usual_size        | ""         | `["{b}", "25 ±0.1"]`
  cold_rating       | "10"       | `["{a} @ 20 C; {b} @ 100 C", "{a} @ 20 C"]`
  derating          | "10"       | `["{a} @ 20 C; {b} @ 100 C", "{a}"]`
  shorter_word      | "NBR"      | `["{a} {b}", "{a}"]`
  usual_word        | ""         | `["{b}", "NBR"]`
  shorter_family    | "seal"     | `["{a} {b}", "{a}"]`
  usual_family      | ""         | `["{b}", "seal"]`
}

fn Fallback.rule(self) -> Text {
  `{"attribute": "x", ` + match self {
    :general_tolerance | :usual_size => `"must": "fit_within", "unit": "mm"}`
    :cold_rating | :derating => `"must": "meet_or_exceed", "unit": "bar"}`
    :shorter_word | :usual_word | :shorter_family | :usual_family => `"must": "equal"}`
  }
}

// A catalog of one part, with `cell` in column b.
fn Fallback.maker(self, cell: Str, synonyms: Synonyms = Map()) -> Maker {
  entry = "\{\"patterns\": {@patterns}, \"synonyms\": {json.encode(synonyms)}" + match self {
    :general_tolerance | :usual_size => `, "unit": "mm", "general_tolerance": "±0.1 mm"}`
    :cold_rating => `, "unit": "bar"}`
    :derating => `, "unit": "bar", "derating": "1 @ 20 C; 0.5 @ 100 C"}`
    :shorter_word | :usual_word | :shorter_family | :usual_family => "}"
  }

  rows = "no,a,b\nP1,{@known},{cell}\n"
  if self is :shorter_family | :usual_family {
    Maker(rows, `"x": {"patterns": ["NBR"]}`, settings: `"family": ` + entry)
  } else {
    Maker(rows, `"x": ` + entry)
  }
}

// Compares a part that has the cell with one that's the same, but for a blank in its place.
fn Fallback.compare_with_blank(
  self,
  cell: Str,
  is_ours: Bool,
  synonyms: Synonyms = Map(),
) -> CommandResult {
  (with_cell, with_blank) = (@maker(cell, synonyms), @maker(""))
  if is_ours {
    Inputs(with_blank, with_cell, @rule()).run()
  } else {
    Inputs(with_cell, with_blank, @rule()).run()
  }
}

fn offers_a_part(run: CommandResult) -> Bool {
  csv.rows(run.stdout, ',')[1..].any(row => row[2] != "near_miss" and row[2] != "no_match")
}

test "their N/A doesn't take the general tolerance, as a blank does" {
  theirs = Maker(
    "no,ID,Tol\nT1,25,N/A\nT2,25,n.a.\nT3,25,NA\nT4,25,\nT5,25,-\nT6,25,NULL\nT7,25,not applicable\n",
    bore_attribute(),
  )
  run = Inputs(theirs, Maker("no,bore\nK1,25 ±0.1\n"), bore_rule).run()
  expect run.stdout == header + """
    T1,K1,near_miss,bore,bore,,bore: unreadable in theirs
    T2,K1,near_miss,bore,bore,,bore: unreadable in theirs
    T3,K1,near_miss,bore,bore,,bore: unreadable in theirs
    T4,K1,equivalent,,,,
    T5,K1,equivalent,,,,
    T6,K1,equivalent,,,,
    T7,K1,equivalent,,,,

    """
  expect run.exit_code == 1
  expect run.stderr.starts_with(
    "crossref: t.csv: line 2: T1: bore: \"25 | N/A\" has a cell whose value isn't known\n"
  )
}

test "our N/A doesn't take the general tolerance" {
  ours = Maker("no,ID,Tol\nK1,25,n/a\nK2,25,\n", bore_attribute())
  run = Inputs(Maker("no,bore\nT1,25 ±0.2\n"), ours, bore_rule).run()
  expect run.stdout == header + """
    T1,K2,ours_replaces_theirs,,bore,,bore: theirs (24.8 to 25.2 mm) isn't within ours (24.9 to 25.1 mm)
    T1,K1,near_miss,bore,bore,,bore: unreadable in ours

    """
  expect run.exit_code == 1 and run.stderr.contains("K1")
}

test "a dash with punctuation takes the general tolerance, and no other mark does" {
  theirs = Maker("no,ID,Tol\nT1,25,'-\nT2,25,TBD!\nT3,25,+\nT4,25,#I/T\n", bore_attribute())
  inputs = Inputs(theirs, Maker("no,bore\nK1,25 ±0.1\n"), bore_rule)
  inputs.expect_offers(["T1,K1,equivalent"], ["T2", "T3", "T4"])
}

test "a blank synonym makes N/A a blank" {
  theirs = Maker("no,ID,Tol\nT1,25,N/A\n", bore_attribute(`{"N/A": ""}`))
  run = Inputs(theirs, Maker("no,bore\nK1,25 ±0.1\n"), bore_rule).run()
  expect run.exit_code == 0 and run.stdout == header + "T1,K1,equivalent,,,,\n"
}

test "a cell whose synonym is null doesn't take the general tolerance" {
  theirs = Maker(
    "no,ID,Tol\nT1,25,auf Anfrage\nT2,auf Anfrage,\nT3,25,-\nT4,25,\n",
    bore_attribute(`{"auf Anfrage": null, "-": null}`),
  )
  run = Inputs(theirs, Maker("no,bore\nK1,25 ±0.1\n"), bore_rule).run()
  expect run.stdout == header + """
    T1,K1,near_miss,bore,bore,,bore: unreadable in theirs
    T2,K1,near_miss,bore,bore,,bore: missing from theirs
    T3,K1,near_miss,bore,bore,,bore: unreadable in theirs
    T4,K1,equivalent,,,,

    """
  expect run.exit_code == 1 and run.stderr.contains("T3")
}

test "a seal with N/A for its hot rating isn't compared only when cold" {
  theirs = Maker(
    "no,Cold,Hot\nT1,10,N/A\nT2,10,-\n",
    `"pressure": {"patterns": ["{Cold} @ 20 C; {Hot} @ 100 C", "{Cold} @ 20 C"], "unit": "bar"}`,
  )
  ours = Maker("no,pressure\nK1,10 @ 20 C\n")
  pressure_rule = `{"attribute": "pressure", "must": "meet_or_exceed", "unit": "bar"}`
  run = Inputs(theirs, ours, pressure_rule).run()
  expect run.stdout == header + """
    T1,K1,near_miss,pressure,pressure,,pressure: unreadable in theirs
    T2,K1,equivalent,,,,

    """
  expect run.exit_code == 1 and run.stderr.contains("T1")
}

test "N/A by itself is a missing value, with no default and no warning" {
  theirs = Maker(
    "no,Compound,RPM\nT1,N/A,3000\nT2,,N/A\n",
    `"material": {"patterns": ["{Compound}", "NBR"]}, "speed": {"column": "RPM", "unit": "rpm"}`,
  )
  ours = Maker("no,material,speed\nK1,NBR,3000\n")
  seal_rules = `
    {"attribute": "material", "must": "equal"},
    {"attribute": "speed", "must": "meet_or_exceed", "unit": "rpm", "required": false}
    `
  run = Inputs(theirs, ours, seal_rules).run()
  expect run.stdout == header + """
    T1,K1,near_miss,material,material,,material: missing from theirs
    T2,K1,equivalent,,,speed,

    """
  expect run.exit_code == 0 and run.stderr.lines().size == 1
}

test "a default stands for a stroke in brackets, but not for a ditto mark or an error" {
  their_rows = `
    no,x
    T1,(-)
    T2,./.
    T3,"-""-"
    T4,"""..."""
    T5,!
    T6,NULL*
    T7,(#REF!)
    T8,Na+
    T9,Err:502
    `
  theirs = Maker(their_rows, `"x": {"patterns": ["{x}", "NBR"]}`)
  inputs =
    Inputs(theirs, Maker("no,x\nK1,NBR\nK2,!\nK3,Na+\n"), `{"attribute": "x", "must": "equal"}`)
  run = inputs.run("--max-blockers 0 --offers")
  expect run.exit_code == 0
  expect run.stdout == offers_header + """
    T1,K1,equivalent,
    T2,K1,equivalent,
    T3,,no_offer,
    T4,,no_offer,
    T5,K2,equivalent,
    T6,,no_offer,
    T7,,no_offer,
    T8,K3,equivalent,
    T9,,no_offer,

    """
}

test "no fallback stands for N/A, however it's typed and wherever it is" (typing: Typing) {
  set_time_limit(120s)
  (fallback, is_ours) = (each(Fallback.all), each(false, true))
  cell = typing.of_letters("na")
  run = fallback.compare_with_blank(cell, is_ours)
  expect not offers_a_part(run)

  undecided = fallback.compare_with_blank("TBD", is_ours)
  expect run == CommandResult { ..undecided, stderr: undecided.stderr.replace("TBD", cell) }
}

test "each fallback stands for a blank, and for what's typed in place of one" {
  (fallback, is_ours) = (each(Fallback.all), each(false, true))
  for cell in ["", "-", "NULL", "NaN", "not applicable", "not specified", "unspecified"] {
    run = fallback.compare_with_blank(cell, is_ours)
    expect run.exit_code == 0 and run.stdout == header + "P1,P1,equivalent,,,,\n"
  }
}

test "a null synonym makes any cell act as TBD does, and a blank one as a blank" {
  (fallback, is_ours) = (each(Fallback.all), each(false, true))
  undecided = fallback.compare_with_blank("TBD", is_ours)
  blank = fallback.compare_with_blank("", is_ours)
  for cell in ["auf Anfrage", "0.1", "", "-", "NULL", "N/A", "TBD"] {
    run = fallback.compare_with_blank(cell, is_ours, Map.of_pairs([(cell, none)]))
    expect not offers_a_part(run)
    expect run == CommandResult { ..undecided, stderr: undecided.stderr.replace("TBD", cell) }
    expect fallback.compare_with_blank(cell, is_ours, Map.of_pairs([(cell, "")])) == blank
  }
}
