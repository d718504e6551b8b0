// These tests run the real main on a simulated machine.
import csv
import json
import server/scenarios { CommandResult, check_all_or_nothing, read_file, run_command, write_file }
import ./helpers { Typing }
import ./source { Synonyms }

const rules = `
  {"seal": [
    {"attribute": "shaft", "must": "fit_within", "unit": "mm"},
    {"attribute": "pressure", "must": "meet_or_exceed", "unit": "bar"},
    {"attribute": "color", "must": "equal", "required": false}
  ]}
  `

const layouts = `
  {"theirs": {"part": "No", "attributes": {
     "shaft": {"column": "ID", "unit": "in"},
     "pressure": {"column": "Rating", "unit": "psi"},
     "color": {"column": "Color"}}},
   "ours": {"part": "SKU", "attributes": {
     "shaft": {"column": "d", "unit": "mm"},
     "pressure": {"column": "p", "unit": "bar"},
     "color": {"column": "color"}}}}
  `

const inputs = "--theirs t.csv --ours o.csv --mapping m.json --rules r.json"
const header = "their_part,our_part,relation,ours_blocked_by,theirs_blocked_by,unchecked,details\n"

fn with_catalogs(their_rows: Str, our_rows: Str, scene: fn()) {
  scenarios.run(main, autostart: false, () => {
    write_file("r.json", rules)
    write_file("m.json", layouts)
    write_file("t.csv", "No,ID,Rating,Color\n{their_rows}")
    write_file("o.csv", "SKU,d,p,color\n{our_rows}")
    scene()
  })
}

test "each relation gets its row, closest first" with scenarios {
  ours =
    "near,25.4 ±0.03,9,red\nweak,25.4 ±0.0254,4,\nsame,25.4 ±0.0254,5,red\ntight,25.4 ±0.01,5,red"
  with_catalogs("T1,1 ±0.001,5 bar,red\nT2,2 ±0.001,,blue", ours, () => {
    expect run_command(inputs) == CommandResult {
      stdout: header + """
        T1,same,equivalent,,,,
        T1,tight,ours_replaces_theirs,,shaft,,shaft: theirs (25.3746 to 25.4254 mm) isn't within ours (25.39 to 25.41 mm)
        T1,weak,theirs_replaces_ours,pressure,,color,pressure: ours (4 bar) is below theirs (5 bar)
        T1,near,near_miss,shaft,pressure,,shaft: ours (25.37 to 25.43 mm) isn't within theirs (25.3746 to 25.4254 mm) | pressure: theirs (5 bar) is below ours (9 bar)
        T2,,no_match,,,,

        """,
      stderr: "crossref: their parts, by closest match: 1 equivalent, 0 ours_replaces_theirs, "
        + "0 theirs_replaces_ours, 0 near_miss, 1 no_match\n",
    }
  })
}

test "the last digit decides, however far out it is" with scenarios {
  zeros = "0".repeat(each(0, 12, 18, 40))
  ours = "same,25.4..25.4254{zeros}0,5,red\nloose,25.4..25.4254{zeros}1,5,red"
  with_catalogs("T1,1 +0.001/-0,5 bar,red", ours, () => {
    [_, same, loose] = run_command(inputs).stdout.lines() else panic("there are two pairs")
    expect same == "T1,same,equivalent,,,,"
    expect loose.starts_with("T1,loose,theirs_replaces_ours,shaft,,,")
  })
}

test "a part number with a comma or a quote stays in its own column" with scenarios {
  with_catalogs(`"T,1",1 ±0.001,5 bar,red`, `"1"" seal",25.4 ±0.0254,5,red`, () => {
    expect csv.rows(run_command(inputs).stdout, ',')[1]
      == ["T,1", `1" seal`, "equivalent", "", "", "", ""]
  })
}

test "two blank ratings are a near miss, unless none are wanted" with scenarios {
  with_catalogs("T1,1 ±0.001,N/A,red", "S1,25.4 ±0.0254,N/A,red", () => {
    expect run_command(inputs).stdout
      == header + "T1,S1,near_miss,pressure,pressure,,pressure: missing from both\n"
    expect run_command("{inputs} --max-blockers 0").stdout == header + "T1,,no_match,,,,\n"
  })
}

// This is written out apart from the program's list, so that a word can't be lost from that.
const ways_to_say_nothing: List<Text> = [
  "",
  " ",
  "\u{a0}",
  "-",
  "---",
  "\u{2010}",
  "\u{2013}",
  "\u{2014}",
  "\u{2015}",
  "\u{2212}",
  "?",
  "??",
  ".",
  "...",
  "…",
  "*",
  "N/A",
  "N.A.",
  "N.A",
  "NA",
  "NaN",
  "NULL",
  "TBA",
  "TBC",
  "TBD",
  "Unknown",
  "Unspecified",
  "Not applicable",
  "Not available",
  "Not specified",
  "On request",
  "#N/A",
  "#NAME?",
  "#REF!",
  "#VALUE!",
  "#DIV/0!",
  "#NUM!",
  "#NULL!",
  "#SPILL!",
  "#CALC!",
  "\u{ff0d}",
  "- -",
  "n/a.",
  "T.B.D.",
  "not\u{a0}specified",
  "#ERROR!",
  "#BEZUG!",
  "#NV",
  "Err:502",
  "#####",
]

test "two catalogs that have the same placeholder don't agree on a required word" with scenarios {
  var their_rows = "", our_rows = "", expected: Text = header
  cells = ways_to_say_nothing.flat_map(cell => [cell, cell.lower_ascii(), " {cell.upper_ascii()} "])
  for i, cell in cells {
    // Sizes and ratings differ from row to row, so only parts with the same number are near.
    their_rows.add("T{i},{i + 1} mm ±0.1,{i} bar,{cell}\n")
    our_rows.add("S{i},{i + 1} ±0.1,{i},{cell}\n")
    expected.add("T{i},S{i},near_miss,color,color,,color: missing from both\n")
  }

  with_catalogs(their_rows, our_rows, () => {
    write_file("r.json", rules.replace(`"required": false`, `"required": true`))
    run = run_command(inputs)
    expect run.exit_code == 0 and run.stdout == expected
  })
}

test "an unreadable cell blocks its part, and the exit code is 1" with scenarios {
  with_catalogs("T1,1 ±0.001,50,red", "S1,25.4 ±0.0254,high,red", () => {
    run = run_command(inputs)
    expect run.exit_code == 1
    expect run.stdout
      == header + "T1,S1,near_miss,pressure,pressure,,pressure: unreadable in ours\n"
    expect run.stderr.starts_with(
      "crossref: o.csv: line 2: S1: pressure: \"high\" isn't a number\n"
    )
  })
}

test "a part number can't run as a formula" with scenarios {
  with_catalogs("=cmd(),1,1,red", "", () => {
    expect run_command(inputs).stdout == header + `"'=cmd()","","no_match","","","",""` + "\n"
  })
}

test "a file that can't be used stops the run, and leaves the last report" with scenarios {
  with_catalogs("", "", () => {
    expect run_command("{inputs} -o x.csv").stdout == "" and read_file("x.csv") == header
    write_file("t.csv", "No,ID\n")
    expect run_command("{inputs} -o x.csv")
      == CommandResult { exit_code: 2, stderr: "crossref: t.csv: there's no column \"Rating\"\n" }
    expect read_file("x.csv") == header
    expect run_command(inputs.replace("r.json", "gone"))
      == CommandResult { exit_code: 2, stderr: "crossref: gone: no such file or folder\n" }
    expect run_command("{inputs} --max-blockers -1").exit_code == 2
  })
}

test "the report never overwrites an input" with scenarios {
  name = each("t.csv", "o.csv", "m.json", "r.json")
  with_catalogs("", "", () => {
    expect run_command("{inputs} -o ./{name}")
      == CommandResult { exit_code: 2, stderr: "crossref: --out would overwrite {name}\n" }
  })
}

test "a report that can't be saved makes the exit code 3" with scenarios {
  with_catalogs("", "", () => {
    expect run_command("{inputs} -o nowhere/x.csv").exit_code == 3
  })
}

test "whatever fails, the report is the old one or the new one" with scenarios {
  with_catalogs("T1,1 ±0.001,50,red", "S1,25.4 ±0.0254,4,red", () => {
    write_file("x.csv", "the old report")
    check_all_or_nothing("{inputs} -o x.csv")
  })
}

test "a damaged file never crashes the command" (position: u16, new_byte: u8?) with scenarios {
  name = each("t.csv", "o.csv", "m.json", "r.json")
  with_catalogs("T1,1-1/4 ±1/64,50 @ 70 F; 9 @ 200 F,red", "S1,31.75 h11,4 @ 0..99 C,red", () => {
    var bytes = scenarios.read_file_bytes(name) else panic("it was just written")
    index = Int(position) % bytes.size
    if new_byte is some(byte) { bytes[index] = byte } else { bytes.truncate(index) }
    write_file(name, bytes)
    expect run_command(inputs).exit_code <= 2
  })
}

// One catalog, and the members of its mapping other than "part".
data Maker { rows: Text, layout: Text }

fn Maker.json(self) -> Text { `{"part": "no", ` + @layout + "}" }

fn compare(theirs: Maker, ours: Maker, seal_rules: Str, options: Str = "") -> CommandResult {
  write_file("t.csv", theirs.rows)
  write_file("o.csv", ours.rows)
  write_file("r.json", `{"seal": [` + seal_rules + "]}")
  write_file("m.json", `{"theirs": ` + theirs.json() + `, "ours": ` + ours.json() + "}")
  run_command("{inputs} {options}")
}

const bore_rule = `{"attribute": "bore", "must": "fit_within", "unit": "mm"}`

fn bores(rows: Str) -> Maker {
  Maker { rows: "no,d\n{rows}", layout: `"attributes": {"bore": {"column": "d", "unit": "mm"}}` }
}

fn bores_and_tolerances(rows: Str, synonyms: Str = `{}`) -> Maker {
  layout = `
    "attributes": {"bore": {
      "patterns": ["{ID} {Tol}", "{ID}"], "unit": "mm", "general_tolerance": "±0.1 mm", "synonyms":
    `
  Maker { rows: "no,ID,Tol\n{rows}", layout: layout + synonyms + "}}" }
}

test "their N/A doesn't take the general tolerance, as a blank does" with scenarios {
  theirs = bores_and_tolerances(
    "T1,25,N/A\nT2,25,n.a.\nT3,25,NA\nT4,25,\nT5,25,-\nT6,25,NULL\nT7,25,not applicable\n"
  )
  scenarios.run(main, autostart: false, () => {
    run = compare(theirs, bores("K1,25 ±0.1\n"), bore_rule)
    expect run.stdout == header + """
      T1,K1,near_miss,bore,bore,,bore: unreadable in theirs
      T2,K1,near_miss,bore,bore,,bore: unreadable in theirs
      T3,K1,near_miss,bore,bore,,bore: unreadable in theirs
      T4,K1,equivalent,,,,
      T5,K1,equivalent,,,,
      T6,K1,equivalent,,,,
      T7,K1,equivalent,,,,

      """
    expect run.exit_code == 1
    expect run.stderr.starts_with(
      "crossref: t.csv: line 2: T1: bore: \"25 | N/A\" has a cell whose value isn't known\n"
    )
  })
}

test "our N/A doesn't take the general tolerance" with scenarios {
  scenarios.run(main, autostart: false, () => {
    run = compare(bores("T1,25 ±0.2\n"), bores_and_tolerances("K1,25,n/a\nK2,25,\n"), bore_rule)
    expect run.stdout == header + """
      T1,K2,ours_replaces_theirs,,bore,,bore: theirs (24.8 to 25.2 mm) isn't within ours (24.9 to 25.1 mm)
      T1,K1,near_miss,bore,bore,,bore: unreadable in ours

      """
    expect run.exit_code == 1 and run.stderr.contains("K1")
  })
}

test "a seal with N/A for its hot rating isn't compared only when cold" with scenarios {
  theirs = Maker {
    rows: "no,Cold,Hot\nT1,10,N/A\nT2,10,-\n",
    layout: `
      "attributes": {"pressure": {
        "patterns": ["{Cold} @ 20 C; {Hot} @ 100 C", "{Cold} @ 20 C"], "unit": "bar"}}
      `,
  }

  ours = Maker {
    rows: "no,p\nK1,10 @ 20 C\n",
    layout: `"attributes": {"pressure": {"column": "p", "unit": "bar"}}`,
  }

  pressure_rule = `{"attribute": "pressure", "must": "meet_or_exceed", "unit": "bar"}`
  scenarios.run(main, autostart: false, () => {
    run = compare(theirs, ours, pressure_rule)
    expect run.stdout == header + """
      T1,K1,near_miss,pressure,pressure,,pressure: unreadable in theirs
      T2,K1,equivalent,,,,

      """
    expect run.exit_code == 1 and run.stderr.contains("T1")
  })
}

test "N/A by itself is a missing value, with no default and no warning" with scenarios {
  theirs = Maker {
    rows: "no,Compound,RPM\nT1,N/A,3000\nT2,,N/A\n",
    layout: `
      "attributes": {
        "material": {"patterns": ["{Compound}", "NBR"]}, "speed": {"column": "RPM", "unit": "rpm"}}
      `,
  }

  ours = Maker {
    rows: "no,m,n\nK1,NBR,3000\n",
    layout: `"attributes": {"material": {"column": "m"}, "speed": {"column": "n", "unit": "rpm"}}`,
  }

  seal_rules = `
    {"attribute": "material", "must": "equal"},
    {"attribute": "speed", "must": "meet_or_exceed", "unit": "rpm", "required": false}
    `
  scenarios.run(main, autostart: false, () => {
    run = compare(theirs, ours, seal_rules)
    expect run.stdout == header + """
      T1,K1,near_miss,material,material,,material: missing from theirs
      T2,K1,equivalent,,,speed,

      """
    expect run.exit_code == 0 and run.stderr.lines().size == 1
  })
}

test "a blank synonym makes N/A a blank" with scenarios {
  theirs = bores_and_tolerances("T1,25,N/A\n", `{"N/A": ""}`)
  scenarios.run(main, autostart: false, () => {
    run = compare(theirs, bores("K1,25 ±0.1\n"), bore_rule)
    expect run.exit_code == 0 and run.stdout == header + "T1,K1,equivalent,,,,\n"
  })
}

test "a cell whose synonym is null doesn't take the general tolerance" with scenarios {
  theirs = bores_and_tolerances(
    "T1,25,auf Anfrage\nT2,auf Anfrage,\nT3,25,-\nT4,25,\n",
    `{"auf Anfrage": null, "-": null}`,
  )
  scenarios.run(main, autostart: false, () => {
    run = compare(theirs, bores("K1,25 ±0.1\n"), bore_rule)
    expect run.stdout == header + """
      T1,K1,near_miss,bore,bore,,bore: unreadable in theirs
      T2,K1,near_miss,bore,bore,,bore: missing from theirs
      T3,K1,near_miss,bore,bore,,bore: unreadable in theirs
      T4,K1,equivalent,,,,

      """
    expect run.exit_code == 1 and run.stderr.contains("T3")
  })
}

test "two catalogs agree on a maker's own word unless its synonym is null" with scenarios {
  layout = `"attributes": {"spring": {"column": "Spring", "synonyms": {"k.A.": null}}}`
  theirs = Maker { rows: "no,Spring\nT1,k.A.\nT2,none\n", layout }
  ours = Maker { rows: "no,Spring\nK1,k.A.\nK2,none\n", layout }
  scenarios.run(main, autostart: false, () => {
    run = compare(theirs, ours, `{"attribute": "spring", "must": "equal"}`)
    expect run.stdout == header + """
      T1,K1,near_miss,spring,spring,,spring: missing from both
      T1,K2,near_miss,spring,spring,,spring: missing from theirs
      T2,K2,equivalent,,,,
      T2,K1,near_miss,spring,spring,,spring: missing from ours

      """
    expect run.exit_code == 0
  })
}

// The ways in which a mapping can stand in for a blank in column b. Column a has the `known` cell.
table Fallback      | known: Str | patterns: Str {
  general_tolerance | "25"       | `["{a} {b}", "{a}"]`
  usual_size        | ""         | `["{b}", "25 ±0.1"]`
  cold_rating       | "10"       | `["{a} @ 20 C; {b} @ 100 C", "{a} @ 20 C"]`
  derating          | "10"       | `["{a} @ 20 C; {b} @ 100 C", "{a}"]`
  shorter_word      | "NBR"      | `["{a} {b}", "{a}"]`
  usual_word        | ""         | `["{b}", "NBR"]`
  shorter_family    | "seal"     | `["{a} {b}", "{a}"]`
  usual_family      | ""         | `["{b}", "seal"]`
}

fn Fallback.rule(self) -> Text {
  `{"attribute": "x", ` + match self {
    :general_tolerance | :usual_size => `"must": "fit_within", "unit": "mm"}`
    :cold_rating | :derating => `"must": "meet_or_exceed", "unit": "bar"}`
    :shorter_word | :usual_word | :shorter_family | :usual_family => `"must": "equal"}`
  }
}

// A catalog of one part, with `cell` in column b.
fn Fallback.maker(self, cell: Str, synonyms: Synonyms = Map()) -> Maker {
  entry = "\{\"patterns\": {@patterns}, \"synonyms\": {json.encode(synonyms)}" + match self {
    :general_tolerance | :usual_size => `, "unit": "mm", "general_tolerance": "±0.1 mm"}`
    :cold_rating => `, "unit": "bar"}`
    :derating => `, "unit": "bar", "derating": "1 @ 20 C; 0.5 @ 100 C"}`
    :shorter_word | :usual_word | :shorter_family | :usual_family => "}"
  }

  layout = if self is :shorter_family | :usual_family {
    `"attributes": {"x": {"patterns": ["NBR"]}}, "family": ` + entry
  } else {
    `"attributes": {"x": ` + entry + "}"
  }

  Maker { rows: "no,a,b\nP1,{@known},{cell}\n", layout }
}

// Compares a part that has the cell with one that's the same, but for a blank in its place.
fn Fallback.compare_with_blank(
  self,
  cell: Str,
  is_ours: Bool,
  synonyms: Synonyms = Map(),
) -> CommandResult {
  (with_cell, with_blank) = (@maker(cell, synonyms), @maker(""))
  if is_ours {
    compare(with_blank, with_cell, @rule())
  } else {
    compare(with_cell, with_blank, @rule())
  }
}

fn offers_a_part(run: CommandResult) -> Bool {
  csv.rows(run.stdout, ',')[1..].any(row => row[2] != "near_miss" and row[2] != "no_match")
}

test "no fallback stands for N/A, however it's typed and wherever it is" (typing: Typing)
    with scenarios {
  set_time_limit(120s)
  (fallback, is_ours) = (each(Fallback.all), each(false, true))
  cell = typing.of_letters("na")
  scenarios.run(main, autostart: false, () => {
    run = fallback.compare_with_blank(cell, is_ours)
    expect not offers_a_part(run)

    undecided = fallback.compare_with_blank("TBD", is_ours)
    expect run == CommandResult { ..undecided, stderr: undecided.stderr.replace("TBD", cell) }
  })
}

test "each fallback stands for a blank, and for what's typed in place of one" with scenarios {
  (fallback, is_ours) = (each(Fallback.all), each(false, true))
  scenarios.run(main, autostart: false, () => {
    for cell in ["", "-", "NULL", "NaN", "not applicable", "not specified", "unspecified"] {
      run = fallback.compare_with_blank(cell, is_ours)
      expect run.exit_code == 0 and run.stdout == header + "P1,P1,equivalent,,,,\n"
    }
  })
}

test "a null synonym makes any cell act as TBD does, and a blank one as a blank" with scenarios {
  (fallback, is_ours) = (each(Fallback.all), each(false, true))
  scenarios.run(main, autostart: false, () => {
    undecided = fallback.compare_with_blank("TBD", is_ours)
    blank = fallback.compare_with_blank("", is_ours)
    for cell in ["auf Anfrage", "0.1", "", "-", "NULL", "N/A", "TBD"] {
      run = fallback.compare_with_blank(cell, is_ours, Map.of_pairs([(cell, none)]))
      expect not offers_a_part(run)
      expect run == CommandResult { ..undecided, stderr: undecided.stderr.replace("TBD", cell) }
      expect fallback.compare_with_blank(cell, is_ours, Map.of_pairs([(cell, "")])) == blank
    }
  })
}

// A catalog whose columns are named for its attributes.
fn named_columns(rows: Str) -> Maker {
  columns = rows.lines()[0].split(',').list()
  entries = columns[1..].map(name => {
    unit = match name {
      "speed" => `, "unit": "rpm"`
      "pressure" => `, "unit": "bar"`
      "load" => `, "unit": "kN"`
      else => ""
    }

    "\"{name}\": \{\"column\": \"{name}\"{unit}}"
  })

  Maker { rows, layout: `"attributes": {` + entries.join(", ") + "}" }
}

const optional_speed =
  `{"attribute": "speed", "must": "meet_or_exceed", "unit": "rpm", "required": false}`

test "an approved word stands in one way, after synonyms, and only in its family" with scenarios {
  scenarios.run(main, autostart: false, () => {
    write_file(
      "t.csv",
      "no,family,material\nT1,seal,Buna-N\nT2,seal,HNBR\nT3,seal,TBD\nT4,seal,nbr\nT5,bearing,NBR\n",
    )
    write_file("o.csv", "no,family,material\nK1,seal,HNBR\nK2,seal,NBR\nK3,bearing,HNBR\n")
    write_file(
      "m.json",
      `
        {"theirs": {"part": "no", "family": {"column": "family"}, "attributes": {
           "material": {"column": "material", "synonyms": {"Buna-N": "NBR"}}}},
         "ours": {"part": "no", "family": {"column": "family"}, "attributes": {
           "material": {"column": "material"}}}}
        `,
    )
    write_file(
      "r.json",
      `
        {"seal": [{"attribute": "material", "must": "equal", "stand_ins": [
           {"use": "HNBR", "for": "NBR", "note": "costs more"}]}],
         "bearing": [{"attribute": "material", "must": "equal"}]}
        `,
    )
    run = run_command(inputs)
    expect run.exit_code == 0
    expect run.stdout == header + """
      T1,K2,equivalent,,,,
      T1,K1,ours_replaces_theirs,,material,,material: ours (HNBR) stands in for theirs (NBR) [costs more] | material: ours is HNBR and theirs is NBR
      T2,K1,equivalent,,,,
      T2,K2,theirs_replaces_ours,material,,,material: ours is NBR and theirs is HNBR | material: theirs (HNBR) stands in for ours (NBR) [costs more]
      T3,K1,near_miss,material,material,,material: missing from theirs
      T3,K2,near_miss,material,material,,material: missing from theirs
      T4,K1,near_miss,material,material,,material: ours is HNBR and theirs is nbr
      T4,K2,near_miss,material,material,,material: ours is NBR and theirs is nbr
      T5,K3,near_miss,material,material,,material: ours is HNBR and theirs is NBR

      """
  })
}

test "approvals join into chains and loops, and each note is given once" with scenarios {
  theirs = named_columns("no,grade\nT1,P0\nT2,EMQ\nT3,ABEC3\n")
  ours = named_columns("no,grade\nK1,P4\nK2,P6\nK3,P0\n")
  grade_rule = `
    {"attribute": "grade", "must": "equal", "stand_ins": [
      {"use": "P6", "for": "P0", "chains": true, "note": "tighter"},
      {"use": "P5", "for": "P6", "chains": true, "note": "precision"},
      {"use": "P4", "for": "P5", "chains": true, "note": "tighter"},
      {"use": "P0", "for": "EMQ"},
      {"use": "ABEC3", "for": "P6", "chains": true},
      {"use": "P6", "for": "ABEC3", "chains": true}]}
    `
  scenarios.run(main, autostart: false, () => {
    run = compare(theirs, ours, grade_rule, "--max-blockers 0")
    expect run.exit_code == 0
    expect run.stdout == header + """
      T1,K3,equivalent,,,,
      T1,K1,ours_replaces_theirs,,grade,,grade: ours (P4) stands in for theirs (P0) [tighter] [precision]
      T1,K2,ours_replaces_theirs,,grade,,grade: ours (P6) stands in for theirs (P0) [tighter]
      T2,K3,ours_replaces_theirs,,grade,,grade: ours (P0) stands in for theirs (EMQ)
      T3,K2,equivalent,,,,grade: ours (P6) stands in for theirs (ABEC3) | grade: theirs (ABEC3) stands in for ours (P6)
      T3,K1,ours_replaces_theirs,,grade,,grade: ours (P4) stands in for theirs (ABEC3) [tighter] [precision]
      T3,K3,theirs_replaces_ours,grade,,,grade: theirs (ABEC3) stands in for ours (P0) [tighter]

      """
  })
}

test "an unchecked need blocks the word, and one that fails blocks by itself" with scenarios {
  theirs = named_columns("no,closure,speed\nT1,Z,8000\nT2,Z,N/A\nT3,ZZ,12000\nT4,ZZ,fast\n")
  ours = named_columns("no,closure,speed\nK1,2RS,9000\n")
  closure_rule = `
    {"attribute": "closure", "must": "equal", "stand_ins": [
      {"use": "ZZ", "for": "Z", "chains": true},
      {"use": "2RS", "for": "ZZ", "chains": true, "needs": ["speed"], "note": "more friction"}]}
    `
  scenarios.run(main, autostart: false, () => {
    run = compare(theirs, ours, "{closure_rule}, {optional_speed}")
    expect run.exit_code == 1 and run.stderr.contains("T4")
    expect run.stdout == header + """
      T1,K1,ours_replaces_theirs,,closure | speed,,closure: ours (2RS) stands in for theirs (Z) [more friction]
      T2,K1,near_miss,closure,closure,speed,closure: ours (2RS) can't stand in for theirs (Z) without speed | closure: ours is 2RS and theirs is Z
      T3,K1,near_miss,speed,closure,,closure: ours (2RS) stands in for theirs (ZZ) [more friction] | speed: ours (9000 rpm) is below theirs (12000 rpm) | closure: ours is 2RS and theirs is ZZ
      T4,K1,near_miss,speed,closure | speed,,closure: ours (2RS) stands in for theirs (ZZ) [more friction] | speed: unreadable in theirs

      """
  })
}

test "the notes are the best usable chain's, and what's lacking is the best chain's"
    with scenarios {
  theirs =
    named_columns("no,material,speed,pressure\nT1,NBR,3000,2\nT2,NBR,3000,\nT3,NBR,,2\nT4,NBR,,\n")
  ours = named_columns("no,material,speed,pressure\nK1,FKM,4000,3\n")
  other_rules = `
    {"attribute": "material", "must": "equal", "stand_ins": [
      {"use": "HNBR", "for": "NBR", "chains": true, "note": "from HNBR"},
      {"use": "FKM", "for": "ACM", "chains": true, "needs": ["speed"], "note": "to ACM"},
      {"use": "FKM", "for": "HNBR", "chains": true, "needs": ["pressure"], "note": "to HNBR"},
      {"use": "ACM", "for": "NBR", "chains": true, "note": "from ACM"},
      {"use": "FKM", "for": "NBR", "needs": ["pressure", "speed"], "note": "direct"}]},
    {"attribute": "pressure", "must": "meet_or_exceed", "unit": "bar", "required": false}
    `
  scenarios.run(main, autostart: false, () => {
    run = compare(theirs, ours, "{optional_speed}, {other_rules}")
    expect run.exit_code == 0
    expect run.stdout == header + """
      T1,K1,ours_replaces_theirs,,speed | material | pressure,,material: ours (FKM) stands in for theirs (NBR) [direct]
      T2,K1,ours_replaces_theirs,,speed | material,pressure,material: ours (FKM) stands in for theirs (NBR) [to ACM] [from ACM]
      T3,K1,ours_replaces_theirs,,material | pressure,speed,material: ours (FKM) stands in for theirs (NBR) [to HNBR] [from HNBR]
      T4,K1,near_miss,material,material,speed | pressure,material: ours (FKM) can't stand in for theirs (NBR) without speed and pressure | material: ours is FKM and theirs is NBR

      """
  })
}

test "a misspelled need stops the run" with scenarios {
  theirs = named_columns("no,closure,speed\nT1,ZZ,8000\n")
  ours = named_columns("no,closure,speed\nK1,2RS,9000\n")
  closure_rule = `
    {"attribute": "closure", "must": "equal", "stand_ins": [
      {"use": "2RS", "for": "ZZ", "needs": ["sped"]}]}
    `
  scenarios.run(main, autostart: false, () => {
    expect compare(theirs, ours, "{closure_rule}, {optional_speed}") == CommandResult {
      exit_code: 2,
      stderr: `crossref: r.json: seal: closure: "2RS" for "ZZ": it needs "sped", `
        + "which isn't another attribute with a rule in the family\n",
    }
  })
}

// Six seals of ours that differ from theirs in material, lip or pressure.
fn compare_lips(options: Str) -> CommandResult {
  theirs = named_columns("no,material,pressure,lip\nT1,NBR,2,single\n")
  ours = named_columns("""
    no,material,pressure,lip
    K1,HNBR,2,double
    K2,HNBR,1,double
    K3,NBR,2,double
    K4,HNBR,2,single
    K5,NBR,3,single
    K6,EPDM,2,single
    """)
  seal_rules = `
    {"attribute": "material", "must": "equal", "stand_ins": [{"use": "HNBR", "for": "NBR"}]},
    {"attribute": "pressure", "must": "meet_or_exceed", "unit": "bar"},
    {"attribute": "lip", "must": "equal", "stand_ins": [
      {"use": "double", "for": "single", "note": "dust lip"}]}
    `
  compare(theirs, ours, seal_rules, options)
}

test "within a relation, the rows with the fewest stand-ins come first" with scenarios {
  scenarios.run(main, autostart: false, () => {
    run = compare_lips("")
    expect run.exit_code == 0
    expect run.stdout == header + """
      T1,K5,ours_replaces_theirs,,pressure,,pressure: theirs (2 bar) is below ours (3 bar)
      T1,K3,ours_replaces_theirs,,lip,,lip: ours (double) stands in for theirs (single) [dust lip] | lip: ours is double and theirs is single
      T1,K4,ours_replaces_theirs,,material,,material: ours (HNBR) stands in for theirs (NBR) | material: ours is HNBR and theirs is NBR
      T1,K1,ours_replaces_theirs,,material | lip,,material: ours (HNBR) stands in for theirs (NBR) | lip: ours (double) stands in for theirs (single) [dust lip]
      T1,K6,near_miss,material,material,,material: ours is EPDM and theirs is NBR
      T1,K2,near_miss,pressure,material | lip,,material: ours (HNBR) stands in for theirs (NBR) | pressure: ours (1 bar) is below theirs (2 bar) | lip: ours (double) stands in for theirs (single) [dust lip]

      """
  })
}

test "--exact-words lets no word stand in" with scenarios {
  scenarios.run(main, autostart: false, () => {
    run = compare_lips("--exact-words")
    expect run.exit_code == 0
    expect run.stdout == header + """
      T1,K5,ours_replaces_theirs,,pressure,,pressure: theirs (2 bar) is below ours (3 bar)
      T1,K3,near_miss,lip,lip,,lip: ours is double and theirs is single
      T1,K4,near_miss,material,material,,material: ours is HNBR and theirs is NBR
      T1,K6,near_miss,material,material,,material: ours is EPDM and theirs is NBR

      """
  })
}

test "a bad approval stops the run, even with --exact-words" with scenarios {
  material_rule = `
    {"attribute": "material", "must": "equal", "stand_ins": [
      {"use": "HNBR", "for": "NBR"}, {"use": "HNBR", "for": "NBR", "note": "costs more"}]}
    `
  (theirs, ours) = (named_columns("no,material\nT1,NBR\n"), named_columns("no,material\nK1,NBR\n"))
  scenarios.run(main, autostart: false, () => {
    expect compare(theirs, ours, material_rule, "--exact-words") == CommandResult {
      exit_code: 2,
      stderr: `crossref: r.json: seal: material: "HNBR" for "NBR": it's approved twice` + "\n",
    }
  })
}

const offers_header = "their_part,our_part,relation,remarks\n"
const size_rule = `{"attribute": "size", "must": "equal"}`

const bearing_rules = `
  {"attribute": "size", "must": "equal"},
  {"attribute": "closure", "must": "equal"},
  {"attribute": "load", "must": "meet_or_exceed", "unit": "kN"}
  `

test "each of their parts is offered the first that the report lists for it" with scenarios {
  theirs = named_columns("no,size,closure,load\nT3,6205,ZZ,14\nT1,6205,ZZ,12\nT2,6206,ZZ,19\n")
  ours = named_columns("""
    no,size,closure,load
    K9,6205,ZZ,16
    K5,6205,ZZ,14
    K2,6205,ZZ,14
    K7,6206,ZZ,18
    K8,6206,ZZ,20
    """)
  scenarios.run(main, autostart: false, () => {
    run = compare(theirs, ours, bearing_rules, "--offers")
    expect run.exit_code == 0
    expect run.stdout == offers_header + """
      T3,K5,equivalent,
      T1,K9,ours_replaces_theirs,
      T2,K8,ours_replaces_theirs,

      """
  })
}

test "a weaker part or a near miss is no offer, but the summary counts it" with scenarios {
  limit = each("", "--max-blockers 0", "--max-blockers 3")
  theirs = named_columns("""
    no,size,closure,load
    T1,6205,ZZ,15
    T2,6205,open,14
    T3,6310,open,60
    T4,6205,ZZ,N/A
    T5,6205,ZZ,13
    """)
  ours = named_columns("no,size,closure,load\nK1,6205,ZZ,14\n")
  scenarios.run(main, autostart: false, () => {
    expect compare(theirs, ours, bearing_rules, "{limit} --offers") == CommandResult {
      stdout: offers_header + """
        T1,,no_offer,
        T2,,no_offer,
        T3,,no_offer,
        T4,,no_offer,
        T5,K1,ours_replaces_theirs,

        """,
      stderr: compare(theirs, ours, bearing_rules, limit).stderr,
    }
  })
}

test "an offer's remarks name what wasn't checked, in the rules' order" with scenarios {
  theirs = named_columns(
    "no,size,cage,speed\nT1,6205,,\nT2,6205,steel,9000\nT3,6206,brass,7000\nT4,6207,,5000\n"
  )
  ours = named_columns("no,size,cage,speed\nK1,6205,steel,9000\nK2,6206,,8000\n")
  cage_rule = `{"attribute": "cage", "must": "equal", "required": false}`
  scenarios.run(main, autostart: false, () => {
    run = compare(theirs, ours, "{size_rule}, {optional_speed}, {cage_rule}", "--offers")
    expect run.exit_code == 0
    expect run.stdout == offers_header + """
      T1,K1,equivalent,speed: not checked | cage: not checked
      T2,K1,equivalent,
      T3,K2,ours_replaces_theirs,cage: not checked
      T4,,no_offer,

      """
  })
}

test "an offer that rests on a stand-in says so, with its notes" with scenarios {
  theirs = named_columns("""
    no,size,speed,closure,cage
    T1,6205,9000,Z,steel
    T2,6205,,2RS1,
    T3,6205,,Z,steel
    T4,6205,9000,2RS,steel
    """)
  ours = named_columns("no,size,speed,closure,cage\nK1,6205,9000,2RS,steel\n")
  other_rules = `
    {"attribute": "closure", "must": "equal", "stand_ins": [
      {"use": "ZZ", "for": "Z", "chains": true, "note": "two shields"},
      {"use": "2RS", "for": "ZZ", "chains": true, "needs": ["speed"], "note": "more friction"},
      {"use": "2RS", "for": "2RS1"},
      {"use": "2RS1", "for": "2RS", "note": "not for the customer"}]},
    {"attribute": "cage", "must": "equal", "required": false}
    `
  scenarios.run(main, autostart: false, () => {
    run = compare(theirs, ours, "{size_rule}, {optional_speed}, {other_rules}", "--offers")
    expect run.exit_code == 0
    expect run.stdout == offers_header + """
      T1,K1,ours_replaces_theirs,closure: ours (2RS) stands in for theirs (Z) [more friction] [two shields]
      T2,K1,equivalent,speed: not checked | closure: ours (2RS) stands in for theirs (2RS1) | cage: not checked
      T3,,no_offer,
      T4,K1,equivalent,

      """
  })
}

test "an offer gives the notes of the chain that it rests on, and not of a shorter one"
    with scenarios {
  theirs = named_columns("no,material,speed\nT1,NBR,3000\nT2,NBR,\n")
  ours = named_columns("no,material,speed\nK1,FKM,4000\n")
  material_rule = `
    {"attribute": "material", "must": "equal", "stand_ins": [
      {"use": "FKM", "for": "NBR", "needs": ["speed"], "note": "direct"},
      {"use": "FKM", "for": "HNBR", "chains": true, "note": "to HNBR"},
      {"use": "HNBR", "for": "NBR", "chains": true}]}
    `
  scenarios.run(main, autostart: false, () => {
    run = compare(theirs, ours, "{material_rule}, {optional_speed}", "--offers")
    expect run.stdout == offers_header + """
      T1,K1,ours_replaces_theirs,material: ours (FKM) stands in for theirs (NBR) [direct]
      T2,K1,ours_replaces_theirs,material: ours (FKM) stands in for theirs (NBR) [to HNBR] | speed: not checked

      """
  })
}

test "with --exact-words, no offer rests on a stand-in" with scenarios {
  theirs = named_columns("no,size,closure\nT1,6205,Z\nT2,6205,ZZ\n")
  ours = named_columns("no,size,closure\nK1,6205,ZZ\n")
  closure_rule =
    `{"attribute": "closure", "must": "equal", "stand_ins": [{"use": "ZZ", "for": "Z"}]}`
  scenarios.run(main, autostart: false, () => {
    run = compare(theirs, ours, "{size_rule}, {closure_rule}", "--exact-words --offers")
    expect run.exit_code == 0
    expect run.stdout == offers_header + "T1,,no_offer,\nT2,K1,equivalent,\n"
  })
}

fn bores_by_family(unit: Str, rows: Str) -> Maker {
  Maker {
    rows: "no,family,bore\n{rows}",
    layout: `"family": {"column": "family"}, "attributes": {"bore": {"column": "bore", "unit": "`
      + unit
      + `"}}`,
  }
}

test "an unreadable part or one with no rules gets no offer, and the same warnings" with scenarios {
  theirs = bores_by_family(
    "in",
    """
      T1,seal,1 +0/-.0005
      T2,seal,1 +0/-.0004
      T3,seal,1 +0/-.0003
      T4,seal,wide
      T5,belt,1 +0/-.0005
      """,
  )
  ours =
    bores_by_family("mm", "K1,seal,25.4 0/-0.013\nK2,seal,25.4 0/-0.010\nK3,seal,25.4 0/-0.0127\n")
  scenarios.run(main, autostart: false, () => {
    full = compare(theirs, ours, bore_rule)
    expect full.stderr.contains("wide") and full.stderr.contains("belt")
    expect compare(theirs, ours, bore_rule, "--offers") == CommandResult {
      exit_code: 1,
      stdout: offers_header + """
        T1,K3,equivalent,
        T2,K2,ours_replaces_theirs,
        T3,,no_offer,
        T4,,no_offer,
        T5,,no_offer,

        """,
      stderr: full.stderr,
    }
  })
}

test "a customer with no parts gets just the list's header" with scenarios {
  theirs = named_columns("no,size,closure,load\n")
  ours = named_columns("no,size,closure,load\nK1,6205,ZZ,14\n")
  scenarios.run(main, autostart: false, () => {
    run = compare(theirs, ours, bearing_rules, "--offers")
    expect run.exit_code == 0 and run.stdout == offers_header
  })
}

test "the list is saved by --out, with its cells quoted and safe for a spreadsheet" with scenarios {
  with_catalogs(`"T,1",1 ±0.001,5 bar,` + "\n=cmd(),2,1,red", "@sum,25.4 ±0.0254,5,red", () => {
    expect run_command("{inputs} --offers -o x.csv").stdout == ""
    expect csv.rows(read_file("x.csv") else panic("it was just saved"), ',')[1..]
      == [["T,1", "'@sum", "equivalent", "color: not checked"], ["'=cmd()", "", "no_offer", ""]]
  })
}

// Expects just these offers, and a warning for each of the `unreadable` parts and no other.
fn expect_offers(theirs: Maker, ours: Maker, rule: Str, offers: [Str], unreadable: [Str]) {
  var expected: Text = offers_header
  for row in theirs.rows.lines()[1..] {
    part = row.cut(',').0
    expected.add(
      "{offers.first_where(offer => offer.cut(',').0 == part) else "{part},,no_offer"},\n"
    )
  }

  run = compare(theirs, ours, rule, "--offers")
  expect run.stdout == expected
  expect run.exit_code == if unreadable.is_empty() { 0 } else { 1 }
  expect run.stderr.lines().size == unreadable.size + 1
  expect unreadable.all(part => run.stderr.contains(": {part}: "))
}

test "deviations that may be in micrometers aren't taken for millimeters" with scenarios {
  theirs = bores("""
    T1,50 0/-12
    T2,50 mm 0/-12
    T3,50 mm 0/-12 um
    T4,25 ±1
    T5,25 ±1.01
    T6,100 ±2
    T7,100 ±2.1
    T8,25 ±2 mm
    T9,25 ±10%
    """)
  ours = bores("K1,40 0/-0.012\nK2,50 0/-0.012\nK3,25 ±0.1\nK4,100 ±0.1\n")
  offers = [
    "T3,K2,equivalent",
    "T4,K3,ours_replaces_theirs",
    "T6,K4,ours_replaces_theirs",
    "T8,K3,ours_replaces_theirs",
    "T9,K3,ours_replaces_theirs",
  ]

  scenarios.run(main, autostart: false, () => {
    expect_offers(theirs, ours, bore_rule, offers, ["T1", "T2", "T5", "T7"])
  })
}

test "a pattern can say that deviations are in micrometers" with scenarios {
  theirs = Maker {
    rows: "no,d,tol\nT1,50,0/-12\nT2,24.9-25.1,0\nT3,25,0/-0.01\n",
    layout: `"attributes": {"bore": {"patterns": ["{d} {tol}"], "unit": "mm"}}`,
  }

  ours = Maker {
    rows: "no,d,tol\nK1,40,0/-12\nK2,8,0/-8\nK3,25,0/-10\n",
    layout: `"attributes": {"bore": {"patterns": ["{d} mm {tol} um"], "unit": "mm"}}`,
  }

  scenarios.run(main, autostart: false, () => {
    expect_offers(theirs, ours, bore_rule, ["T3,K3,equivalent"], ["T1", "T2"])
  })
}

test "limits and a deviation, or three sizes, aren't a size and its deviations" with scenarios {
  theirs = bores("""
    T1,20-22 +0.2
    T2,25-47-7.5 mm
    T3,20 - 22 +0.2 mm
    T4,25-0.02/-0.04
    T5,25 -0.02 -0.04
    T6,20-22
    T7,1-1/4 in ±1/64 in
    """)
  ours = bores("K1,8 ±0.1\nK2,24.96 to 24.98\nK3,21 ±0.1\nK4,31.75 ±0.1\n")
  offers = [
    "T4,K2,equivalent",
    "T5,K2,equivalent",
    "T6,K3,ours_replaces_theirs",
    "T7,K4,ours_replaces_theirs",
  ]

  scenarios.run(main, autostart: false, () => {
    expect_offers(theirs, ours, bore_rule, offers, ["T1", "T2", "T3"])
  })
}

test "a range of temperatures and a peak aren't a temperature and its deviations" with scenarios {
  layout = `"attributes": {"x": {"column": "x", "unit": "C"}}`
  theirs = Maker {
    rows: "no,x\nT1,-30 +100 +120\nT2,-30 +100/+120 C\nT3,100 +10/-5 C\nT4,100 ±10 C\nT5,-30/+100\n",
    layout,
  }

  ours = Maker { rows: "no,x\nK1,0 to 90\nK2,-30 to 110\n", layout }
  cover_rule = `{"attribute": "x", "must": "cover", "unit": "C"}`
  offers = ["T4,K2,ours_replaces_theirs", "T5,K2,ours_replaces_theirs"]
  scenarios.run(main, autostart: false, () => {
    expect_offers(theirs, ours, cover_rule, offers, ["T1", "T2", "T3"])
  })
}

test "a rating's tolerance isn't taken for its temperature's" with scenarios {
  theirs = Maker {
    rows: "no,x\nT1,10 @ 20 C\nT2,6 @ 20 to 105 C\nT3,7 @ 20 C ±5\nT4,7 @ 20 ±5 C\n",
    layout: `"attributes": {"x": {"column": "x", "unit": "bar"}}`,
  }

  ours = Maker {
    rows: "no,p,tol\nK3,10 @ 20 C; 6 @ 100 C,5\nK4,8 @ 0 to 100 C,\n",
    layout: `"attributes": {"x": {"patterns": ["{p} ±{tol}", "{p}"], "unit": "bar"}}`,
  }

  pressure_rule = `{"attribute": "x", "must": "meet_or_exceed", "unit": "bar"}`
  scenarios.run(main, autostart: false, () => {
    expect_offers(theirs, ours, pressure_rule, ["T4,K4,ours_replaces_theirs"], ["T3", "K3"])
  })
}

test "two catalogs don't agree on a placeholder that has punctuation" with scenarios {
  cells = [
    `N\A`,
    "TBD!",
    `"N/A,"`,
    "'N/A",
    `"""N/A"""`,
    "“TBD”",
    "on request!",
    "'-",
    "#Н/Д",
    "#I/T",
    "#2",
    "+",
    "#B",
    "TBD:",
  ]

  var their_rows = "no,x\n", our_rows = "no,x\n"
  for i, cell in cells {
    their_rows.add("T{i + 1},{cell}\n")
    our_rows.add("K{i + 1},{cell}\n")
  }

  layout = `"attributes": {"x": {"column": "x", "synonyms": {"#B": "brass"}}}`
  (theirs, ours) = (Maker { rows: their_rows, layout }, Maker { rows: our_rows, layout })
  offers = ["T11,K11,equivalent", "T12,K12,equivalent", "T13,K13,equivalent"]
  scenarios.run(main, autostart: false, () => {
    expect_offers(theirs, ours, `{"attribute": "x", "must": "equal"}`, offers, [])
  })
}

test "a dash with punctuation takes the general tolerance, and no other mark does" with scenarios {
  theirs = bores_and_tolerances("T1,25,'-\nT2,25,TBD!\nT3,25,+\nT4,25,#I/T\n")
  scenarios.run(main, autostart: false, () => {
    expect_offers(
      theirs,
      bores("K1,25 ±0.1\n"),
      bore_rule,
      ["T1,K1,equivalent"],
      ["T2", "T3", "T4"],
    )
  })
}

test "limits don't come out far wider than they're meant" with scenarios {
  theirs = bores("""
    T1,0...005 in
    T2,0 to .005 in
    T3,0...0.5
    T4,0...5
    T5,25.0/47.0
    T6,26.0/25.0
    T7,26.1/25.0
    T8,102.0/100.0
    """)
  ours = bores("K1,.010 to .020 in\nK2,30 ±0.1\nK3,25.5 ±0.1\nK4,101 ±0.1\n")
  offers = [
    "T4,K1,ours_replaces_theirs", "T6,K3,ours_replaces_theirs", "T8,K4,ours_replaces_theirs",
  ]
  scenarios.run(main, autostart: false, () => {
    expect_offers(theirs, ours, bore_rule, offers, ["T1", "T5", "T7"])
  })
}
