// The report's rows, and the warnings that go with them.
import csv
import server/scenarios { CommandResult }
import ./inputs { Inputs, Maker, header, seals }

with scenarios

test "each relation gets its row, closest first" {
  ours =
    "near,25.4 ±0.03,9,red\nweak,25.4 ±0.0254,4,\nsame,25.4 ±0.0254,5,red\ntight,25.4 ±0.01,5,red"
  inputs = seals("T1,1 ±0.001,5 bar,red\nT2,2 ±0.001,,blue", ours)
  expect inputs.run() == CommandResult {
    stdout: header + """
      T1,same,equivalent,,,,
      T1,tight,ours_replaces_theirs,,shaft,,shaft: theirs (25.3746 to 25.4254 mm) isn't within ours (25.39 to 25.41 mm)
      T1,weak,theirs_replaces_ours,pressure,,color,pressure: ours (4 bar) is below theirs (5 bar)
      T1,near,near_miss,shaft,pressure,,shaft: ours (25.37 to 25.43 mm) isn't within theirs (25.3746 to 25.4254 mm) | pressure: theirs (5 bar) is below ours (9 bar)
      T2,,no_match,,,,

      """,
    stderr: "crossref: their parts, by closest match: 1 equivalent, 0 ours_replaces_theirs, "
      + "0 theirs_replaces_ours, 0 near_miss, 1 no_match\n",
  }
}

test "a rating is derated, converted and compared over the rule's temperatures" {
  theirs = Maker(
    "no,load\nT1,1000\n",
    `"load": {"column": "load", "unit": "lbf", "derating": "1 @ -4 to 212 F; 0.5 @ 392 F"}`,
  )
  ours = Maker("""
    no,load
    K1,4.5 @ 0 to 100 C; 3.4 @ 150 C
    K2,5 @ 0 to 100 C; 3.3 @ 150 C
    K3,5 @ 0 to 120 C
    """)
  load_rule = `{"attribute": "load", "must": "meet_or_exceed", "unit": "kN", "at": "20 to 150 C"}`
  run = Inputs(theirs, ours, load_rule).run()
  expect run.exit_code == 0
  expect run.stdout == header + """
    T1,K1,ours_replaces_theirs,,load,,load: at 20 C theirs (~4.448222 kN) is below ours (4.5 kN)
    T1,K2,near_miss,load,load,,load: at 150 C ours (3.3 kN) is below theirs (~3.336166 kN) | load: at 20 C theirs (~4.448222 kN) is below ours (5 kN)
    T1,K3,near_miss,load,load,,load: no rating for all of 20 to 150 C in ours

    """
}

test "--max-blockers lets more attributes block, and a reason for both directions is given once" {
  theirs = Maker(
    "no,material,t,lip\nT1,NBR,-40 to 212,single\n",
    `"material": {"column": "material"}, "t": {"column": "t", "unit": "F"}, "lip": {"column": "lip"}`,
  )
  ours = Maker(
    "no,material,t,lip\nK1,FKM,-20 to 200,double\nK2,FKM,-20 to 200,single\n",
    `"material": {"column": "material"}, "t": {"column": "t", "unit": "C"}, "lip": {"column": "lip"}`,
  )
  seal_rules = `
    {"attribute": "material", "must": "equal"},
    {"attribute": "t", "must": "cover", "unit": "C"},
    {"attribute": "lip", "must": "equal"}
    `
  run = Inputs(theirs, ours, seal_rules).run("--max-blockers 2")
  expect run.exit_code == 0
  expect run.stdout == header + """
    "T1","K2","near_miss","material | t","material | t","","material: ours is FKM and theirs is NBR | t: ours (-20 to 200 C) doesn't cover theirs (-40 to 100 C) | t: theirs (-40 to 100 C) doesn't cover ours (-20 to 200 C)"

    """
}

test "the last digit decides, however far out it is" {
  zeros = "0".repeat(each(0, 12, 18, 40))
  ours = "same,25.4..25.4254{zeros}0,5,red\nloose,25.4..25.4254{zeros}1,5,red"
  inputs = seals("T1,1 +0.001/-0,5 bar,red", ours)
  [_, same, loose] = inputs.run().stdout.lines() else panic("there are two pairs")
  expect same == "T1,same,equivalent,,,,"
  expect loose.starts_with("T1,loose,theirs_replaces_ours,shaft,,,")
}

test "two blank ratings are a near miss, unless none are wanted" {
  inputs = seals("T1,1 ±0.001,N/A,red", "S1,25.4 ±0.0254,N/A,red")
  expect inputs.run().stdout
    == header + "T1,S1,near_miss,pressure,pressure,,pressure: missing from both\n"
  expect inputs.run("--max-blockers 0").stdout == header + "T1,,no_match,,,,\n"
}

test "an unreadable cell blocks its part, and the exit code is 1" {
  inputs = seals("T1,1 ±0.001,50,red", "S1,25.4 ±0.0254,high,red")
  run = inputs.run()
  expect run.exit_code == 1
  expect run.stdout == header + "T1,S1,near_miss,pressure,pressure,,pressure: unreadable in ours\n"
  expect run.stderr.starts_with("crossref: o.csv: line 2: S1: pressure: \"high\" isn't a number\n")
}

test "a part number with a comma or a quote stays in its own column" {
  inputs = seals(`"T,1",1 ±0.001,5 bar,red`, `"1"" seal",25.4 ±0.0254,5,red`)
  expect csv.rows(inputs.run().stdout, ',')[1] == ["T,1", `1" seal`, "equivalent", "", "", "", ""]
}

test "a part number can't run as a formula" {
  inputs = seals("=cmd(),1,1,red", "")
  expect inputs.run().stdout == header + `"'=cmd()","","no_match","","","",""` + "\n"
}
