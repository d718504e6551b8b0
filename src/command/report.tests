// The report's rows, and the warnings that go with them.
import csv
import server/scenarios { CommandResult }
import ./inputs { header, seals }

with scenarios

test "each relation gets its row, closest first" {
  ours =
    "near,25.4 ±0.03,9,red\nweak,25.4 ±0.0254,4,\nsame,25.4 ±0.0254,5,red\ntight,25.4 ±0.01,5,red"
  inputs = seals("T1,1 ±0.001,5 bar,red\nT2,2 ±0.001,,blue", ours)
  expect inputs.run() == CommandResult {
    stdout: header + """
      T1,same,equivalent,,,,
      T1,tight,ours_replaces_theirs,,shaft,,shaft: theirs (25.3746 to 25.4254 mm) isn't within ours (25.39 to 25.41 mm)
      T1,weak,theirs_replaces_ours,pressure,,color,pressure: ours (4 bar) is below theirs (5 bar)
      T1,near,near_miss,shaft,pressure,,shaft: ours (25.37 to 25.43 mm) isn't within theirs (25.3746 to 25.4254 mm) | pressure: theirs (5 bar) is below ours (9 bar)
      T2,,no_match,,,,

      """,
    stderr: "crossref: their parts, by closest match: 1 equivalent, 0 ours_replaces_theirs, "
      + "0 theirs_replaces_ours, 0 near_miss, 1 no_match\n",
  }
}

test "the last digit decides, however far out it is" {
  zeros = "0".repeat(each(0, 12, 18, 40))
  ours = "same,25.4..25.4254{zeros}0,5,red\nloose,25.4..25.4254{zeros}1,5,red"
  inputs = seals("T1,1 +0.001/-0,5 bar,red", ours)
  [_, same, loose] = inputs.run().stdout.lines() else panic("there are two pairs")
  expect same == "T1,same,equivalent,,,,"
  expect loose.starts_with("T1,loose,theirs_replaces_ours,shaft,,,")
}

test "two blank ratings are a near miss, unless none are wanted" {
  inputs = seals("T1,1 ±0.001,N/A,red", "S1,25.4 ±0.0254,N/A,red")
  expect inputs.run().stdout
    == header + "T1,S1,near_miss,pressure,pressure,,pressure: missing from both\n"
  expect inputs.run("--max-blockers 0").stdout == header + "T1,,no_match,,,,\n"
}

test "an unreadable cell blocks its part, and the exit code is 1" {
  inputs = seals("T1,1 ±0.001,50,red", "S1,25.4 ±0.0254,high,red")
  run = inputs.run()
  expect run.exit_code == 1
  expect run.stdout == header + "T1,S1,near_miss,pressure,pressure,,pressure: unreadable in ours\n"
  expect run.stderr.starts_with("crossref: o.csv: line 2: S1: pressure: \"high\" isn't a number\n")
}

test "a part number with a comma or a quote stays in its own column" {
  inputs = seals(`"T,1",1 ±0.001,5 bar,red`, `"1"" seal",25.4 ±0.0254,5,red`)
  expect csv.rows(inputs.run().stdout, ',')[1] == ["T,1", `1" seal`, "equivalent", "", "", "", ""]
}

test "a part number can't run as a formula" {
  inputs = seals("=cmd(),1,1,red", "")
  expect inputs.run().stdout == header + `"'=cmd()","","no_match","","","",""` + "\n"
}
