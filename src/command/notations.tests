// How amounts are written, and the cells that could mean two things.
import server/scenarios
import ./inputs { Inputs, Maker, bore_rule, header }

with scenarios

const in_millimeters = `"x": {"column": "x", "unit": "mm"}`
const fit_rule = `{"attribute": "x", "must": "fit_within", "unit": "mm"}`

test "an ISO class is compared by its limits" {
  theirs = Maker("no,x\nT1,25 h6\n", in_millimeters)
  ours = Maker("no,x\nK1,25 h5\nK2,25 0/-0.013\nK3,25 js6\n", in_millimeters)
  run = Inputs(theirs, ours, fit_rule).run()
  expect run.exit_code == 0
  expect run.stdout == header + """
    T1,K2,equivalent,,,,
    T1,K1,ours_replaces_theirs,,x,,x: theirs (24.987 to 25 mm) isn't within ours (24.991 to 25 mm)
    T1,K3,near_miss,x,x,,x: ours (24.9935 to 25.0065 mm) isn't within theirs (24.987 to 25 mm) | x: theirs (24.987 to 25 mm) isn't within ours (24.9935 to 25.0065 mm)

    """
}

test "each catalog has its own separator, number marks and units" {
  theirs = Maker(
    "no;mass\nT1;1.250,5\n",
    `"mass": {"column": "mass", "unit": "g"}`,
    settings: `"decimal_mark": ",", "thousands_mark": "."`,
  )
  ours = Maker("no,mass\nK1,1.3\nK2,1.2\nK3,1.2505\n", `"mass": {"column": "mass", "unit": "kg"}`)
  run = Inputs(theirs, ours, `{"attribute": "mass", "must": "not_exceed", "unit": "g"}`).run()
  expect run.exit_code == 0
  expect run.stdout == header + """
    T1,K3,equivalent,,,,
    T1,K2,ours_replaces_theirs,,mass,,mass: theirs (1250.5 g) is above ours (1200 g)
    T1,K1,theirs_replaces_ours,mass,,,mass: ours (1300 g) is above theirs (1250.5 g)

    """
}

test "deviations that may be in micrometers aren't taken for millimeters" {
  theirs = Maker("""
    no,bore
    T1,50 0/-12
    T2,50 mm 0/-12
    T3,50 mm 0/-12 um
    T4,25 ±1
    T5,25 ±1.01
    T6,100 ±2
    T7,100 ±2.1
    T8,25 ±2 mm
    T9,25 ±10%
    """)
  ours = Maker("no,bore\nK1,40 0/-0.012\nK2,50 0/-0.012\nK3,25 ±0.1\nK4,100 ±0.1\n")
  offers = [
    "T3,K2,equivalent",
    "T4,K3,ours_replaces_theirs",
    "T6,K4,ours_replaces_theirs",
    "T8,K3,ours_replaces_theirs",
    "T9,K3,ours_replaces_theirs",
  ]

  Inputs(theirs, ours, bore_rule).expect_offers(offers, ["T1", "T2", "T5", "T7"])
}

test "a pattern can say that deviations are in micrometers" {
  theirs = Maker(
    "no,d,tol\nT1,50,0/-12\nT2,24.9-25.1,0\nT3,25,0/-0.01\n",
    `"bore": {"patterns": ["{d} {tol}"], "unit": "mm"}`,
  )

  ours = Maker(
    "no,d,tol\nK1,40,0/-12\nK2,8,0/-8\nK3,25,0/-10\n",
    `"bore": {"patterns": ["{d} mm {tol} um"], "unit": "mm"}`,
  )

  Inputs(theirs, ours, bore_rule).expect_offers(["T3,K3,equivalent"], ["T1", "T2"])
}

test "limits and a deviation, or three sizes, aren't a size and its deviations" {
  theirs = Maker("""
    no,bore
    T1,20-22 +0.2
    T2,25-47-7.5 mm
    T3,20 - 22 +0.2 mm
    T4,25-0.02/-0.04
    T5,25 -0.02 -0.04
    T6,20-22
    T7,1-1/4 in ±1/64 in
    """)
  ours = Maker("no,bore\nK1,8 ±0.1\nK2,24.96 to 24.98\nK3,21 ±0.1\nK4,31.75 ±0.1\n")
  offers = [
    "T4,K2,equivalent",
    "T5,K2,equivalent",
    "T6,K3,ours_replaces_theirs",
    "T7,K4,ours_replaces_theirs",
  ]

  Inputs(theirs, ours, bore_rule).expect_offers(offers, ["T1", "T2", "T3"])
}

test "a range of temperatures and a peak aren't a temperature and its deviations" {
  in_celsius = `"x": {"column": "x", "unit": "C"}`
  theirs = Maker(
    "no,x\nT1,-30 +100 +120\nT2,-30 +100/+120 C\nT3,100 +10/-5 C\nT4,100 ±10 C\nT5,-30/+100\n",
    in_celsius,
  )
  ours = Maker("no,x\nK1,0 to 90\nK2,-30 to 110\n", in_celsius)
  cover_rule = `{"attribute": "x", "must": "cover", "unit": "C"}`
  offers = ["T4,K2,ours_replaces_theirs", "T5,K2,ours_replaces_theirs"]
  Inputs(theirs, ours, cover_rule).expect_offers(offers, ["T1", "T2", "T3"])
}

test "a rating's tolerance isn't taken for its temperature's" {
  theirs = Maker(
    "no,x\nT1,10 @ 20 C\nT2,6 @ 20 to 105 C\nT3,7 @ 20 C ±5\nT4,7 @ 20 ±5 C\n",
    `"x": {"column": "x", "unit": "bar"}`,
  )

  ours = Maker(
    "no,p,tol\nK3,10 @ 20 C; 6 @ 100 C,5\nK4,8 @ 0 to 100 C,\n",
    `"x": {"patterns": ["{p} ±{tol}", "{p}"], "unit": "bar"}`,
  )

  pressure_rule = `{"attribute": "x", "must": "meet_or_exceed", "unit": "bar"}`
  Inputs(theirs, ours, pressure_rule).expect_offers(["T4,K4,ours_replaces_theirs"], ["T3", "K3"])
}

test "limits don't come out far wider than they're meant" {
  theirs = Maker("""
    no,bore
    T1,0...005 in
    T2,0 to .005 in
    T3,0...0.5
    T4,0...5
    T5,25.0/47.0
    T6,26.0/25.0
    T7,26.1/25.0
    T8,102.0/100.0
    """)
  ours = Maker("no,bore\nK1,.010 to .020 in\nK2,30 ±0.1\nK3,25.5 ±0.1\nK4,101 ±0.1\n")
  offers = [
    "T4,K1,ours_replaces_theirs", "T6,K3,ours_replaces_theirs", "T8,K4,ours_replaces_theirs",
  ]
  Inputs(theirs, ours, bore_rule).expect_offers(offers, ["T1", "T5", "T7"])
}

test "a general tolerance may be large, but a cell has to leave no doubt" {
  their_rows = """
    no,x
    T1,25
    T2,25 +3/-2
    T3,50 0 mm/-12
    T4,50 -12 mm/0
    T5,0…005
    T6,.1...5
    T7,0.5/1.0
    T8,0.1...5
    """
  theirs = Maker(their_rows, `"x": {"column": "x", "unit": "mm", "general_tolerance": "+3 mm/-2"}`)
  ours = Maker("no,x\nK1,23 to 28\nK2,38 to 50\nK3,0.7 ±0.1\n", in_millimeters)
  offers = ["T1,K1,equivalent", "T4,K2,equivalent", "T8,K3,ours_replaces_theirs"]
  Inputs(theirs, ours, fit_rule).expect_offers(offers, ["T2", "T3", "T5", "T6", "T7"])
}

test "a setting may write a temperature in ways that a cell can't" {
  theirs = Maker(
    "no,p\nT1,10\nT2,10 @ 100 +10/-5 C\nT3,10 @ 100 C ±10\nT4,12 @ 100 ±10 C\n",
    `"p": {"column": "p", "unit": "bar", "derating": "1 @ 100 C ±10"}`,
  )
  ours =
    Maker("no,p\nK1,12 @ 96 to 110 C\nK2,12 @ 95 to 110 C\n", `"p": {"column": "p", "unit": "bar"}`)
  pressure_rule =
    `{"attribute": "p", "must": "meet_or_exceed", "unit": "bar", "at": "100 +10/-5 C"}`
  offers = ["T1,K2,ours_replaces_theirs", "T4,K2,equivalent"]
  Inputs(theirs, ours, pressure_rule).expect_offers(offers, ["T2", "T3"])
}
