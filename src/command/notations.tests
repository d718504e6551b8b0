// How amounts are written, and the cells that could mean two things.
import server/scenarios
import ./inputs { Inputs, Maker, bore_rule }

with scenarios

test "deviations that may be in micrometers aren't taken for millimeters" {
  theirs = Maker("""
    no,bore
    T1,50 0/-12
    T2,50 mm 0/-12
    T3,50 mm 0/-12 um
    T4,25 ±1
    T5,25 ±1.01
    T6,100 ±2
    T7,100 ±2.1
    T8,25 ±2 mm
    T9,25 ±10%
    """)
  ours = Maker("no,bore\nK1,40 0/-0.012\nK2,50 0/-0.012\nK3,25 ±0.1\nK4,100 ±0.1\n")
  offers = [
    "T3,K2,equivalent",
    "T4,K3,ours_replaces_theirs",
    "T6,K4,ours_replaces_theirs",
    "T8,K3,ours_replaces_theirs",
    "T9,K3,ours_replaces_theirs",
  ]

  Inputs(theirs, ours, bore_rule).expect_offers(offers, ["T1", "T2", "T5", "T7"])
}

test "a pattern can say that deviations are in micrometers" {
  theirs = Maker(
    "no,d,tol\nT1,50,0/-12\nT2,24.9-25.1,0\nT3,25,0/-0.01\n",
    `"bore": {"patterns": ["{d} {tol}"], "unit": "mm"}`,
  )

  ours = Maker(
    "no,d,tol\nK1,40,0/-12\nK2,8,0/-8\nK3,25,0/-10\n",
    `"bore": {"patterns": ["{d} mm {tol} um"], "unit": "mm"}`,
  )

  Inputs(theirs, ours, bore_rule).expect_offers(["T3,K3,equivalent"], ["T1", "T2"])
}

test "limits and a deviation, or three sizes, aren't a size and its deviations" {
  theirs = Maker("""
    no,bore
    T1,20-22 +0.2
    T2,25-47-7.5 mm
    T3,20 - 22 +0.2 mm
    T4,25-0.02/-0.04
    T5,25 -0.02 -0.04
    T6,20-22
    T7,1-1/4 in ±1/64 in
    """)
  ours = Maker("no,bore\nK1,8 ±0.1\nK2,24.96 to 24.98\nK3,21 ±0.1\nK4,31.75 ±0.1\n")
  offers = [
    "T4,K2,equivalent",
    "T5,K2,equivalent",
    "T6,K3,ours_replaces_theirs",
    "T7,K4,ours_replaces_theirs",
  ]

  Inputs(theirs, ours, bore_rule).expect_offers(offers, ["T1", "T2", "T3"])
}

test "a range of temperatures and a peak aren't a temperature and its deviations" {
  in_celsius = `"x": {"column": "x", "unit": "C"}`
  theirs = Maker(
    "no,x\nT1,-30 +100 +120\nT2,-30 +100/+120 C\nT3,100 +10/-5 C\nT4,100 ±10 C\nT5,-30/+100\n",
    in_celsius,
  )
  ours = Maker("no,x\nK1,0 to 90\nK2,-30 to 110\n", in_celsius)
  cover_rule = `{"attribute": "x", "must": "cover", "unit": "C"}`
  offers = ["T4,K2,ours_replaces_theirs", "T5,K2,ours_replaces_theirs"]
  Inputs(theirs, ours, cover_rule).expect_offers(offers, ["T1", "T2", "T3"])
}

test "a rating's tolerance isn't taken for its temperature's" {
  theirs = Maker(
    "no,x\nT1,10 @ 20 C\nT2,6 @ 20 to 105 C\nT3,7 @ 20 C ±5\nT4,7 @ 20 ±5 C\n",
    `"x": {"column": "x", "unit": "bar"}`,
  )

  ours = Maker(
    "no,p,tol\nK3,10 @ 20 C; 6 @ 100 C,5\nK4,8 @ 0 to 100 C,\n",
    `"x": {"patterns": ["{p} ±{tol}", "{p}"], "unit": "bar"}`,
  )

  pressure_rule = `{"attribute": "x", "must": "meet_or_exceed", "unit": "bar"}`
  Inputs(theirs, ours, pressure_rule).expect_offers(["T4,K4,ours_replaces_theirs"], ["T3", "K3"])
}

test "limits don't come out far wider than they're meant" {
  theirs = Maker("""
    no,bore
    T1,0...005 in
    T2,0 to .005 in
    T3,0...0.5
    T4,0...5
    T5,25.0/47.0
    T6,26.0/25.0
    T7,26.1/25.0
    T8,102.0/100.0
    """)
  ours = Maker("no,bore\nK1,.010 to .020 in\nK2,30 ±0.1\nK3,25.5 ±0.1\nK4,101 ±0.1\n")
  offers = [
    "T4,K1,ours_replaces_theirs", "T6,K3,ours_replaces_theirs", "T8,K4,ours_replaces_theirs",
  ]
  Inputs(theirs, ours, bore_rule).expect_offers(offers, ["T1", "T5", "T7"])
}
