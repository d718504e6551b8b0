import ./helpers { range, single }

fn bearing_rules() -> List<Rule> {
  [
    Rule { attribute: "bore", demand: :fit_within, unit: :millimeter },
    Rule { attribute: "load", demand: :meet_or_exceed, unit: :kilonewton },
    Rule { attribute: "closure", demand: :equal, unit: none },
  ]
}

fn bearing(smallest_bore: Str, load: Str, closure: Str = "open") -> Part {
  values: List<Value> = [range(smallest_bore, "25"), single(load), :word(closure)]
  Part { number: "6205", family: "bearing", values }
}

fn relation_to(ours: Part, max_blockers: Size = 1) -> Relation? {
  relate(bearing_rules(), bearing("24.99", "14"), ours, max_blockers)
}

test "a substitution may work both ways, or one" {
  expect relation_to(bearing("24.990", "14.0")) == :equivalent
  expect relation_to(bearing("24.995", "15")) == :ours_replaces_theirs
  expect relation_to(bearing("24.98", "13")) == :theirs_replaces_ours
}

test "tighter but weaker is a near miss, with another blocker in each direction" {
  theirs = bearing("24.99", "14")
  ours = bearing("24.995", "13")
  expect relation_to(ours) == :near_miss
  expect blockers(bearing_rules(), ours, theirs) == [1]
  expect blockers(bearing_rules(), theirs, ours) == [0]
}

test "the limit on blockers applies to the nearer direction" {
  expect relation_to(bearing("24.99", each("13", "15"), "sealed")) == :near_miss
  expect relation_to(bearing("24.99", "14", "sealed"), 0) is none
  expect relation_to(bearing("24.995", "13", "sealed")) is none
  expect relation_to(bearing("24.995", "13", "sealed"), 2) == :near_miss
}
