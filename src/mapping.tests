import ./helpers { parse_layout, parse_mapping, seal_rules_json }

const seal_rules = `
  {"seal": [
    {"attribute": "material", "must": "equal"},
    {"attribute": "shaft", "must": "fit_within", "unit": "mm"}
  ]}
  `

const good_catalog = `
  {"part": "No", "attributes": {
    "shaft": {"column": "ID", "unit": "in"},
    "material": {"column": "Compound"},
    "price": {"column": "Price"}
  }}
  `

fn parse_with_ours(catalog: Str, rules: Str = seal_rules) -> Mapping {
  parse_mapping(rules, good_catalog, catalog)
}

fn refusal(from: Str, to: Str) -> Text {
  _ = parse_with_ours(good_catalog.replace(from, to)) catch e { return e.message }
  "accepted"
}

test "fields follow the rules' order, and a lone family needs no column" {
  layout = parse_with_ours(good_catalog).ours
  [material, shaft] = layout.fields["seal"] else panic("there are two rules")
  expect material.source.columns == ["Compound"] and material.quantity is none
  expect shaft.quantity?.units == Units { assumed: :inch, wanted: :millimeter }
  expect layout.family.text([], Marks {}) == "seal"
}

test "several families need a column" {
  rules =
    seal_rules.replace(`{"seal"`, `{"ring": [{"attribute": "material", "must": "equal"}], "seal"`)
  expect parse_with_ours(good_catalog, rules) fails Invalid {
    message: "theirs: family: it has to be mapped, as the rules have several families",
  }
}

test "a mapping that doesn't suit the rules is refused" {
  expect refusal(`"shaft"`, `"shaf"`) == "ours: shaft: it has a rule, but isn't mapped"
  expect refusal(`"in"`, `"psi"`)
    == "ours: shaft: it's mapped as a pressure, but its rule is for a length"
  expect refusal(`"Compound"`, `"Compound", "unit": "mm"`)
    == "ours: material: it's mapped as a number, but has no rule with a unit"
  expect refusal(`"in"`, `"in", "derating": "1 @ 20 C"`)
    == "ours: shaft: only a rating with no tolerance can be derated"
}

test "a setting that would be ignored is refused" {
  setting = each(`"general_tolerance": "±1 mm"`, `"derating": "1 @ 20 C"`)
  expect refusal(`"Compound"`, `"Compound", ` + setting)
    == "ours: material: it's mapped as a number, but has no rule with a unit"

  both = good_catalog.replace(`"in"`, `"in", "general_tolerance": "±1 mm", "derating": "1 @ 20 C"`)
  expect parse_with_ours(both, seal_rules.replace("fit_within", "not_exceed")) fails Invalid {
    message: "ours: shaft: only a rating with no tolerance can be derated",
  }
}

test "a mapping that's unclear is refused" {
  expect refusal(`"column": "ID"`, each(`"column": "ID", "patterns": ["1"]`, `"patterns": []`))
    == `ours: shaft: it needs either "column" or "patterns"`
  expect refusal(`"in"`, `"in", "general_tolerance": "±1"`) == `ours: shaft: "±1" has no unit`
  expect refusal(`"No"`, `"No", "thousands_mark": "."`)
    == "ours: the thousands mark can't also be the decimal mark"
  expect refusal(`"unit"`, `"units"`).contains("units")
}

test "a general tolerance with an unusual unit on its first number alone is refused" {
  tolerance = each("+20 um/-0.01", "+5%/-0.1")
  expect refusal(`"in"`, "\"in\", \"general_tolerance\": \"{tolerance}\"")
    == "ours: shaft: \"{tolerance}\" needs a unit on its last number"
}

test "a general tolerance is accepted only if it means the same in a cell" {
  suffixes = ["", " in", " mm", " um", "%"]
  tolerance = "+{each("0", "2")}{each(suffixes)}/-{each("0", "1")}{each(suffixes)}"
  setting = "\"in\", \"general_tolerance\": \"{tolerance}\""
  layouts = parse_with_ours(good_catalog.replace(`"in"`, setting)) catch Invalid(_) {
    expect not tolerance.ends_with("m")  // A unit at the end leaves no doubt.
    return
  }

  shaft = layouts.ours.fields["seal"][1].quantity else panic("it has a unit")
  expect rule.are_equal(shaft.read("300"), shaft.read("300 in {tolerance}"))
}

test "a synonym is text or null, and nothing else" {
  expect refusal(`"Compound"`, `"Compound", "synonyms": {"k.A.": null}`) == "accepted"

  synonyms = each(`{"k.A.": 0}`, `{"k.A.": false}`, `{"k.A.": null, "k.A.": ""}`, "null")
  expect refusal(`"Compound"`, `"Compound", "synonyms": ` + synonyms).contains("synonyms")
}

// Reads a cell of a temperature that's mapped with this setting.
fn read_temperature(cell: Str, setting: Str) -> rule.Value {
  rules = seal_rules_json(`{"attribute": "t", "must": "meet_or_exceed", "unit": "C"}`)
  layout = `{"part": "No", "attributes": {"t": {"column": "t", "unit": "C", ` + setting + "}}}"
  (parse_layout(rules, layout).fields["seal"][0].quantity else panic("it has a unit")).read(cell)
}

test "a setting may give a temperature a tolerance that a cell can't" {
  general = read_temperature(
    "100",
    each(`"general_tolerance": "+10/-5 C"`, `"general_tolerance": "-5 +10 C"`),
  )
  expect general is :range(limits) and limits.text() == "95 to 110"

  derated =
    read_temperature("100", each(`"derating": "1 @ 20 +5/-5 C"`, `"derating": "1 @ 20 C ±5"`))
  expect derated is :curve(rating) and rating.span.text() == "15 to 25"
}
