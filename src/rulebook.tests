fn refusal(rules: Str) -> Text {
  _ = parse(`{"seal": [` + rules + "]}") catch e { return e.message }
  "accepted"
}

test "a rule is read with its unit and its temperatures" {
  rulebook = parse(`
    {"seal": [
      {"attribute": "material", "must": "equal"},
      {"attribute": "pressure", "must": "meet_or_exceed", "unit": "bar", "at": "68 to 212 F",
       "required": false}
    ]}
    `)
  [material, pressure] = rulebook["seal"] else panic("there are two rules")
  expect material == Rule { attribute: "material", demand: :equal, unit: none, is_required: true }
  expect pressure.unit == :bar and not pressure.is_required
  expect pressure.service_temperatures.map(span => span.text()) == "20 to 100"
}

test "a family can't pass parts on no evidence" {
  rules = each("", `{"attribute": "lip", "must": "equal", "required": false}`)
  expect refusal(rules) == "seal: at least one rule has to be required"
  expect parse(`{}`) fails Invalid { message: "there are no families" }
  expect parse(`{"": []}`) fails Invalid { message: "a family needs a name" }
}

test "a rule that makes no sense is refused" {
  expect refusal(`{"attribute": "", "must": "equal"}`) == "seal: : an attribute needs a name"
  expect refusal(`{"attribute": "d", "must": "fit_within"}`)
    == `seal: d: fit_within needs a unit, which may be "number"`
  expect refusal(`{"attribute": "d", "must": "cover", "unit": "furlong"}`)
    == `seal: d: "furlong" isn't a known unit`
  expect refusal(`{"attribute": "d", "must": "cover", "unit": "mm", "at": "20 C"}`)
    == `seal: d: "at" is only for meet_or_exceed and not_exceed`
  expect refusal(`{"attribute": "p", "must": "not_exceed", "unit": "bar", "at": "20"}`)
    == `seal: p: "20" has no unit`
  expect refusal(`{"attribute": "d", "must": "equal"}, {"attribute": "d", "must": "equal"}`)
    == "seal: d: there are two rules for it"
}

test "a misspelled word isn't skipped" {
  expect refusal(`{"attribute": "d", "must": "equal", "requierd": true}`).contains("requierd")
  expect refusal(`{"attribute": "d", "must": "fit"}`).contains("fit_within")
}
