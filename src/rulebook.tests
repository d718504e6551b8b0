import ./helpers { seal_rules_json }

fn refusal(rules: Str) -> Text {
  _ = parse(seal_rules_json(rules)) catch e { return e.message }
  "accepted"
}

test "a rule is read with its unit and its temperatures" {
  rulebook = parse(`
    {"seal": [
      {"attribute": "material", "must": "equal"},
      {"attribute": "pressure", "must": "meet_or_exceed", "unit": "bar", "at": "68 to 212 F",
       "required": false}
    ]}
    `)
  [material, pressure] = rulebook["seal"] else panic("there are two rules")
  expect material == Rule { attribute: "material", demand: :equal, unit: none, is_required: true }
  expect pressure.unit == :bar and not pressure.is_required
  expect pressure.service_temperatures.map(span => span.text()) == "20 to 100"
}

test "a family can't pass parts on no evidence" {
  rules = each("", `{"attribute": "lip", "must": "equal", "required": false}`)
  expect refusal(rules) == "seal: at least one rule has to be required"
  expect parse(`{}`) fails Invalid { message: "there are no families" }
  expect parse(`{"": []}`) fails Invalid { message: "a family needs a name" }
}

test "a rule that makes no sense is refused" {
  expect refusal(`{"attribute": "", "must": "equal"}`) == "seal: : an attribute needs a name"
  expect refusal(`{"attribute": "d", "must": "fit_within"}`)
    == `seal: d: fit_within needs a unit, which may be "number"`
  expect refusal(`{"attribute": "d", "must": "cover", "unit": "furlong"}`)
    == `seal: d: "furlong" isn't a known unit`
  expect refusal(`{"attribute": "d", "must": "cover", "unit": "mm", "at": "20 C"}`)
    == `seal: d: "at" is only for meet_or_exceed and not_exceed`
  expect refusal(`{"attribute": "p", "must": "not_exceed", "unit": "bar", "at": "20"}`)
    == `seal: p: "20" has no unit`
  expect refusal(`{"attribute": "d", "must": "equal"}, {"attribute": "d", "must": "equal"}`)
    == "seal: d: there are two rules for it"
}

test "a misspelled word isn't skipped" {
  expect refusal(`{"attribute": "d", "must": "equal", "requierd": true}`).contains("requierd")
  expect refusal(`{"attribute": "d", "must": "fit"}`).contains("fit_within")
}

// The rules for a lip with these approvals, and for a speed.
fn lip_rules(approvals: Str) -> Text {
  `{"attribute": "lip", "must": "equal", "stand_ins": [`
    + approvals
    + "]}, "
    + `{"attribute": "speed", "must": "meet_or_exceed", "unit": "rpm"}`
}

test "an approval is read with its needs, which may come later in the family" {
  listed = `
    {"use": "a", "for": "b"},
    {"use": "b", "for": "a", "chains": true, "needs": ["speed"], "note": "stiffer"}
    `
  expect parse(seal_rules_json(lip_rules(listed)))["seal"][0].stand_ins.approvals() == [
    Approval { word: "a", stands_for: "b", chains: false, needs: [], note: none },
    Approval { word: "b", stands_for: "a", chains: true, needs: [1], note: "stiffer" },
  ]
  expect refusal(lip_rules("")) == "accepted"
}

test "only an equal rule for words may list approvals, even an empty list of them" {
  must = each(Demand.all).name
  listed = each("", `{"use": "a", "for": "b"}`)
  entry =
    "\{\"attribute\": \"d\", \"must\": \"{must}\", \"unit\": \"mm\", \"stand_ins\": [{listed}]}"
  expect refusal(entry) == `seal: d: "stand_ins" is only for an equal rule with no unit`
}

test "an approval can't have a blank word or note" {
  blank = each("", " ", "\u{a0}")
  expect refusal(lip_rules(`{"for": "b", "use": "` + blank + `"}`))
    == "seal: lip: \"{blank}\" for \"b\": a word is blank"
  expect refusal(lip_rules(`{"use": "a", "for": "` + blank + `"}`))
    == "seal: lip: \"a\" for \"{blank}\": a word is blank"
  expect refusal(lip_rules(`{"use": "a", "for": "b", "note": "` + blank + `"}`))
    == `seal: lip: "a" for "b": its note is blank`
}

test "a word isn't approved for itself, or twice for another" {
  expect refusal(lip_rules(`{"use": "a", "for": "a"}`))
    == `seal: lip: "a" for "a": a word can't stand in for itself`
  expect refusal(lip_rules(`{"use": "a", "for": "b"}, {"use": "a", "for": "b", "chains": true}`))
    == `seal: lip: "a" for "b": it's approved twice`
}

test "a need is another attribute with a rule in the same family" {
  need = each("lip", "sped", "", "cage")
  seal = lip_rules(`{"use": "a", "for": "b", "needs": ["speed", "` + need + `"]}`)
  message = "seal: lip: \"a\" for \"b\": it needs \"{need}\", "
    + "which isn't another attribute with a rule in the family"
  expect refusal(seal + `], "bearing": [{"attribute": "cage", "must": "equal"}`) == message
}

test "an approval's misspelled setting isn't skipped" {
  expect refusal(lip_rules(`{"use": "a", "for": "b", "need": ["speed"]}`)).contains("need")
  expect refusal(lip_rules(`{"use": "a"}`)).contains("for")
}

test "a rule's temperature may have two deviations, unless they may be limits" {
  entry = `{"attribute": "p", "must": "not_exceed", "unit": "bar", "at": "100 +10/-5 C"}`
  [pressure] = parse(seal_rules_json(entry))["seal"] else panic("there's one rule")
  expect pressure.service_temperatures.map(span => span.text()) == "95 to 110"
  expect refusal(entry.replace("100 +10/-5", "20-80 +5")).ends_with("limits and a deviation")
}
