// The rules file: for each family of parts, what a replacement has to do.
import json { Json }
import ./invalid { Invalid }
import ./notation
import ./rule { Demand, Rule }
import ./units { Unit }

// Each family's rules, by its name.
pub type Rulebook = Map<Text, List<Rule>>

data Entry { attribute: Text, demand: Demand, unit: Text?, required: Bool = true, at: Text? }

Entry is Json { demand as "must" }

pub fn parse(text: Str) -> Rulebook {
  families = json.decode_strict<Map<Text, List<Entry>>>(text) catch e {
    fail Invalid { message: "{e}" }
  }

  if families.is_empty() { fail Invalid { message: "there are no families" } }

  var rulebook = Rulebook()
  for family, entries in families {
    if family.is_blank() { fail Invalid { message: "a family needs a name" } }
    rulebook[family] = invalid.about(family, () => family_rules(entries))
  }

  rulebook
}

fn family_rules(entries: [Entry]) -> List<Rule> {
  // With no required rule, two blank rows would be equivalent.
  claim if succeeds { result.any(each_rule => each_rule.is_required) }

  var rules = List<Rule>()
  for entry in entries {
    if rules.any(earlier => earlier.attribute == entry.attribute) {
      fail Invalid { message: "{entry.attribute}: there are two rules for it" }
    }

    rules.push(invalid.about(entry.attribute, () => entry.to_rule()))
  }

  if not rules.any(each_rule => each_rule.is_required) {
    fail Invalid { message: "at least one rule has to be required" }
  }

  rules
}

fn Entry.to_rule(self) -> Rule {
  if @attribute.is_blank() { fail Invalid { message: "an attribute needs a name" } }
  if @unit is none and @demand != :equal {
    fail Invalid { message: "{@demand.name} needs a unit, which may be \"number\"" }
  }

  if @at is not none and not @demand.is_for_ratings() {
    fail Invalid { message: `"at" is only for meet_or_exceed and not_exceed` }
  }

  Rule {
    attribute: @attribute,
    demand: @demand,
    unit: @unit.map(symbol => parse_unit(symbol)),
    is_required: @required,
    service_temperatures: @at.map(
      text => invalid.reading(text, () => notation.read_temperatures(text))
    ),
  }
}

pub fn parse_unit(symbol: Str) -> Unit {
  Unit.from_symbol(symbol) else fail Invalid { message: "\"{symbol}\" isn't a known unit" }
}
