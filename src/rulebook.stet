// The rules file: for each family of parts, what a replacement has to do.
import json { Json }
import unicode
import ./invalid { Invalid }
import ./notation
import ./rule { Demand, Rule }
import ./stand_ins { Approval, StandIns }
import ./units { Unit }

// Each family's rules, by its name.
pub type Rulebook = Map<Text, List<Rule>>

data Entry {
  attribute: Text,
  demand: Demand,
  unit: Text?,
  required: Bool = true,
  at: Text?,
  stand_ins: List<ApprovalEntry>?,
}

data ApprovalEntry {
  word: Text,
  stands_for: Text,
  chains: Bool = false,
  needs: List<Text> = [],
  note: Text?,
}

Entry is Json { demand as "must" }

ApprovalEntry is Json {
  word as "use"
  stands_for as "for"
}

pub fn parse(text: Str) -> Rulebook {
  families = json.decode_strict<Map<Text, List<Entry>>>(text) catch e {
    fail Invalid { message: "{e}" }
  }

  if families.is_empty() { fail Invalid { message: "there are no families" } }

  var rulebook = Rulebook()
  for family, entries in families {
    if family.is_blank() { fail Invalid { message: "a family needs a name" } }
    rulebook[family] = invalid.about(family, () => family_rules(entries))
  }

  rulebook
}

pub fn drop_approvals(edit rulebook: Rulebook) {
  for _, edit rules in rulebook {
    for edit each_rule in rules { each_rule.stand_ins = StandIns([]) }
  }
}

fn family_rules(entries: [Entry]) -> List<Rule> {
  // With no required rule, two blank rows would be equivalent.
  claim if succeeds { result.any(each_rule => each_rule.is_required) }

  var rules = List<Rule>()
  for entry in entries {
    if rules.any(earlier => earlier.attribute == entry.attribute) {
      fail Invalid { message: "{entry.attribute}: there are two rules for it" }
    }

    rules.push(invalid.about(entry.attribute, () => entry.to_rule(entries)))
  }

  if not rules.any(each_rule => each_rule.is_required) {
    fail Invalid { message: "at least one rule has to be required" }
  }

  rules
}

fn Entry.to_rule(self, family: [Entry]) -> Rule {
  if @attribute.is_blank() { fail Invalid { message: "an attribute needs a name" } }
  if @unit is none and @demand != :equal {
    fail Invalid { message: "{@demand.name} needs a unit, which may be \"number\"" }
  }

  if @at is not none and not @demand.is_for_ratings() {
    fail Invalid { message: `"at" is only for meet_or_exceed and not_exceed` }
  }

  optional = List.filled_by(family.size, i => i).filter(i => not family[i].required)
  Rule {
    attribute: @attribute,
    demand: @demand,
    unit: @unit.map(symbol => parse_unit(symbol)),
    is_required: @required,
    service_temperatures: @at.map(
      text => invalid.reading(text, () => notation.read_temperatures(text))
    ),
    stand_ins: StandIns(@approvals(family), optional),
  }
}

fn Entry.approvals(self, family: [Entry]) -> List<Approval> {
  listed = @stand_ins else return []
  if @demand != :equal or @unit is not none {
    fail Invalid { message: `"stand_ins" is only for an equal rule with no unit` }
  }

  var approvals = List<Approval>(), pairs = Set<(Text, Text)>()
  for entry in listed {
    place = "\"{entry.word}\" for \"{entry.stands_for}\""
    if pairs.has((entry.word, entry.stands_for)) {
      fail Invalid { message: "{place}: it's approved twice" }
    }

    pairs.add((entry.word, entry.stands_for))
    approvals.push(invalid.about(place, () => entry.to_approval(@attribute, family)))
  }

  approvals
}

fn ApprovalEntry.to_approval(self, attribute: Str, family: [Entry]) -> Approval {
  if is_blank(@word) or is_blank(@stands_for) { fail Invalid { message: "a word is blank" } }
  if @word == @stands_for { fail Invalid { message: "a word can't stand in for itself" } }
  if @note is some(note) and is_blank(note) { fail Invalid { message: "its note is blank" } }

  needs = @needs.map(need => {
    family.find_where(other => other.attribute == need and need != attribute) else fail Invalid {
      message: "it needs \"{need}\", which isn't another attribute with a rule in the family",
    }
  })

  Approval { word: @word, stands_for: @stands_for, chains: @chains, needs, note: @note }
}

// Any kind of space is blank, as it is in a cell.
fn is_blank(text: Str) -> Bool { unicode.trim(text).is_empty() }

pub fn parse_unit(symbol: Str) -> Unit {
  Unit.from_symbol(symbol) else fail Invalid { message: "\"{symbol}\" isn't a known unit" }
}
