// Says in words why an attribute blocks a substitution, or what stands in for what.
import ./interval { limits_text }
import ./number { texts_apart }
import ./pairing { Part }
import ./rule { Rule, Value }
import ./units { Unit }

// The side whose part is the replacement.
pub type Side = ours | theirs

fn Side.other(self) -> Side {
  if self == :ours { :theirs } else { :ours }
}

// Returns the replacement's, and then the original's.
fn Side.roles<T>(self, ours: T, theirs: T) -> (read T, read T) {
  if self == :ours { (ours, theirs) } else { (theirs, ours) }
}

// The positions of the rules that block each direction of a pair, and of those that were skipped.
pub data Findings { against_ours: List<Int>, against_theirs: List<Int>, unchecked: List<Int> }

// Gives each direction's reasons and stand-ins, in the rules' order.
pub fn details(
  rules: [Rule],
  ours: Part,
  theirs: Part,
  findings: Findings,
  max_blockers: Size,
) -> List<Text> {
  unchecked = findings.unchecked
  var said = List<Text>()
  for side in [Side.ours, :theirs] {
    (blockers, _) = side.roles(findings.against_ours, findings.against_theirs)

    // Reasons for a direction that's far from working would bury those that someone can act on.
    if blockers.size > max_blockers { continue }
    (replacement, original) = side.roles(ours, theirs)
    for i, by in rules {
      our_value = ours.values[i]
      their_value = theirs.values[i]
      if blockers.has(i) {
        said.push_unique(
          unmet_needs(by, our_value, their_value, side, unchecked, family: rules)
            else explain(by, our_value, their_value, side)
        )
      } else if pairing.stands_in(rules, i, replacement, original) {
        said.push(stand_in(by, our_value, their_value, side, unchecked))
      }
    }
  }

  said
}

// Explains why the part on `side` can't replace the other. A reason that holds in both directions
// has the same words in both, so that a report can give it once.
fn explain(by: Rule, ours: Value, theirs: Value, side: Side) -> Text {
  (replacement, original) = side.roles(ours, theirs)
  unit = by.unit else :number
  reason = match by.judge(replacement, original) {
    :passed | :unchecked => panic("only a blocker is explained")
    :missing => "missing from {whose(ours, theirs, value => value is :missing)}"
    :unreadable => "unreadable in {whose(ours, theirs, value => value is :unreadable)}"
    :no_range => "no tolerance or range in {whose(ours, theirs, value => value is not :range(_))}"
    :no_temperature =>
      "no temperature given in {whose(ours, theirs, value => value is not :curve(_))}"
    :different => {
      (our_text, their_text) = texts_of(ours, theirs, unit)
      "ours is {our_text} and theirs is {their_text}"
    }
    :out_of_range => {
      (offered, needed) = texts_of(replacement, original, unit)
      verb = if by.demand == :cover { "doesn't cover" } else { "isn't within" }
      "{side.name} ({offered}) {verb} {side.other().name} ({needed})"
    }
    :worse => shortfall(by, replacement, original, side)
    :unrated => unrated(by, ours, theirs, original)
  }

  "{by.attribute}: {reason}"
}

// Says that the word on `side` stands in for the other, with the notes of the best usable chain.
pub fn stand_in(by: Rule, ours: Value, theirs: Value, side: Side, unchecked: [Int]) -> Text {
  (offered, wanted) = words_of(ours, theirs, side) else panic("only a word stands in")
  chain = by.stand_ins.best_chain(offered, wanted, unchecked) else panic("a chain approved it")
  var notes = Set<Text>()
  var text = "{by.attribute}: {side.name} ({offered}) stands in for {side.other().name} ({wanted})"
  for a in chain {
    note = by.stand_ins.approvals()[a].note else continue
    if notes.add(note) { text.add(" [{note}]") }
  }

  text
}

// Explains a blocker by what its best chain lacks, or returns none if it has no chain. The rules of
// the `family` give the needs their names.
fn unmet_needs(
  by: Rule,
  ours: Value,
  theirs: Value,
  side: Side,
  unchecked: [Int],
  family: [Rule],
) -> Text? {
  (offered, wanted) = try words_of(ours, theirs, side)
  chain = try by.stand_ins.best_chain(offered, wanted, [])
  lacking = unchecked
    .filter(need => chain.any(a => by.stand_ins.approvals()[a].needs.has(need)))
    .map(need => family[need].attribute)
  "{by.attribute}: {side.name} ({offered}) can't stand in for {side.other().name} ({wanted}) "
    + "without {lacking.join(" and ")}"
}

// Returns the word on `side`, and then the other.
fn words_of(ours: Value, theirs: Value, side: Side) -> (Str, Str)? {
  (:word(offered), :word(wanted)) = side.roles(ours, theirs) else return none
  (offered, wanted)
}

fn whose(ours: Value, theirs: Value, is_at_fault: fn(Value) -> Bool) -> Str {
  if not is_at_fault(ours) { "theirs" } else if is_at_fault(theirs) { "both" } else { "ours" }
}

fn shortfall(by: Rule, replacement: Value, original: Value, side: Side) -> Text {
  unit = by.unit else :number
  if replacement is :curve(new_curve) and original is :curve(old_curve) {
    found = by.find_shortfall(new_curve, old_curve) else panic("the rule found one")
    (lower, upper) = texts_of(:single(found.lower), :single(found.upper), unit)
    (offered, needed) = if by.demand == :not_exceed { (lower, upper) } else { (upper, lower) }
    return "at {found.temperature.text()} C {is_worse(by, side, offered, needed)}"
  }

  (offered, needed) = texts_of(replacement, original, unit)
  is_worse(by, side, offered, needed)
}

fn is_worse(by: Rule, side: Side, offered: Str, needed: Str) -> Text {
  direction = if by.demand == :not_exceed { "above" } else { "below" }
  "{side.name} ({offered}) is {direction} {side.other().name} ({needed})"
}

fn unrated(by: Rule, ours: Value, theirs: Value, original: Value) -> Text {
  :curve(old_curve) = original else panic("only curves can be unrated")
  span = by.compared_temperatures(old_curve)
  at_fault = whose(ours, theirs, value => value is :curve(rated) and not rated.span.contains(span))
  "no rating for all of {span.text()} C in {at_fault}"
}

fn texts_of(a: Value, b: Value, unit: Unit) -> (Text, Text) {
  if a is :word(a_word) and b is :word(b_word) { return (a_word, b_word) }
  (a_low, b_low) = texts_apart(a.low(), b.low())
  (a_high, b_high) = texts_apart(a.high(), b.high())
  (unit.label(limits_text(a_low, a_high)), unit.label(limits_text(b_low, b_high)))
}
