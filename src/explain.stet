// Says in words why an attribute blocks a substitution, or what stands in for what.
import ./number { texts_apart }
import ./rule { Rule, Value }
import ./units { Unit }

pub type Side = ours | theirs

fn Side.other(self) -> Side {
  if self == :ours { :theirs } else { :ours }
}

// Explains why the part on `side` can't replace the other. A reason that holds in both directions
// has the same words in both, so that a report can give it once.
pub fn explain(by: Rule, ours: Value, theirs: Value, side: Side) -> Text {
  (replacement, original) = if side == :ours { (ours, theirs) } else { (theirs, ours) }
  unit = by.unit else :number
  reason = match by.judge(replacement, original) {
    :passed | :unchecked => panic("only a blocker is explained")
    :missing => "missing from {whose(ours, theirs, value => value is :missing)}"
    :unreadable => "unreadable in {whose(ours, theirs, value => value is :unreadable)}"
    :no_range => "no tolerance or range in {whose(ours, theirs, value => value is not :range(_))}"
    :no_temperature =>
      "no temperature given in {whose(ours, theirs, value => value is not :curve(_))}"
    :different => {
      (our_text, their_text) = texts_of(ours, theirs, unit)
      "ours is {our_text} and theirs is {their_text}"
    }
    :out_of_range => {
      (offered, needed) = texts_of(replacement, original, unit)
      verb = if by.demand == :cover { "doesn't cover" } else { "isn't within" }
      "{side.name} ({offered}) {verb} {side.other().name} ({needed})"
    }
    :worse => shortfall(by, replacement, original, side)
    :unrated => unrated(by, ours, theirs, original)
  }

  "{by.attribute}: {reason}"
}

// Says that the word on `side` stands in for the other, with the notes of the best usable chain.
pub fn stand_in(by: Rule, ours: Value, theirs: Value, side: Side, unchecked: [Int]) -> Text {
  (offered, wanted) = words_of(ours, theirs, side) else panic("only a word stands in")
  chain = by.stand_ins.best_chain(offered, wanted, unchecked) else panic("a chain approved it")
  var notes = Set<Text>()
  var text = "{by.attribute}: {side.name} ({offered}) stands in for {side.other().name} ({wanted})"
  for a in chain {
    note = by.stand_ins.approvals()[a].note else continue
    if notes.add(note) { text.add(" [{note}]") }
  }

  text
}

// Explains a blocker under rule `i` by what its best chain lacks, or returns none if it has no
// chain.
pub fn unmet_needs(
  rules: [Rule],
  i: Size,
  ours: Value,
  theirs: Value,
  side: Side,
  unchecked: [Int],
) -> Text? {
  by = rules[i]
  (offered, wanted) = try words_of(ours, theirs, side)
  chain = try by.stand_ins.best_chain(offered, wanted, [])
  lacking = unchecked
    .filter(need => chain.any(a => by.stand_ins.approvals()[a].needs.has(need)))
    .map(need => rules[need].attribute)
  "{by.attribute}: {side.name} ({offered}) can't stand in for {side.other().name} ({wanted}) "
    + "without {lacking.join(" and ")}"
}

// Returns the word on `side`, and then the other.
fn words_of(ours: Value, theirs: Value, side: Side) -> (Str, Str)? {
  :word(our_word) = ours else return none
  :word(their_word) = theirs else return none
  if side == :ours { (our_word, their_word) } else { (their_word, our_word) }
}

fn whose(ours: Value, theirs: Value, is_at_fault: fn(Value) -> Bool) -> Str {
  if not is_at_fault(ours) { "theirs" } else if is_at_fault(theirs) { "both" } else { "ours" }
}

fn shortfall(by: Rule, replacement: Value, original: Value, side: Side) -> Text {
  unit = by.unit else :number
  if replacement is :curve(new_curve) and original is :curve(old_curve) {
    found = by.find_shortfall(new_curve, old_curve) else panic("the rule found one")
    (lower, upper) = texts_of(:single(found.lower), :single(found.upper), unit)
    (offered, needed) = if by.demand == :not_exceed { (lower, upper) } else { (upper, lower) }
    return "at {found.temperature.text()} C {is_worse(by, side, offered, needed)}"
  }

  (offered, needed) = texts_of(replacement, original, unit)
  is_worse(by, side, offered, needed)
}

fn is_worse(by: Rule, side: Side, offered: Str, needed: Str) -> Text {
  direction = if by.demand == :not_exceed { "above" } else { "below" }
  "{side.name} ({offered}) is {direction} {side.other().name} ({needed})"
}

fn unrated(by: Rule, ours: Value, theirs: Value, original: Value) -> Text {
  :curve(old_curve) = original else panic("only curves can be unrated")
  span = by.compared_temperatures(old_curve)
  at_fault = whose(ours, theirs, value => value is :curve(rated) and not rated.span.contains(span))
  "no rating for all of {span.text()} C in {at_fault}"
}

fn texts_of(a: Value, b: Value, unit: Unit) -> (Text, Text) {
  if a is :word(a_word) and b is :word(b_word) { return (a_word, b_word) }
  (a_low, b_low) = texts_apart(a.low(), b.low())
  (a_high, b_high) = texts_apart(a.high(), b.high())
  (unit.label(limits_text(a_low, a_high)), unit.label(limits_text(b_low, b_high)))
}

fn limits_text(low: Str, high: Str) -> Text {
  if low == high { low } else { "{low} to {high}" }
}
