// Says in words why an attribute blocks a substitution.
import ./number { texts_apart }
import ./rule { Rule, Value }
import ./units { Unit }

pub type Side = ours | theirs

fn Side.other(self) -> Side {
  if self == :ours { :theirs } else { :ours }
}

// Explains why the part on `side` can't replace the other. A reason that holds in both directions
// has the same words in both, so that a report can give it once.
pub fn explain(by: Rule, ours: Value, theirs: Value, side: Side) -> Text {
  (replacement, original) = if side == :ours { (ours, theirs) } else { (theirs, ours) }
  unit = by.unit else :number
  reason = match by.judge(replacement, original) {
    :passed | :unchecked => panic("only a blocker is explained")
    :missing => "missing from {whose(ours, theirs, value => value is :missing)}"
    :unreadable => "unreadable in {whose(ours, theirs, value => value is :unreadable)}"
    :no_range => "no tolerance or range in {whose(ours, theirs, value => value is not :range(_))}"
    :no_temperature =>
      "no temperature given in {whose(ours, theirs, value => value is not :curve(_))}"
    :different => {
      (our_text, their_text) = texts_of(ours, theirs, unit)
      "ours is {our_text} and theirs is {their_text}"
    }
    :out_of_range => {
      (offered, needed) = texts_of(replacement, original, unit)
      verb = if by.demand == :cover { "doesn't cover" } else { "isn't within" }
      "{side.name} ({offered}) {verb} {side.other().name} ({needed})"
    }
    :worse => shortfall(by, replacement, original, side)
    :unrated => unrated(by, ours, theirs, original)
  }

  "{by.attribute}: {reason}"
}

fn whose(ours: Value, theirs: Value, is_at_fault: fn(Value) -> Bool) -> Str {
  if not is_at_fault(ours) { "theirs" } else if is_at_fault(theirs) { "both" } else { "ours" }
}

fn shortfall(by: Rule, replacement: Value, original: Value, side: Side) -> Text {
  unit = by.unit else :number
  if replacement is :curve(new_curve) and original is :curve(old_curve) {
    found = by.find_shortfall(new_curve, old_curve) else panic("the rule found one")
    (lower, upper) = texts_of(:single(found.lower), :single(found.upper), unit)
    (offered, needed) = if by.demand == :not_exceed { (lower, upper) } else { (upper, lower) }
    return "at {found.temperature.text()} C {is_worse(by, side, offered, needed)}"
  }

  (offered, needed) = texts_of(replacement, original, unit)
  is_worse(by, side, offered, needed)
}

fn is_worse(by: Rule, side: Side, offered: Str, needed: Str) -> Text {
  direction = if by.demand == :not_exceed { "above" } else { "below" }
  "{side.name} ({offered}) is {direction} {side.other().name} ({needed})"
}

fn unrated(by: Rule, ours: Value, theirs: Value, original: Value) -> Text {
  :curve(old_curve) = original else panic("only curves can be unrated")
  span = by.compared_temperatures(old_curve)
  at_fault = whose(ours, theirs, value => value is :curve(rated) and not rated.span.contains(span))
  "no rating for all of {span.text()} C in {at_fault}"
}

fn texts_of(a: Value, b: Value, unit: Unit) -> (Text, Text) {
  if a is :word(a_word) and b is :word(b_word) { return (a_word, b_word) }
  (a_low, b_low) = texts_apart(a.low(), b.low())
  (a_high, b_high) = texts_apart(a.high(), b.high())
  (unit.label(limits_text(a_low, a_high)), unit.label(limits_text(b_low, b_high)))
}

fn limits_text(low: Str, high: Str) -> Text {
  if low == high { low } else { "{low} to {high}" }
}
