// Whether one attribute lets a part replace another, by its two values alone. Whether a word stands
// in for a different one depends on the rest of the pair, so src/pairing.stet decides that.
import ./curve { Curve, stays_under }
import ./interval { Interval, is_inside }
import ./number { Number, at_most }
import ./stand_ins { StandIns }
import ./units { Unit }

// What a catalog says about one attribute of one part. Amounts are in the rule's unit.
pub type Value = missing | unreadable | word(Text) | single(Number) | range(Interval) | curve(Curve)

// What the replacement's value has to do to the original's.
pub type Demand = equal | fit_within | cover | meet_or_exceed | not_exceed

pub fn Demand.is_for_ratings(self) -> Bool { self is :meet_or_exceed | :not_exceed }

pub data Rule {
  attribute: Text,
  demand: Demand,
  unit: Unit?,  // A rule with no unit compares words.
  is_required: Bool = true,
  service_temperatures: Interval? = none,  // in °C
  stand_ins: StandIns = StandIns([]),
}

pub table Verdict | blocks: Bool {
  passed          | false
  unchecked       | false  // The rule is optional, and a value is missing.
  missing         | true
  unreadable      | true
  different       | true
  no_range        | true
  out_of_range    | true
  worse           | true
  no_temperature  | true
  unrated         | true  // A curve stops short of the temperatures that are compared.
}

// What each demand means. Two values that this doesn't mention never satisfy it.
pub spec fn satisfies(rule: Rule, replacement: Value, original: Value) -> Bool {
  match rule.demand {
    :equal => (replacement is :word(r) and original is :word(o) and r == o)
      or (is_no_higher(replacement, original) and is_no_higher(original, replacement))
    :fit_within => replacement is :range(r) and original is :range(o) and is_inside(r, o)
    :cover => replacement is :range(r) and original is :range(o) and is_inside(o, r)
    :meet_or_exceed | :not_exceed => if replacement is :curve(r) and original is :curve(o) {
      span = rule.service_temperatures else o.span
      is_inside(span, r.span)
        and is_inside(span, o.span)
        and if rule.demand == :not_exceed {
          stays_under(r, o, span)
        } else {
          stays_under(o, r, span)
        }
    } else {
      rule.service_temperatures is none
        and if rule.demand == :not_exceed {
          is_no_higher(replacement, original)
        } else {
          is_no_higher(original, replacement)
        }
    }
  }
}

spec fn is_no_higher(a: Value, b: Value) -> Bool {
  match (a, b) {
    (:single(x), :single(y)) => at_most(x, y)
    (:single(x), :range(y)) => at_most(x, y.low) and at_most(x, y.high)
    (:range(x), :single(y)) => at_most(x.low, y) and at_most(x.high, y)
    (:range(x), :range(y)) => at_most(x.low, y.low) and at_most(x.high, y.high)
    else => false
  }
}

pub spec fn is_waived(rule: Rule, replacement: Value, original: Value) -> Bool {
  not rule.is_required
    and (replacement is :missing or original is :missing)
    and replacement is not :unreadable
    and original is not :unreadable
}

pub spec fn allows(rule: Rule, replacement: Value, original: Value) -> Bool {
  satisfies(rule, replacement, original) or is_waived(rule, replacement, original)
}

pub fn Rule.judge(self, replacement: Value, original: Value) -> Verdict {
  claim (result == :passed) == satisfies(self, replacement, original)
  claim (result == :unchecked) == is_waived(self, replacement, original)
  claim result.blocks == not allows(self, replacement, original)

  // Nothing is taken on trust, whatever the demand is.
  claim if replacement is :missing or original is :missing {
    result != :passed and (result.blocks or not @is_required)
  }

  claim if replacement is :unreadable or original is :unreadable { result.blocks }

  if replacement is :unreadable or original is :unreadable { return :unreadable }
  if replacement is :missing or original is :missing {
    return if @is_required { :missing } else { :unchecked }
  }

  match @demand {
    :equal => if are_equal(replacement, original) { :passed } else { :different }
    :fit_within => judge_ranges(replacement, original)
    :cover => judge_ranges(original, replacement)
    :meet_or_exceed | :not_exceed => @judge_ratings(replacement, original)
  }
}

// Says whether `judge` would skip the rule, without comparing the values.
pub fn Rule.is_unchecked(self, a: Value, b: Value) -> Bool {
  claim result == is_waived(self, a, b)

  not @is_required and (a is :missing or b is :missing) and @judge(a, b) == :unchecked
}

pub fn are_equal(a: Value, b: Value) -> Bool {
  if a is :word(x) and b is :word(y) { return x == y }
  a.is_amount() and b.is_amount() and a.low().is_same_as(b.low()) and a.high().is_same_as(b.high())
}

fn judge_ranges(inner: Value, outer: Value) -> Verdict {
  :range(inner_limits) = inner else return :no_range
  :range(outer_limits) = outer else return :no_range
  if outer_limits.contains(inner_limits) { :passed } else { :out_of_range }
}

fn Rule.judge_ratings(self, replacement: Value, original: Value) -> Verdict {
  if replacement is :curve(new_curve) and original is :curve(old_curve) {
    span = @compared_temperatures(old_curve)
    if not (new_curve.span.contains(span) and old_curve.span.contains(span)) { return :unrated }
    return if @find_shortfall(new_curve, old_curve) is none { :passed } else { :worse }
  }

  if @service_temperatures is not none or not (replacement.is_amount() and original.is_amount()) {
    return :no_temperature
  }

  holds = if @demand == :not_exceed {
    limits_are_at_most(replacement, original)
  } else {
    limits_are_at_most(original, replacement)
  }

  if holds { :passed } else { :worse }
}

fn limits_are_at_most(a: Value, b: Value) -> Bool {
  a.low().is_at_most(b.low()) and a.high().is_at_most(b.high())
}

pub fn Rule.compared_temperatures(self, original: Curve) -> Interval {
  @service_temperatures else original.span
}

// Finds a temperature at which the replacement's rating is the worse one.
pub fn Rule.find_shortfall(self, replacement: Curve, original: Curve) -> curve.Crossing? {
  span = @compared_temperatures(original)
  if @demand == :not_exceed {
    curve.find_crossing(replacement, original, span)
  } else {
    curve.find_crossing(original, replacement, span)
  }
}

pub fn Value.is_amount(self) -> Bool { self is :single(_) | :range(_) }

pub fn Value.low(self) -> read Number {
  match self {
    :single(amount) => amount
    :range(limits) => limits.low
    else => panic("only an amount has limits")
  }
}

pub fn Value.high(self) -> read Number {
  match self {
    :single(amount) => amount
    :range(limits) => limits.high
    else => panic("only an amount has limits")
  }
}
