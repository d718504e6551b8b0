// A closed range of numbers: a part's tolerance, or a span of temperatures.
import ./fraction { Fraction }
import ./number { Number, at_most }

pub type Interval { pub readonly low: Number, pub readonly high: Number }
  claim at_most(@low, @high)

// Returns none if the limits are the wrong way round.
pub fn Interval.of(low: Number, high: Number) -> Interval? {
  if low.is_at_most(high) { Interval { low, high } } else { none }
}

pub fn Interval.between(a: Number, b: Number) -> Interval {
  if a.is_at_most(b) { Interval { low: a, high: b } } else { Interval { low: b, high: a } }
}

pub fn Interval.point(at: Number) -> Interval { Interval { low: at, high: at } }

pub spec fn Interval.holds(self, x: Fraction) -> Bool {
  @low.exact().at_most(x) and x.at_most(@high.exact())
}

// Every number in `inner` is in `outer`.
pub spec fn is_inside(inner: Interval, outer: Interval) -> Bool {
  every x: Fraction {
    if inner.holds(x) { outer.holds(x) }
  }
}

pub fn Interval.contains(self, inner: Interval) -> Bool {
  claim result == is_inside(inner, self)

  proof inside_by_limits(inner, self)
  @low.is_at_most(inner.low) and inner.high.is_at_most(@high)
}

pub fn Interval.overlap(self, other: Interval) -> Interval? {
  claim every x: Fraction {
    (@holds(x) and other.holds(x)) == (result is some(shared) and shared.holds(x))
  } by {
    fraction.order_is_transitive(@low.exact(), other.low.exact(), x)
    fraction.order_is_transitive(other.low.exact(), @low.exact(), x)

    // The same for the high limits, and then for limits that cross.
    fraction.order_is_transitive(x, @high.exact(), other.high.exact())
    fraction.order_is_transitive(x, other.high.exact(), @high.exact())
    fraction.order_is_transitive(@low.exact(), x, other.high.exact())
    fraction.order_is_transitive(other.low.exact(), x, @high.exact())
  }

  low = if @low.is_at_most(other.low) { other.low } else { @low }
  high = if @high.is_at_most(other.high) { @high } else { other.high }
  Interval.of(low, high)
}

pub fn Interval.text(self) -> Text {
  (low, high) = number.texts_apart(@low, @high)
  limits_text(low, high)
}

// Joins two limits that have been written out already.
pub fn limits_text(low: Str, high: Str) -> Text {
  if low == high { low } else { "{low} to {high}" }
}

pub proof fn inside_by_limits(inner: Interval, outer: Interval) {
  spec by_limits = at_most(outer.low, inner.low) and at_most(inner.high, outer.high)
  claim is_inside(inner, outer) == by_limits
}
