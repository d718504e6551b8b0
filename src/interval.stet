// A closed range of numbers: a part's tolerance, or a span of temperatures.
import ./number { Number, at_most }

pub type Interval { pub readonly low: Number, pub readonly high: Number }
  claim at_most(@low, @high)

// Returns none if the limits are the wrong way round.
pub fn Interval.of(low: Number, high: Number) -> Interval? {
  if low.is_at_most(high) { Interval { low, high } } else { none }
}

pub fn Interval.between(a: Number, b: Number) -> Interval {
  if a.is_at_most(b) { Interval { low: a, high: b } } else { Interval { low: b, high: a } }
}

pub fn Interval.point(at: Number) -> Interval { Interval { low: at, high: at } }

pub fn Interval.text(self) -> Text {
  (low, high) = number.texts_apart(@low, @high)
  if low == high { low } else { "{low} to {high}" }
}
