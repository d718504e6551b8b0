import ./curve { Curve, Point }
import ./interval { Interval }
import ./number { Number }
import ./rule { Value }

pub fn decimal(text: Str) -> Number {
  size = Number.parse(text.trim_prefix("-")) else panic("a test's number is a decimal")
  if text.starts_with("-") { size.negated() } else { size }
}

pub fn single(amount: Str) -> Value { :single(decimal(amount)) }

pub fn range(low: Str, high: Str) -> Value { :range(Interval.between(decimal(low), decimal(high))) }

// Each point is a temperature and a rating.
pub fn rated(points: [(Int, Int)]) -> Value {
  listed = points.map(((t, rating)) => Point { temperature: Number(t), rating: Number(rating) })
  :curve(Curve.through(listed) else panic("a test's temperatures rise"))
}

// Holds if the value has just these limits, which are in parts of `denominator`.
pub fn has_limits(value: Value, a: Int, b: Int, denominator: Int) -> Bool {
  value.low().is_same_as(Number(min(a, b), denominator))
    and value.high().is_same_as(Number(max(a, b), denominator))
}
