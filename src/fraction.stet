// The arithmetic of fractions, in which claims are stated. None of it runs.

pub spec data Fraction { top: Int, bottom: Int } where bottom > 0

pub spec fn Fraction.at_most(self, other: Fraction) -> Bool {
  @top * other.bottom <= other.top * @bottom
}

pub spec fn Fraction.negated(self) -> Fraction { Fraction { top: -@top, bottom: @bottom } }

pub spec fn Fraction.plus(self, other: Fraction) -> Fraction {
  Fraction { top: @top * other.bottom + other.top * @bottom, bottom: @bottom * other.bottom }
}

pub spec fn Fraction.times(self, other: Fraction) -> Fraction {
  Fraction { top: @top * other.top, bottom: @bottom * other.bottom }
}

pub proof fn adding_keeps_order(a: Fraction, b: Fraction, c: Fraction) {
  claim a.plus(c).at_most(b.plus(c)) == a.at_most(b)
}

pub proof fn multiplying_keeps_order(a: Fraction, b: Fraction, c: Fraction) {
  require c.top > 0

  claim a.times(c).at_most(b.times(c)) == a.at_most(b)
}

pub proof fn order_is_transitive(a: Fraction, b: Fraction, c: Fraction) {
  claim if a.at_most(b) and b.at_most(c) { a.at_most(c) }
}

// If the line m × t + c is under the line n × t + d at `low` and `high`, it's under it in between.
pub proof fn lines_keep_order(
  m: Fraction,
  c: Fraction,
  n: Fraction,
  d: Fraction,
  low: Fraction,
  t: Fraction,
  high: Fraction,
) {
  claim if low.at_most(t)
      and t.at_most(high)
      and m.times(low).plus(c).at_most(n.times(low).plus(d))
      and m.times(high).plus(c).at_most(n.times(high).plus(d)) {
    m.times(t).plus(c).at_most(n.times(t).plus(d))
  }

  // The gap between two lines is a line too, here with its denominators cleared.
  slope = (n.top * m.bottom - m.top * n.bottom) * c.bottom * d.bottom
  intercept = (d.top * c.bottom - c.top * d.bottom) * m.bottom * n.bottom
  gap_is_a_line(m, c, n, d, low, slope, intercept)
  gap_is_a_line(m, c, n, d, t, slope, intercept)
  gap_is_a_line(m, c, n, d, high, slope, intercept)  // Both ends matter, one for each slope.
  line_stays_positive(slope, intercept, low, t, high)
}

proof fn gap_is_a_line(
  m: Fraction,
  c: Fraction,
  n: Fraction,
  d: Fraction,
  t: Fraction,
  slope: Int,
  intercept: Int,
) {
  require slope == (n.top * m.bottom - m.top * n.bottom) * c.bottom * d.bottom
  require intercept == (d.top * c.bottom - c.top * d.bottom) * m.bottom * n.bottom

  claim m.times(t).plus(c).at_most(n.times(t).plus(d))
    == (slope * t.top + intercept * t.bottom >= 0)
}

proof fn line_stays_positive(
  slope: Int,
  intercept: Int,
  low: Fraction,
  t: Fraction,
  high: Fraction,
) {
  claim if low.at_most(t)
      and t.at_most(high)
      and slope * low.top + intercept * low.bottom >= 0
      and slope * high.top + intercept * high.bottom >= 0 {
    slope * t.top + intercept * t.bottom >= 0
  }
}
