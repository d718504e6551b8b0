// The arithmetic of fractions, in which claims are stated. None of it runs.

pub spec data Fraction { top: Int, bottom: Int } where bottom > 0

pub spec fn Fraction.at_most(self, other: Fraction) -> Bool {
  @top * other.bottom <= other.top * @bottom
}

pub spec fn Fraction.is_same_as(self, other: Fraction) -> Bool {
  @top * other.bottom == other.top * @bottom
}

pub spec fn Fraction.negated(self) -> Fraction { Fraction { top: -@top, bottom: @bottom } }

pub spec fn Fraction.plus(self, other: Fraction) -> Fraction {
  Fraction { top: @top * other.bottom + other.top * @bottom, bottom: @bottom * other.bottom }
}

pub spec fn Fraction.times(self, other: Fraction) -> Fraction {
  Fraction { top: @top * other.top, bottom: @bottom * other.bottom }
}

pub proof fn adding_keeps_order(a: Fraction, b: Fraction, c: Fraction) {
  claim a.plus(c).at_most(b.plus(c)) == a.at_most(b)
}

pub proof fn multiplying_keeps_order(a: Fraction, b: Fraction, c: Fraction) {
  require c.top > 0

  claim a.times(c).at_most(b.times(c)) == a.at_most(b)
}

pub proof fn same_factor(x: Fraction, a: Fraction, b: Fraction, product: Fraction) {
  require a.times(b).is_same_as(product)

  claim x.times(a).times(b).is_same_as(x.times(product))
}

// On a scale, a reading r stands for (r + offset) × size. If `start` on one scale is `end` on
// another, then equal steps from there lead to equal readings.
pub proof fn same_from_a_common_point(
  x: Fraction,
  start: Fraction,
  offset: Fraction,
  size: Fraction,
  step: Fraction,
  end: Fraction,
  other_offset: Fraction,
  other_size: Fraction,
) {
  require start.plus(offset).times(size).is_same_as(end.plus(other_offset).times(other_size))
  require step.times(other_size).is_same_as(x.plus(start.negated()).times(size))

  claim step.plus(end).plus(other_offset).times(other_size).is_same_as(x.plus(offset).times(size))

  (from_start, to_start) = (x.plus(start.negated()), start.plus(offset))
  to_end = end.plus(other_offset)
  adding_regroups(step, end, other_offset)
  multiplying_distributes(step, to_end, other_size)
  same_sums(
    step.times(other_size),
    to_end.times(other_size),
    from_start.times(size),
    to_start.times(size),
  )
  multiplying_distributes(from_start, to_start, size)
  adding_cancels(x, start, offset)
  same_products(from_start.plus(to_start), x.plus(offset), size)

  // Those equalities make a chain.
  first = step.plus(to_end).times(other_size)
  second = step.times(other_size).plus(to_end.times(other_size))
  third = from_start.times(size).plus(to_start.times(size))
  fourth = from_start.plus(to_start).times(size)
  same_is_transitive(first, second, third)
  same_is_transitive(first, third, fourth)
  same_is_transitive(first, fourth, x.plus(offset).times(size))  // This is the claim.
}

proof fn adding_regroups(a: Fraction, b: Fraction, c: Fraction) {
  claim a.plus(b).plus(c) == a.plus(b.plus(c))
}

proof fn adding_cancels(a: Fraction, b: Fraction, c: Fraction) {
  claim a.plus(b.negated()).plus(b.plus(c)).is_same_as(a.plus(c))
}

proof fn multiplying_distributes(a: Fraction, b: Fraction, c: Fraction) {
  claim a.plus(b).times(c).is_same_as(a.times(c).plus(b.times(c)))
}

proof fn same_products(a: Fraction, b: Fraction, c: Fraction) {
  claim if a.is_same_as(b) { a.times(c).is_same_as(b.times(c)) }
}

proof fn same_sums(a: Fraction, b: Fraction, c: Fraction, d: Fraction) {
  claim if a.is_same_as(c) and b.is_same_as(d) { a.plus(b).is_same_as(c.plus(d)) }
}

pub proof fn same_is_transitive(a: Fraction, b: Fraction, c: Fraction) {
  claim if a.is_same_as(b) and b.is_same_as(c) { a.is_same_as(c) }
}

pub proof fn same_order(a: Fraction, b: Fraction, c: Fraction, d: Fraction) {
  claim if a.is_same_as(c) and b.is_same_as(d) { a.at_most(b) == c.at_most(d) }
}

pub proof fn order_is_transitive(a: Fraction, b: Fraction, c: Fraction) {
  claim if a.at_most(b) and b.at_most(c) { a.at_most(c) }
}

pub proof fn same_on_a_line(m: Fraction, c: Fraction, t: Fraction, u: Fraction) {
  claim if t.is_same_as(u) { m.times(t).plus(c).is_same_as(m.times(u).plus(c)) }
}

// The line with slope m that starts from (t, r) reaches (u, s), if m is the rise over the run.
pub proof fn line_joins_its_points(
  t: Fraction,
  r: Fraction,
  u: Fraction,
  s: Fraction,
  m: Fraction,
) {
  require m.times(u.plus(t.negated())).is_same_as(s.plus(r.negated()))

  spec c = r.plus(m.times(t).negated())
  claim m.times(t).plus(c).is_same_as(r)
  claim m.times(u).plus(c).is_same_as(s)
}

// If the line m × t + c is under the line n × t + d at `low` and `high`, it's under it in between.
pub proof fn lines_keep_order(
  m: Fraction,
  c: Fraction,
  n: Fraction,
  d: Fraction,
  low: Fraction,
  t: Fraction,
  high: Fraction,
) {
  claim if low.at_most(t)
      and t.at_most(high)
      and m.times(low).plus(c).at_most(n.times(low).plus(d))
      and m.times(high).plus(c).at_most(n.times(high).plus(d)) {
    m.times(t).plus(c).at_most(n.times(t).plus(d))
  }

  // The gap between two lines is a line too, here with its denominators cleared.
  slope = (n.top * m.bottom - m.top * n.bottom) * c.bottom * d.bottom
  intercept = (d.top * c.bottom - c.top * d.bottom) * m.bottom * n.bottom
  gap_is_a_line(m, c, n, d, low, slope, intercept)
  gap_is_a_line(m, c, n, d, t, slope, intercept)
  gap_is_a_line(m, c, n, d, high, slope, intercept)  // Both ends matter, one for each slope.
  line_stays_positive(slope, intercept, low, t, high)
}

proof fn gap_is_a_line(
  m: Fraction,
  c: Fraction,
  n: Fraction,
  d: Fraction,
  t: Fraction,
  slope: Int,
  intercept: Int,
) {
  require slope == (n.top * m.bottom - m.top * n.bottom) * c.bottom * d.bottom
  require intercept == (d.top * c.bottom - c.top * d.bottom) * m.bottom * n.bottom

  claim m.times(t).plus(c).at_most(n.times(t).plus(d))
    == (slope * t.top + intercept * t.bottom >= 0)
}

proof fn line_stays_positive(
  slope: Int,
  intercept: Int,
  low: Fraction,
  t: Fraction,
  high: Fraction,
) {
  claim if low.at_most(t)
      and t.at_most(high)
      and slope * low.top + intercept * low.bottom >= 0
      and slope * high.top + intercept * high.bottom >= 0 {
    slope * t.top + intercept * t.bottom >= 0
  }
}
