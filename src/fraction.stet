// The arithmetic of fractions, in which claims are stated. None of it runs.

pub spec data Fraction { top: Int, bottom: Int } where bottom > 0

pub spec fn Fraction.at_most(self, other: Fraction) -> Bool {
  @top * other.bottom <= other.top * @bottom
}

pub spec fn Fraction.negated(self) -> Fraction { Fraction { top: -@top, bottom: @bottom } }

pub spec fn Fraction.plus(self, other: Fraction) -> Fraction {
  Fraction { top: @top * other.bottom + other.top * @bottom, bottom: @bottom * other.bottom }
}

pub spec fn Fraction.times(self, other: Fraction) -> Fraction {
  Fraction { top: @top * other.top, bottom: @bottom * other.bottom }
}

pub proof fn adding_keeps_order(a: Fraction, b: Fraction, c: Fraction) {
  claim a.plus(c).at_most(b.plus(c)) == a.at_most(b)

  scaling_keeps_sign(b.top * a.bottom - a.top * b.bottom, c.bottom * c.bottom)
}

pub proof fn multiplying_keeps_order(a: Fraction, b: Fraction, c: Fraction) {
  require c.top > 0

  claim a.times(c).at_most(b.times(c)) == a.at_most(b)

  scaling_keeps_sign(b.top * a.bottom - a.top * b.bottom, c.top * c.bottom)
}

pub proof fn scaling_keeps_sign(n: Int, factor: Int) {
  require factor > 0

  claim (n * factor >= 0) == (n >= 0)
}
