// A rating that depends on temperature. It's a straight line between each two listed temperatures,
// and doesn't exist outside them. Temperatures are in °C.
import ./fraction { Fraction }
import ./interval { Interval }
import ./number { Number }

pub data Point { temperature: Number, rating: Number }

// Throughout `span`, the rating is slope × temperature + intercept.
pub data Piece { span: Interval, slope: Number, intercept: Number }

pub type Curve { pub readonly span: Interval, pub readonly pieces: List<Piece> }
  // A comparison goes piece by piece, so a gap would be a temperature that nothing checked.
  claim fill(@pieces, @span)

spec fn fill(pieces: [Piece], span: Interval) -> Bool {
  every t: Fraction {
    if span.holds(t) {
      any piece in pieces { piece.span.holds(t) }
    }
  }
}

// Returns none unless there's a point, and each is hotter than the one before.
pub fn Curve.through(points: [Point]) -> Curve? {
  first = try points.first()
  var span = Interval.point(first.temperature), pieces = List<Piece>()
  if points.size == 1 {
    pieces.push(Piece { span, slope: Number(0), intercept: first.rating })
  }

  for i in 1..points.size {
    invariant span.low == first.temperature and span.high == points[i - 1].temperature
    invariant if i > 1 or points.size == 1 { fill(pieces, span) }

    cold = points[i - 1]
    hot = points[i]
    width = hot.temperature.minus(cold.temperature)
    if width.sign() <= 0 { return none }
    proof fraction.order_is_transitive(
      first.temperature.exact(),
      cold.temperature.exact(),
      hot.temperature.exact(),
    )
    slope = hot.rating.minus(cold.rating).divided_by(width)
    intercept = cold.rating.minus(slope.times(cold.temperature))
    pieces.push(Piece {
      span: Interval.between(cold.temperature, hot.temperature),
      slope,
      intercept,
    })

    span = Interval.between(first.temperature, hot.temperature)
  }

  Curve { span, pieces }
}

pub spec fn Piece.exact_at(self, temperature: Fraction) -> Fraction {
  @slope.exact().times(temperature).plus(@intercept.exact())
}

fn Piece.at(self, temperature: Number) -> Number {
  claim result.exact() == @exact_at(temperature.exact())

  @slope.times(temperature).plus(@intercept)
}

// A temperature at which the curve that should be the lower one is above the other.
pub data Crossing { temperature: Number, lower: Number, upper: Number }

// At no temperature in `span` that both curves have is `lower` above `upper`.
pub spec fn stays_under(lower: Curve, upper: Curve, span: Interval) -> Bool {
  every a in lower.pieces {
    every b in upper.pieces { piece_stays_under(a, b, span) }
  }
}

pub spec fn piece_stays_under(lower: Piece, upper: Piece, span: Interval) -> Bool {
  every t: Fraction {
    if span.holds(t) and lower.span.holds(t) and upper.span.holds(t) {
      lower.exact_at(t).at_most(upper.exact_at(t))
    }
  }
}

pub fn find_crossing(lower: Curve, upper: Curve, span: Interval) -> Crossing? {
  claim (result is none) == stays_under(lower, upper, span)

  for a in lower.pieces {
    for b in upper.pieces {
      if find_piece_crossing(a, b, span) is some(crossing) { return crossing }
    }
  }

  none
}

// Two straight lines that are in order at both ends of a span are in order all through it.
fn find_piece_crossing(lower: Piece, upper: Piece, span: Interval) -> Crossing? {
  claim (result is none) == piece_stays_under(lower, upper, span)

  shared = try (try lower.span.overlap(upper.span)).overlap(span)
  proof every_point_between(lower, upper, shared)
  crossing_at(lower, upper, shared.low) else crossing_at(lower, upper, shared.high)
}

fn crossing_at(lower: Piece, upper: Piece, temperature: Number) -> Crossing? {
  claim (result is none) == is_under_at(lower, upper, temperature.exact())

  found = Crossing { temperature, lower: lower.at(temperature), upper: upper.at(temperature) }
  if found.lower.is_at_most(found.upper) { none } else { found }
}

spec fn is_under_at(lower: Piece, upper: Piece, t: Fraction) -> Bool {
  lower.exact_at(t).at_most(upper.exact_at(t))
}

proof fn every_point_between(lower: Piece, upper: Piece, span: Interval) {
  claim if is_under_at(lower, upper, span.low.exact())
      and is_under_at(lower, upper, span.high.exact()) {
    every t: Fraction {
      if span.holds(t) { is_under_at(lower, upper, t) }
    }
  }

  prove every t: Fraction {
    if is_under_at(lower, upper, span.low.exact())
        and is_under_at(lower, upper, span.high.exact())
        and span.holds(t) {
      is_under_at(lower, upper, t)
    }
  } by {
    fraction.lines_keep_order(
      lower.slope.exact(),
      lower.intercept.exact(),
      upper.slope.exact(),
      upper.intercept.exact(),
      span.low.exact(),
      t,
      span.high.exact(),
    )
  }
}
