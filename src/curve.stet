// A rating that depends on temperature. It's a straight line between each two listed temperatures,
// and doesn't exist outside them. Temperatures are in °C.
import ./fraction { Fraction }
import ./interval { Interval }
import ./number { Number, at_most }

pub data Point { temperature: Number, rating: Number }

// Throughout `span`, the rating is slope × temperature + intercept.
pub data Piece { span: Interval, slope: Number, intercept: Number }

pub type Curve { pub readonly span: Interval, pub readonly pieces: List<Piece> }
  // A comparison goes piece by piece, so a gap would be a temperature that nothing checked.
  claim fill(@pieces, @span)

spec fn fill(pieces: [Piece], span: Interval) -> Bool {
  every t: Fraction {
    if span.holds(t) {
      any piece in pieces { piece.span.holds(t) }
    }
  }
}

spec fn Piece.passes_through(self, point: Point) -> Bool {
  @exact_at(point.temperature.exact()).is_same_as(point.rating.exact())
}

// Only one straight line passes through two points, so this settles every rating between them.
spec fn Piece.joins(self, cold: Point, hot: Point) -> Bool {
  @span.low == cold.temperature
    and @span.high == hot.temperature
    and @passes_through(cold)
    and @passes_through(hot)
}

// The curve has a piece from each point to the next, and nothing else.
pub spec fn Curve.joins(self, points: [Point]) -> Bool {
  last = points.size - 1
  last >= 0
    and @span.low == points[0].temperature
    and @span.high == points[last].temperature
    and @pieces.size == max(last, 1)
    and every i, piece in @pieces { piece.joins(points[i], points[min(i + 1, last)]) }
}

spec fn get_hotter(points: [Point]) -> Bool {
  every i in 1..points.size {
    not at_most(points[i].temperature, points[i - 1].temperature)
  }
}

pub fn Curve.through(points: [Point]) -> Curve? {
  claim (result is not none) == (points.size > 0 and get_hotter(points))
  claim if result is some(curve) { curve.joins(points) }

  first = try points.first()
  var span = Interval.point(first.temperature), pieces = List<Piece>()
  if points.size == 1 {
    pieces.push(Piece { span, slope: Number(0), intercept: first.rating })
  }

  for i in 1..points.size {
    invariant span.low == first.temperature and span.high == points[i - 1].temperature
    invariant if i > 1 or points.size == 1 { fill(pieces, span) }
    invariant pieces.size == if points.size == 1 { 1 } else { i - 1 }
    invariant every k, piece in pieces {
      piece.joins(points[k], points[min(k + 1, points.size - 1)])
    }

    cold = points[i - 1]
    hot = points[i]
    if hot.temperature.is_at_most(cold.temperature) { return none }
    proof fraction.order_is_transitive(
      first.temperature.exact(),
      cold.temperature.exact(),
      hot.temperature.exact(),
    )
    pieces.push(Piece.between(cold, hot))
    span = Interval.between(first.temperature, hot.temperature)
  }

  Curve { span, pieces }
}

fn Piece.between(cold: Point, hot: Point) -> Piece {
  require cold.temperature.is_below(hot.temperature)

  claim result.joins(cold, hot)

  slope = hot.rating.minus(cold.rating).divided_by(hot.temperature.minus(cold.temperature))
  intercept = cold.rating.minus(slope.times(cold.temperature))
  proof fraction.line_joins_its_points(
    cold.temperature.exact(),
    cold.rating.exact(),
    hot.temperature.exact(),
    hot.rating.exact(),
    slope.exact(),
  )
  Piece { span: Interval.between(cold.temperature, hot.temperature), slope, intercept }
}

pub spec fn Piece.exact_at(self, temperature: Fraction) -> Fraction {
  @slope.exact().times(temperature).plus(@intercept.exact())
}

fn Piece.at(self, temperature: Number) -> Number {
  claim result.exact() == @exact_at(temperature.exact())

  @slope.times(temperature).plus(@intercept)
}

// A temperature at which the curve that should be the lower one is above the other.
pub data Crossing { temperature: Number, lower: Number, upper: Number }

// At no temperature in `span` that both curves have is `lower` above `upper`.
pub spec fn stays_under(lower: Curve, upper: Curve, span: Interval) -> Bool {
  every a in lower.pieces {
    every b in upper.pieces { piece_stays_under(a, b, span) }
  }
}

pub spec fn piece_stays_under(lower: Piece, upper: Piece, span: Interval) -> Bool {
  every t: Fraction {
    if span.holds(t) and lower.span.holds(t) and upper.span.holds(t) {
      lower.exact_at(t).at_most(upper.exact_at(t))
    }
  }
}

pub fn find_crossing(lower: Curve, upper: Curve, span: Interval) -> Crossing? {
  claim (result is none) == stays_under(lower, upper, span)

  for a in lower.pieces {
    for b in upper.pieces {
      if find_piece_crossing(a, b, span) is some(crossing) { return crossing }
    }
  }

  none
}

// Two straight lines that are in order at both ends of a span are in order all through it.
fn find_piece_crossing(lower: Piece, upper: Piece, span: Interval) -> Crossing? {
  claim (result is none) == piece_stays_under(lower, upper, span)

  shared = try (try lower.span.overlap(upper.span)).overlap(span)
  proof every_point_between(lower, upper, shared)
  crossing_at(lower, upper, shared.low) else crossing_at(lower, upper, shared.high)
}

fn crossing_at(lower: Piece, upper: Piece, temperature: Number) -> Crossing? {
  claim (result is none) == is_under_at(lower, upper, temperature.exact())

  found = Crossing { temperature, lower: lower.at(temperature), upper: upper.at(temperature) }
  if found.lower.is_at_most(found.upper) { none } else { found }
}

spec fn is_under_at(lower: Piece, upper: Piece, t: Fraction) -> Bool {
  lower.exact_at(t).at_most(upper.exact_at(t))
}

proof fn every_point_between(lower: Piece, upper: Piece, span: Interval) {
  claim if is_under_at(lower, upper, span.low.exact())
      and is_under_at(lower, upper, span.high.exact()) {
    every t: Fraction {
      if span.holds(t) { is_under_at(lower, upper, t) }
    }
  }

  prove every t: Fraction {
    if is_under_at(lower, upper, span.low.exact())
        and is_under_at(lower, upper, span.high.exact())
        and span.holds(t) {
      is_under_at(lower, upper, t)
    }
  } by {
    fraction.lines_keep_order(
      lower.slope.exact(),
      lower.intercept.exact(),
      upper.slope.exact(),
      upper.intercept.exact(),
      span.low.exact(),
      t,
      span.high.exact(),
    )
  }
}

// The harm that must never happen: a part passes although, at some temperature that's compared, the
// two catalogs themselves list it as the worse one.
pub proof fn listed_ratings_are_in_order(
  lower: [Point],
  upper: [Point],
  span: Interval,
  i: Size,
  j: Size,
) {
  require i < lower.size and j < upper.size
  require lower[i].temperature.exact().is_same_as(upper[j].temperature.exact())
  require span.holds(lower[i].temperature.exact())

  claim if Curve.through(lower) is some(a)
      and Curve.through(upper) is some(b)
      and find_crossing(a, b, span) is none {
    at_most(lower[i].rating, upper[j].rating)
  }

  if Curve.through(lower) returns some(a)
      and Curve.through(upper) returns some(b)
      and stays_under(a, b, span) {
    t = lower[i].temperature.exact()
    (low_piece, high_piece) = (a.pieces[max(i - 1, 0)], b.pieces[max(j - 1, 0)])
    rates_a_point(low_piece, lower[i], t)
    rates_a_point(high_piece, upper[j], t)
    fraction.same_order(
      low_piece.exact_at(t),
      high_piece.exact_at(t),
      lower[i].rating.exact(),
      upper[j].rating.exact(),
    )
  }
}

proof fn rates_a_point(piece: Piece, end: Point, t: Fraction) {
  require piece.passes_through(end) and t.is_same_as(end.temperature.exact())
  require piece.span.low == end.temperature or piece.span.high == end.temperature

  claim piece.span.holds(t) and piece.exact_at(t).is_same_as(end.rating.exact())

  fraction.order_is_transitive(piece.span.low.exact(), end.temperature.exact(), t)
  fraction.order_is_transitive(t, end.temperature.exact(), piece.span.high.exact())  // Both ends.
  fraction.same_on_a_line(piece.slope.exact(), piece.intercept.exact(), t, end.temperature.exact())
}
