import ./helpers { curve_of }

fn crossing_text(lower: [(Int, Int)], upper: [(Int, Int)], coldest: Int, hottest: Int) -> Text? {
  span = Interval.between(Number(coldest), Number(hottest))
  found = try find_crossing(
    curve_of(lower) else panic("rising"),
    curve_of(upper) else panic("rising"),
    span,
  )
  "{found.lower.text()} > {found.upper.text()} at {found.temperature.text()}"
}

test "temperatures have to rise" {
  expect curve_of([]) is none
  expect curve_of([(20, 5), (20, 4)]) is none
  expect curve_of([(20, 5), (80, 4), (50, 4)]) is none
}

test "a dip between the other curve's points is found" {
  expect crossing_text([(0, 10), (100, 4)], [(0, 12), (50, 6), (100, 5)], 0, 100) == "7 > 6 at 50"
  expect crossing_text([(0, 8), (30, 9), (90, 1)], [(0, 10), (90, 2)], 0, 90)
    == "9 > ~7.333333 at 30"
}

test "only the span is compared" {
  expect crossing_text([(0, 10), (100, 10)], [(0, 15), (100, 5)], 0, 50) is none
  expect crossing_text([(0, 10), (100, 10)], [(0, 15), (100, 5)], 0, 51) == "10 > 9.9 at 51"
}

test "a curve may have one point" {
  expect crossing_text([(20, 9)], [(0, 10), (100, 0)], 20, 20) == "9 > 8 at 20"
  expect crossing_text([(20, 8)], [(0, 10), (100, 0)], 20, 20) is none
}

test "the pieces join the points, end to end" (start: i16, first: i16, steps: List<(u8, i16)>) {
  var points: List<(Int, Int)> = [(start, first)]
  for (gap, rating) in steps { points.push((points[points.size - 1].0 + gap + 1, rating)) }
  curve = curve_of(points) else panic("the temperatures rise")

  expect curve.span.low.is_same_as(Number(start))
  expect curve.span.high.is_same_as(Number(points[points.size - 1].0))
  expect curve.pieces.size == max(steps.size, 1)
  for i, piece in curve.pieces {
    (cold, cold_rating) = points[i]
    (hot, hot_rating) = points[min(i + 1, steps.size)]
    expect piece.span.low.is_same_as(Number(cold)) and piece.span.high.is_same_as(Number(hot))
    expect piece.at(Number(cold)).is_same_as(Number(cold_rating))
    expect piece.at(Number(hot)).is_same_as(Number(hot_rating))
  }
}
