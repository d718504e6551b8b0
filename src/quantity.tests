import ./helpers { range, rated, single }
import ./rule { Rule }

fn pressure() -> Quantity {
  Quantity { units: Units { assumed: :megapascal, wanted: :bar }, is_rating: true }
}

fn width(general: Str) -> Quantity {
  units = Units { assumed: :millimeter, wanted: :millimeter }
  Quantity {
    units,
    is_rating: false,
    general_tolerance: notation.read_general_tolerance(general, units),
  }
}

fn are_alike(a: Value, b: Value) -> Bool {
  exceed = Rule { attribute: "any", demand: :meet_or_exceed, unit: :number }
  exceed.judge(a, b) == :passed and exceed.judge(b, a) == :passed
}

test "ratings are listed by temperature, in any units" {
  expect are_alike(pressure().read("1 MPa @ 68 F; 600 kPa @ 212 °F"), rated([(20, 10), (100, 6)]))
  expect are_alike(pressure().read("1@-20..80C;.6@120C"), rated([(-20, 10), (80, 10), (120, 6)]))
  expect are_alike(pressure().read("1"), single("10"))
}

test "a list of ratings that's unclear is refused" {
  text =
    each("1 @ 20", "1 @ 20 C; 2", "1 @ 80 C; 2 @ 20 C", "1 @ 20 C; 2 @ 68 F", "1..2 @ 20 C", "@")
  expect pressure().read(text) fails Unreadable { .. }
  expect pressure()
    .read(each("1 @ 20..80 C; 2 @ 50..90 C", "1 @ 20..80 C; 2 @ 80 C")) fails Unreadable { .. }
  expect width("±1%").read("1 @ 20 C") fails Unreadable { .. }
}

test "a bare rating isn't put in its column's unit when the rest of its list has another" {
  text = each("100 bar @ 20 C; 60 @ 120 C", "100 @ 20 C; 60 bar @ 120 C")
  expect pressure().read(text) fails Unreadable { .. }
}

test "a derating table turns a plain rating into a curve, and leaves a curve alone" {
  factors = notation.read_points(
    "1 @ 0 to 120 C; 0.9 @ 200 C",
    Units { assumed: none, wanted: :number },
    :setting,
  )
  derated = Quantity { ..pressure(), derating: factors }
  expect are_alike(derated.read("2"), rated([(0, 20), (120, 20), (200, 18)]))
  expect are_alike(derated.read("2 @ 200 C"), rated([(200, 20)]))
  expect derated.read("2 ±1") fails Unreadable { .. }
}

test "a general tolerance applies where a cell has none, and keeps its own unit" {
  expect are_alike(width("±100 um").read("7"), range("6.9", "7.1"))
  expect are_alike(width("±0.1 mm").read("1 in"), range("25.3", "25.5"))
  expect are_alike(width(each("+100/-200 um", "+0.1 mm/-0.2")).read("7"), range("6.8", "7.1"))
  expect are_alike(width(each("+2/-3 mm", "+2 mm/-3")).read("7"), range("4", "9"))
  expect are_alike(width("h11").read("40"), range("39.84", "40"))
  expect are_alike(width("±0.1 mm").read("7 ±0.3"), range("6.7", "7.3"))
  expect width(each("±0.1", "0.1 mm", "±1 N", "+100 um/-200")) fails Unreadable { .. }
}

test "a rating by temperature never loses its tolerance" {
  loose = Quantity {
    ..pressure(),
    general_tolerance: notation.read_general_tolerance("±10%", pressure().units),
  }

  expect are_alike(loose.read("1"), range("9", "11"))
  expect loose.read("1 @ 20 C") fails Unreadable { .. }
  expect pressure().read("1 ±10% @ 20 C") fails Unreadable { .. }
}
