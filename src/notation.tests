// Reads a cell from a column in `assumed`, and writes what it means in `wanted`.
fn meaning(text: Str, assumed: Unit? = :millimeter, wanted: Unit = :millimeter) -> Text {
  match read_amount(text, Units { assumed, wanted }) {
    :single(amount) => "just {amount.text()}"
    :range(limits) => limits.text()
  }
}

test "a number alone has no tolerance" {
  expect meaning(each("25", "25.000 mm", "2.5cm", "Ø25")) == "just 25"
  expect meaning(each("1 1/4", "1-1/4", "1.25\"", "1-1/4 inches"), :inch) == "just 31.75"
  expect meaning(each("5/8", ".625"), :inch) == "just 15.875"
  expect meaning("70", none, :number) == "just 70"
}

test "a tolerance to both sides" {
  text = each("25 ±0.1", "25+/-.1", "25 +- 0.1 mm", "25 mm ±100 µm", "25 ±0.4%")
  expect meaning(text) == "24.9 to 25.1"
  expect meaning("1 ±0.001 in", none) == "25.3746 to 25.4254"
  expect meaning("1 in ±1/64") == "25.003125 to 25.796875"
}

test "two deviations, in either order" {
  text = each("25 +0.02/-0.01", "25 -0.01/+0.02", "25+0.02-0.01", "25 mm +20/\u{2212}10 um")
  expect meaning(text) == "24.99 to 25.02"
  expect meaning(each("25 0/-0.01", "25 +0 -0.01", "25 -0.01/0")) == "24.99 to 25"
  expect meaning("25 +0.3/+0.15") == "25.15 to 25.3"
  expect meaning("200 +5/-10%") == "180 to 210"
  expect meaning("-200 +5/-10%") == "-220 to -190"
}

test "an ISO class" {
  expect meaning(each("47 H8", "47H8", "4.7 cm H8")) == "47 to 47.039"
  expect meaning("1 h6", :inch, :micrometer) == "25387 to 25400"
  expect meaning(each("600 H7", "25 k6")) fails Unreadable { .. }
  expect meaning("25 H7", :newton, :newton) fails Unreadable { .. }
}

test "two limits" {
  text = each("24.9..25.1", "24.9...25.1", "24.9 to 25.1", "24.9-25.1", "24.9 ~ 25.1", "25.1/24.9")
  expect meaning(text) == "24.9 to 25.1"
  expect meaning("1/4-1/2", :inch) == "6.35 to 12.7"
  expect meaning("0-1/4", :inch) == "0 to 6.35"
  expect meaning("1 to 2 in") == "25.4 to 50.8"
}

test "a temperature's tolerance is a difference" {
  expect meaning("212 ±9", :fahrenheit, :celsius) == "95 to 105"
  text = each("-40 to 212 °F", "-40/+100", "-40 - 100", "-40 F..100 C")
  expect meaning(text, :celsius, :celsius) == "-40 to 100"
}

test "what could mean two things is refused" {
  text = each("25 -0.1", "25-0.1", "25 +0.1", "25 0.1", "25 2/15", "25 1/2", "25/26", "1 ±0.001 in")
  expect meaning(text) fails Unreadable { .. }
  expect meaning(each("25 ±10 um", ".1...5", "25 ±-1", "25 21/0", "1 000 000")) fails Unreadable {
    ..,
  }

  expect meaning(
    each("-40 -10", "100 ±5%", "-40/120", "80/+120"),
    :celsius,
    :celsius,
  ) fails Unreadable { .. }
  expect meaning("14.8/7.8", :kilonewton, :newton) fails Unreadable { .. }
  expect meaning("25", none) fails Unreadable { reason: "has no unit" }
}

test "only a proper fraction in halves, quarters and so on is part of an inch" {
  expect meaning(each("1/3", "3/10", "0/2", "2/2", "5/4", "1 5/4"), :inch) fails Unreadable { .. }
}

test "a unit has to be a whole word" {
  expect meaning(each("25 mm0/-1", "25 mH7", "1 into 2 in")) fails Unreadable { .. }
}

test "three dots are refused where the last may be a decimal point" {
  expect meaning(each("-.1...5", "+.1...5", "Ø.1...5")) fails Unreadable { .. }
  expect meaning(each("-0.1...5", "-.1 ... 5", "-.1…5", "-.1..5")) == "-0.1 to 5"
}

test "one size in two units, or a tolerance alone, isn't a range" {
  text = each("1.000/25.4", "25.4 mm/1.0 in", "25.4/0.1", "+0.02/-0.01", "1.25/2")
  expect meaning(text) fails Unreadable { .. }
}

test "a date, or a number with several points, isn't a size with two deviations" {
  text = each("2027-01-02", "25-47-12", "25-1.0-2.0 mm", "1.000.000.000", "25.4.0.0", "25 0.0.0")
  expect meaning(text) fails Unreadable { .. }
  expect meaning(each("25 -1 -2 mm", "25-1/-2 mm")) == "23 to 24"
}

test "a fraction's slash doesn't separate two deviations" {
  expect meaning("1/4-1/2 +1/64 in", :inch) fails Unreadable { .. }
  expect meaning(each("1/2-1/4/+0 in", "1/2 -1/4 +0 in"), :inch) == "6.35 to 12.7"
}

test "what's unclear is still refused with another space, or with its unit" {
  expect meaning("-40  -10", :celsius, :celsius) fails Unreadable { .. }
  expect meaning(each("2027-01-02 mm", "25 - 47 - 12", "1  000 000")) fails Unreadable { .. }
}

// In a column of micrometers, where none of these tests' deviations is large enough to need a unit.
fn meaning_if_any(text: Str) -> Text? {
  meaning(text, :micrometer, :micrometer) catch Unreadable(_) { none }
}

test "wider spaces, a diameter sign or the column's unit never give a cell another meaning" {
  numbers = ["1", "-40", "000", "10", "2.5"]
  joints = ["-", " -", " - ", " ", "/", " +", ".."]
  last = each("", "{each(joints)}{each(numbers)}")
  text = "{each(numbers)}{each(joints)}{each(numbers)}{last}"
  expected = meaning_if_any(text)
  for gap in ["  ", "\t", "\u{a0} "] {
    widened = meaning_if_any(text.replace(" ", gap))
    expect widened is none or widened == expected
  }

  expect meaning_if_any("Ø{text}") == expected and meaning_if_any("{text} um") == expected
}

test "a unit on the first of two numbers isn't taken to be the second's, against the usual one" {
  unclear = Unreadable { reason: "needs a unit on its last number" }
  expect meaning(each("25 +5%/-0.1", "25 mm +20 um/-0.01", "1 in to 30")) fails unclear
  expect meaning(each("-40 C to 212", "-40 C to 0"), :fahrenheit, :celsius) fails unclear
  expect meaning(each("25 mm +20 um/0", "25 +0.02 mm/-0", "25 mm to 25.02")) == "25 to 25.02"
  expect meaning(each("1 in to 2", "1 +1 in/-0"), none) == "25.4 to 50.8"
  expect meaning("1 in +0.1 in/-0.01") == "25.146 to 27.94"
}

test "a size isn't taken to be in micrometers because its tolerance is" {
  expect meaning(each("25 0/-10 um", "1 ±2 thou"), none) fails Unreadable { .. }
}

test "only a length's large deviation needs a unit, which is its own or comes after the pair" {
  expect meaning(each("50 0 mm/-12", "1 in +0.1 in/-0.1", "1 in ±1/16", "0 ±2")) fails Unreadable {
    ..,
  }

  expect meaning(each("50 -12 mm/0", "50 -12/0 mm", "50 0/-24%")) == "38 to 50"
  expect meaning("-100 ±2") == "-102 to -98"
  expect meaning("50 0/-12", :newton, :newton) == "38 to 50"
}

test "what isn't a length is refused" {
  text = each("", "wide", "25 N", "25 MM", "25 m6", "25%", "1,5", "2.5E+1", "25 ±", "25 max", "1/0")
  expect meaning(text) fails Unreadable { .. }
}

// The warning for a cell, which is a list of ratings if it has an "@".
fn warning(text: Str, unit: Unit) -> Text {
  in_units = Units { assumed: unit, wanted: unit }
  if text.contains("@") {
    _ = read_points(text, in_units, :cell) catch e { return e.reason }
  } else {
    _ = read_amount(text, in_units) catch e { return e.reason }
  }

  "none"
}

test warning {
  "25-47-7.5", :millimeter  => "may be a date, or three sizes, or limits and a deviation"
  "20-80 +5", :celsius      => "may be a date, or three sizes, or limits and a deviation"
  "-30 +100/+120", :celsius => "may be a range of temperatures and a peak"
  "10 @ 20 C +5/-5", :bar   => "may be a range of temperatures and a peak"
  "10 @ 20 C ±5%", :bar     => "has a tolerance after @ that may not be the temperature's"
  "10 ±5 @ 20 C", :bar      => "has a range where one rating belongs"
  "50 0/-12", :millimeter   => "needs a unit after so large a tolerance, which may be in um"
  "0...005", :millimeter    => "has three dots, and the last may be a decimal point"
  ".1...005", :millimeter   => "isn't a known way to write a length"
  "25.0/47.0", :millimeter  => "isn't a known way to write a length"
  "26 to 25", :millimeter   => "has its limits the wrong way round"
}

type Micrometers = Int where -999 <= it <= 999

test "deviations give the limits that whole numbers do" (
  size: u16,
  a: Micrometers,
  b: Micrometers,
) {
  text = "{size} mm {signed(a)}/{signed(b)} um"
  expected = Interval.between(Number(Int(size) * 1000 + a), Number(Int(size) * 1000 + b))
  expect meaning(text, none, :micrometer) == expected.text()
}

fn signed(n: Int) -> Text {
  if n > 0 { "+{n}" } else { "{n}" }
}

const pieces: List<Text> = [
  "0", "1", "25", ".", "..", "/", "-", "+", "±", " ", "in", "%", "F", "64", "h7", "é", "//", "#",
]

test "any jumble is read or refused" (picks: List<u8>, wanted: Unit) {
  text = picks.map(pick => pieces[Int(pick) % pieces.size]).join("")
  _ = meaning(text, assumed: wanted, wanted: wanted) catch Unreadable(_) { "refused" }
}
