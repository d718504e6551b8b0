// Writes drawn values in each notation and in each maker's style, and expects to read exactly those
// values back. What a cell means is worked out here in whole numbers.
import ./helpers { has_limits }
import ./joined
import ./marks { Marks }
import ./notation { Units }
import ./number { Number }
import ./quantity { Quantity }
import ./rule { Value }
import ./source { Source }
import ./terms { Unreadable }
import ./units { Unit }

// A number as it's written, in thousandths of its unit.
type Amount = Int where 1 <= it <= 9_999_999
type Deviation = Int where -9999 <= it <= 9999

table Minus  | sign: Str {
  hyphen     | "-"
  minus_sign | "\u{2212}"
  en_dash    | "\u{2013}"
}

table Gap  | space: Str {
  nothing  | ""
  plain    | " "
  no_break | "\u{a0}"
}

table Country | point: Str | thousands: Str {
  nowhere     | "."        | ""
  america     | "."        | ","
  switzerland | "."        | "'"
  germany     | ","        | "."
  france      | ","        | " "
  poland      | ","        | ""
}

data Style { minus: Minus, gap: Gap, country: Country, pads_places: Bool, omits_zero: Bool }

fn Style.number(self, thousandths: Int) -> Text {
  if thousandths < 0 { return "{@minus.sign}{@number(-thousandths)}" }
  whole = (thousandths / 1000).with_commas().replace(",", @country.thousands)
  var places = (thousandths % 1000).zero_pad(3)
  while not @pads_places and places.ends_with("0") { _ = places.pop() }
  if places.is_empty() { return whole }
  "{if @omits_zero and whole == "0" { "" } else { whole }}{@country.point}{places}"
}

fn Style.signed(self, thousandths: Int) -> Text {
  if thousandths < 0 { @number(thousandths) } else { "+{@number(thousandths)}" }
}

fn Style.marks(self) -> Marks {
  Marks {
    decimal: @country.point,
    thousands: if @country.thousands.is_empty() { none } else { @country.thousands },
  }
}

fn Style.read(self, cell: Str, numeric: Quantity) -> Value {
  numeric.read(Source.of_column("a", Map()).text([cell], @marks()) else return :missing)
}

table Length | symbol: Str | nanometers: Int {
  micrometer | "µm"        | 1000
  millimeter | "mm"        | 1_000_000
  centimeter | "cm"        | 10_000_000
  meter      | "m"         | 1_000_000_000
  thou       | "thou"      | 25_400
  inch       | "in"        | 25_400_000
  foot       | "ft"        | 304_800_000
}

fn column_in(length: Length) -> Quantity {
  Quantity {
    units: Units { assumed: Unit.from_symbol(length.symbol), wanted: :millimeter },
    is_rating: false,
  }
}

const picometers_per_mm = 1_000_000_000

// Expects a range between two amounts in picometers, which are thousandths of a nanometer.
fn expect_range(style: Style, cell: Str, column: Quantity, a: Int, b: Int) {
  value = style.read(cell, column)
  expect value is :range(_) and has_limits(value, a, b, picometers_per_mm)

  // No part of a cell is ever passed over.
  for remark in [" max", " 7", "*", " (note)", " ±1"] {
    expect style.read(cell + remark, column) fails Unreadable { .. }
  }
}

test "an amount" (style: Style, size: Amount, unit: Length, other: Length) {
  picometers = size * unit.nanometers
  bare = style.read(style.number(size), column_in(unit))
  labeled = style.read(
    "{each("", "Ø", "⌀ ")}{style.number(size)}{style.gap.space}{unit.symbol}",
    column_in(other),
  )
  for value in [bare, labeled] {
    expect value is :single(_) and has_limits(value, picometers, picometers, picometers_per_mm)
  }
}

// The most that a length may stray where its cell doesn't settle what's meant, in picometers.
fn leeway(size: Int) -> Int { max(picometers_per_mm, size / 50) }

// Tries a size and its tolerance with each way of giving their units.
fn expect_deviations(style: Style, size: Amount, text: Str, a: Int, b: Int, units: [Length; 3]) {
  [unit, fine, other] = units
  gap = style.gap.space
  nominal = style.number(size)
  middle = size * unit.nanometers
  (first, second) = (middle + a * unit.nanometers, middle + b * unit.nanometers)
  expect_range(style, "{nominal}{text}{gap}{unit.symbol}", column_in(unit), first, second)
  for (bare, column) in [("{nominal}{text}", unit), ("{nominal}{gap}{unit.symbol}{text}", other)] {
    if max(a.abs(), b.abs()) * unit.nanometers <= leeway(middle) {
      expect_range(style, bare, column_in(column), first, second)
    } else {
      expect style.read(bare, column_in(column)) fails Unreadable { .. }
    }
  }

  (fine_first, fine_second) = (middle + a * fine.nanometers, middle + b * fine.nanometers)
  both = "{nominal}{gap}{unit.symbol}{text}{gap}{fine.symbol}"
  expect_range(style, both, column_in(other), fine_first, fine_second)
}

test "a tolerance to both sides" (style: Style, size: Amount, play: Amount, units: [Length; 3]) {
  sign = each("±", "+/{style.minus.sign}", "+{style.minus.sign}")
  text = "{style.gap.space}{sign}{style.number(play)}"
  expect_deviations(style, size, text, play, -play, units)
}

test "two deviations" (style: Style, size: Amount, a: Deviation, b: Deviation, units: [Length; 3]) {
  joint = each("/", " / ", " ")

  // Without a slash, a minus sign that touched the size would be the dash of two limits.
  gap = if style.gap == :nothing and a < 0 and joint == " " { " " } else { style.gap.space }
  expect_deviations(style, size, "{gap}{style.signed(a)}{joint}{style.signed(b)}", a, b, units)
}

test "a dash that may join two limits begins a tolerance only with a slash, in any unit" (
  style: Style,
  numbers: [Amount; 2],
  last: Deviation,
  unit: Unit,
) {
  (gap, minus) = (style.gap.space, style.minus.sign)
  column = Quantity { units: Units { assumed: unit, wanted: unit }, is_rating: false }
  first = style.number(numbers[0]) + each("", " {unit.symbol()}")
  limits = first + each("{minus}{gap}", " {minus} ") + style.number(numbers[1])
  third = "{style.signed(last)} {unit.symbol()}"
  for cell in [
    "{limits}{gap}{third}",
    "{limits} 0",
    "{limits} {minus} {style.number(last.abs())}",
  ] {
    expect style.read(cell, column) fails Unreadable { .. }
  }

  if unit.measure != :temperature {
    value = style.read("{limits}{gap}/{gap}{third}", column)
    expect has_limits(value, numbers[0] - numbers[1], numbers[0] + last, 1000)
  }
}

test "a zero deviation needs no sign" (
  style: Style,
  size: Amount,
  a: Deviation,
  units: [Length; 3],
) {
  text = each(" 0/{style.signed(a)}", " {style.signed(a)}/0", " {style.signed(a)} 0")
  expect_deviations(style, size, text, a, 0, units)
}

test "a deviation with no unit is read right up to the leeway, and no further" (
  style: Style,
  size: Amount,
  units: [Length; 3],
) {
  [unit, _, _] = units
  a = leeway(size * unit.nanometers) / unit.nanometers + each(0, 1)
  (text, first, second) = each(
    (" ±{style.number(a)}", a, -a),
    (" 0/{style.signed(-a)}", 0, -a),
    (" {style.signed(a)}/0", a, 0),
  )
  expect_deviations(style, size, text, first, second, units)
}

test "a percentage is of the nominal size" (
  style: Style,
  size: Amount,
  a: Deviation,
  b: Deviation,
) {
  (text, first, second) = each(
    ("±{style.number(a.abs())}%", a, -a),
    ("{style.signed(a)}/{style.signed(b)}%", a, b),
    ("{style.signed(a)} % {style.signed(b)} %", a, b),
  )
  value = style.read("{style.number(size)} {text}", column_in(:millimeter))
  expect has_limits(value, size * (100_000 + first), size * (100_000 + second), 100_000_000)
}

test "two limits" (style: Style, low: Amount, width: Amount, unit: Length, other: Length) {
  gap = style.gap.space
  separator =
    each(" to ", " .. ", " ... ", "{gap}…{gap}", "{gap}~{gap}", "{gap}{style.minus.sign}{gap}")
  (first, second) = (style.number(low), style.number(low + width))
  (a, b) = (low * unit.nanometers, (low + width) * unit.nanometers)
  expect_range(style, "{first}{separator}{second}", column_in(unit), a, b)
  expect_range(style, "{first}{separator}{second}{gap}{unit.symbol}", column_in(other), a, b)
  labeled = "{first}{gap}{unit.symbol}{separator}{second}{gap}{unit.symbol}"
  expect_range(style, labeled, column_in(other), a, b)
  expect style.read("{second}{separator}{first}", column_in(unit)) fails Unreadable { .. }
}

type Thousandths = Int where 1 <= it <= 99

// Two dots and a decimal point look like three dots, which a spreadsheet may make into one mark.
test "a limit that has no zero before its point isn't taken for a whole number" (
  whole: u8,
  places: Thousandths,
  unit: Length,
) {
  rest = "{each("", " ")}...{places.zero_pad(3)}{each("", " {unit.symbol}")}"
  for low in ["0", "-{whole}", "0 {unit.symbol}", "0.000"] {
    cell = low + rest
    for typed in [cell, cell.replace("...", "…")] {
      expect column_in(unit).read(typed) fails Unreadable { .. }
    }
  }
}

test "limits with three dots are read, unless the last has a needless zero" (
  style: Style,
  high: Amount,
  unit: Length,
) {
  dots = "0{style.gap.space}{each("...", "…")}{style.gap.space}{each("", "+")}"
  last = Style { ..style, omits_zero: false }.number(high)
  expect_range(style, dots + last, column_in(unit), 0, high * unit.nanometers)
  expect_range(style, dots + "0", column_in(unit), 0, 0)
  expect style.read("{dots}0{last}", column_in(unit)) fails Unreadable { .. }
}

test "limits with a slash are close together" (drawn: Style, a: Amount, b: Amount, unit: Length) {
  style = Style { ..drawn, pads_places: true }
  farthest = a + leeway(a * unit.nanometers) / unit.nanometers
  for other in [b, a + b % a, 2 * a - 1, 2 * a, farthest, farthest + 1] {
    cell =
      each("{style.number(a)}/{style.number(other)}", "{style.number(other)}/{style.number(a)}")
    (low, high) = (min(a, other) * unit.nanometers, max(a, other) * unit.nanometers)
    if high < 2 * low and high - low <= leeway(low) {
      expect_range(style, cell, column_in(unit), low, high)
    } else {
      expect style.read(cell, column_in(unit)) fails Unreadable { .. }
    }
  }
}

test "each fraction of an inch" (whole: u8, minus: Minus) {
  bottom = each(2, 4, 8, 16, 32, 64, 128)
  style = Style { minus, gap: :plain, country: :nowhere, pads_places: false, omits_zero: false }
  for top in [1, bottom / 2, bottom - 1] {
    for joint in [" ", minus.sign] {
      cell = if whole == 0 { "{top}/{bottom}" } else { "{whole}{joint}{top}/{bottom}" }
      tenths_of_mm = (Int(whole) * bottom + top) * 254
      value = style.read(cell, column_in(:inch))
      expect value is :single(_) and has_limits(value, tenths_of_mm, tenths_of_mm, bottom * 10)
      expect style.read(cell, column_in(:millimeter)) fails Unreadable { .. }
    }
  }
}

test "a general tolerance is for a bare amount" (style: Style, size: Amount, units: [Length; 2]) {
  [unit, fine] = units
  general = notation.read_general_tolerance("+3/-0.5 {fine.symbol}", column_in(unit).units)
  middle = size * unit.nanometers
  (low, high) = (middle - 500 * fine.nanometers, middle + 3000 * fine.nanometers)
  column = Quantity { ..column_in(unit), general_tolerance: general }
  expect has_limits(style.read(style.number(size), column), low, high, picometers_per_mm)
  own = style.read("{style.number(size)} ±0", column)
  expect has_limits(own, middle, middle, picometers_per_mm)
}

// A reading is `zero` at 0 °C, in thousandths, and a degree is so many ninths of a °C.
table Scale  | symbol: Str | zero: Int | ninths: Int {
  celsius    | "°C"        | 0         | 9
  fahrenheit | "F"         | 32_000    | 5
  kelvin     | "K"         | 273_150   | 9
}

type Reading = Int where -300_000 <= it <= 900_000

// In 9,000ths of a °C.
fn Scale.level(self, reading: Int) -> Int { (reading - @zero) * @ninths }

fn temperatures_in(scale: Scale) -> Quantity {
  Quantity {
    units: Units { assumed: Unit.from_symbol(scale.symbol), wanted: :celsius },
    is_rating: false,
  }
}

test "temperatures, on both sides of zero" (style: Style, ends: [Reading; 2], scales: [Scale; 2]) {
  [scale, other] = scales
  (cold, hot) = (min(ends[0], ends[1]), max(ends[0], ends[1]))
  span = each(
    "{style.number(cold)} to {style.number(hot)}",
    "{style.number(cold)} {style.minus.sign} {style.signed(hot)}",
    "{style.signed(cold)}..{style.signed(hot)}",
    "{style.signed(cold)}/{style.signed(hot)}",
  )
  bare = style.read(span, temperatures_in(scale))
  expect has_limits(bare, scale.level(cold), scale.level(hot), 9000)

  labeled = "{style.number(cold)} to {style.number(hot)}{style.gap.space}{scale.symbol}"
  value = style.read(labeled, temperatures_in(other))
  expect has_limits(value, scale.level(cold), scale.level(hot), 9000)
}

test "a temperature may have a tolerance to both sides, but never two deviations" (
  style: Style,
  readings: [Reading; 3],
  play: Amount,
  scale: Scale,
) {
  [middle, a, b] = readings
  unit = each("", "{style.gap.space}{scale.symbol}")
  sign = each("±", "+/{style.minus.sign}", "+{style.minus.sign}")
  value =
    style.read("{style.number(middle)} {sign}{style.number(play)}{unit}", temperatures_in(scale))
  expect has_limits(value, scale.level(middle - play), scale.level(middle + play), 9000)

  rated = "10 @ {style.number(middle)} {sign}{style.number(play)} {scale.symbol}"
  expect_curve(style.read(rated, pressures()), [
    (scale.level(middle - play), 10_000),
    (scale.level(middle + play), 10_000),
  ])

  for joint in ["/", " / ", " "] {
    for (first, second) in [(a, b), (a, 0), (play, -play)] {
      cell = "{style.number(middle)} {style.signed(first)}{joint}{style.signed(second)}"
      expect style.read(cell + unit, temperatures_in(scale)) fails Unreadable { .. }
      expect style.read("10 @ {cell} {scale.symbol}", pressures()) fails Unreadable { .. }
    }
  }
}

fn pressures() -> Quantity {
  Quantity { units: Units { assumed: :bar, wanted: :bar }, is_rating: true }
}

type Label = bare | bar | mpa

// A rating may hold over a `plateau` of degrees, and the next is listed `rise` degrees after it.
data Entry { rating: Amount, rise: Amount, plateau: Amount?, label: Label }
type Entries = List<Entry> where 1 <= it.size <= 4

test "ratings by temperature" (style: Style, start: Reading, scale: Scale, entries: Entries) {
  var texts = List<Text>(), points = List<(Int, Int)>(), reading: Int = start
  for entry in entries {
    millibars = if entry.label == :mpa { entry.rating * 10 } else { entry.rating }
    var temperatures = style.number(reading)
    points.push((scale.level(reading), millibars))
    if entry.plateau is some(plateau) {
      reading += plateau
      temperatures.add(" to {style.number(reading)}")
      points.push((scale.level(reading), millibars))
    }

    gap = style.gap.space
    unit = match entry.label {
      :bare => ""
      :bar => "{gap}bar"
      :mpa => "{gap}MPa"
    }

    texts.push("{style.number(entry.rating)}{unit}{gap}@{gap}{temperatures}{gap}{scale.symbol}")
    reading += entry.rise
  }

  column = pressures()

  // Beside a rating in MPa, a bare one may be in either unit, unless it has a cell of its own.
  var values = List<Value>()
  if entries.any(entry => entry.label == :bare) and entries.any(entry => entry.label == :mpa) {
    expect style.read(texts.join("; "), column) fails Unreadable { .. }
  } else {
    values.push(style.read(texts.join("; "), column))
  }

  pattern = List.filled_by(texts.size, i => "\{{i}}").join("; ")
  segments = Source.of_patterns([pattern], Map()).segments(texts, style.marks())
  values.push(joined.read(column, segments else panic("its cells are filled")))
  for value in values { expect_curve(value, points) }
}

fn expect_curve(value: Value, points: [(Int, Int)]) {
  :curve(read_curve) = value else panic("it has temperatures")
  expect read_curve.pieces.size == max(points.size - 1, 1)
  for i, piece in read_curve.pieces {
    for (end, (level, millibars)) in [
      (piece.span.low, points[i]),
      (piece.span.high, points[min(i + 1, points.size - 1)]),
    ] {
      expect end.is_same_as(Number(level, 9000))
      expect piece.slope.times(end).plus(piece.intercept).is_same_as(Number(millibars, 1000))
    }
  }
}
