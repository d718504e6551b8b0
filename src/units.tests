import ./helpers { decimal }
import ./notation

fn is_exactly(left: Str, right: Str) -> Bool {
  [amount, from] = left.words().list() else panic("an amount and a unit")
  [expected, to] = right.words().list() else panic("an amount and a unit")
  convert(decimal(amount), unit(from), unit(to)).is_same_as(decimal(expected))
}

fn unit(symbol: Str) -> Unit { Unit.from_symbol(symbol) else panic("a known unit") }

test "lengths" {
  expect is_exactly("1 in", "25.4 mm")
  expect is_exactly("1.1811 in", "29.99994 mm")
  expect is_exactly("1000 thou", "2.54 cm")
  expect is_exactly("1 ft", "12 in")
  expect is_exactly("1 m", "1000000 µm")
}

test "forces, pressures and torques" {
  expect is_exactly("1 lbf", "0.45359237 kgf")
  expect is_exactly("1 kgf", "9.80665 N")
  expect is_exactly("1 kN", "100 daN")
  expect is_exactly("6.4516 psi", "0.45359237 kgf/cm2")
  expect is_exactly("1 kgf/cm2", "0.980665 bar")
  expect is_exactly("1 MPa", "10 bar")
  expect is_exactly("1 bar", "100 kPa")
  expect is_exactly("1 kPa", "1000 Pa")
  expect is_exactly("1 lbf-ft", "12 lbf-in")
  expect is_exactly("1 Nm", "1000 Nmm")
  expect convert(Number(1), :pound_inch, :newton_millimeter)
    .is_same_as(convert(decimal("25.4"), :pound_force, :newton))
}

test "temperatures, and differences between them" {
  expect is_exactly("212 F", "100 C")
  expect is_exactly("-40 °C", "-40 °F")
  expect is_exactly("0 K", "-459.67 F")
  expect convert_difference(Number(9), :fahrenheit, :celsius).is_same_as(Number(5))
}

test "speeds and masses" {
  expect is_exactly("1000 fpm", "5.08 m/s")
  expect is_exactly("1 ft/s", "60 ft/min")
  expect is_exactly("1 m/s", "60 m/min")
  expect is_exactly("1 lb", "0.45359237 kg")
  expect is_exactly("16 oz", "453.59237 g")
}

test "converting there and back loses nothing" {
  from = each(Unit.all)
  amount = decimal("-12.345678901234567890123")
  for to in Unit.all.filter(other => other.measure == from.measure) {
    expect convert(convert(amount, from, to), to, from).is_same_as(amount)
  }
}

test "no two units share a symbol" {
  owner = each(Unit.all)
  for symbol in owner.symbols.words() { expect Unit.from_symbol(symbol) == owner }
}

test "a unit's other symbols mean the same" {
  (symbols, expected) = each(
    ("um \u{b5}m \u{3bc}m", Unit.micrometer),
    ("in inch inches \" \u{2033}", Unit.inch),
    ("MPa N/mm2 N/mm²", Unit.megapascal),
    ("kgf/cm2 kgf/cm²", Unit.kgf_per_cm2),
    ("C °C", Unit.celsius),
    ("F °F", Unit.fahrenheit),
    ("rpm RPM r/min", Unit.rpm),
    ("ft/min fpm", Unit.foot_per_minute),
    ("lb lbs", Unit.pound),
    ("deg °", Unit.degree),
  )
  for symbol in symbols.words() { expect unit(symbol) == expected }
}

test "a symbol in a cell isn't taken for another that it begins with" {
  owner = each(Unit.all)
  for symbol in owner.symbols.words() {
    amount = notation.read_amount("7 {symbol}", notation.Units { assumed: none, wanted: owner })
    expect amount == :single(Number(7))
  }
}
