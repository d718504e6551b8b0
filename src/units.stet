// Units, and exact conversions between them.
import ./fraction { Fraction }
import ./number { Number }
import ./si

pub table Measure | noun: Str {
  plain           | "a plain number"
  length          | "a length"
  force           | "a force"
  pressure        | "a pressure"
  temperature     | "a temperature"
  rotation        | "a speed of rotation"
  speed           | "a surface speed"
  mass            | "a mass"
  torque          | "a torque"
  angle           | "an angle"
}

// A unit's size is top / bottom of its measure's base unit, by the unit's legal definition. Its
// symbols have spaces between them, and reports use the first. Case matters, as in mPa and MPa.
pub table Unit      | measure: Measure | top: Int               | bottom: Int            | symbols: Str {
  number            | :plain           | 1                      | 1                      | "number"
  micrometer        | :length          | 1                      | 1000                   | "um \u{b5}m \u{3bc}m"
  millimeter        | :length          | 1                      | 1                      | "mm"
  centimeter        | :length          | 10                     | 1                      | "cm"
  meter             | :length          | 1000                   | 1                      | "m"
  thou              | :length          | 254                    | 10_000                 | "thou"
  inch              | :length          | 254                    | 10                     | "in inch inches \" \u{2033}"
  foot              | :length          | 3048                   | 10                     | "ft"
  newton            | :force           | 1                      | 1                      | "N"
  decanewton        | :force           | 10                     | 1                      | "daN"
  kilonewton        | :force           | 1000                   | 1                      | "kN"
  kilogram_force    | :force           | 980_665                | 100_000                | "kgf"
  pound_force       | :force           | 44_482_216_152_605     | 10_000_000_000_000     | "lbf"
  pascal            | :pressure        | 1                      | 1                      | "Pa"
  kilopascal        | :pressure        | 1000                   | 1                      | "kPa"
  bar               | :pressure        | 100_000                | 1                      | "bar"
  megapascal        | :pressure        | 1_000_000              | 1                      | "MPa N/mm2 N/mm²"
  kgf_per_cm2       | :pressure        | 980_665                | 10                     | "kgf/cm2 kgf/cm²"
  psi               | :pressure        | 44_482_216_152_605     | 6_451_600_000          | "psi"
  celsius           | :temperature     | 1                      | 1                      | "C °C"
  fahrenheit        | :temperature     | 5                      | 9                      | "F °F"
  kelvin            | :temperature     | 1                      | 1                      | "K"
  rpm               | :rotation        | 1                      | 1                      | "rpm RPM r/min"
  meter_per_second  | :speed           | 1                      | 1                      | "m/s"
  meter_per_minute  | :speed           | 1                      | 60                     | "m/min"
  foot_per_second   | :speed           | 3048                   | 10_000                 | "ft/s"
  foot_per_minute   | :speed           | 508                    | 100_000                | "ft/min fpm"
  gram              | :mass            | 1                      | 1                      | "g"
  kilogram          | :mass            | 1000                   | 1                      | "kg"
  ounce             | :mass            | 45_359_237             | 1_600_000              | "oz"
  pound             | :mass            | 45_359_237             | 100_000                | "lb lbs"
  newton_millimeter | :torque          | 1                      | 1000                   | "Nmm"
  newton_meter      | :torque          | 1                      | 1                      | "Nm"
  pound_inch        | :torque          | 1_129_848_290_276_167  | 10_000_000_000_000_000 | "lbf-in"
  pound_foot        | :torque          | 13_558_179_483_314_004 | 10_000_000_000_000_000 | "lbf-ft"
  degree            | :angle           | 1                      | 1                      | "deg °"
}

pub fn Unit.from_symbol(symbol: Str) -> Unit? {
  Unit.all.first_where(unit => unit.symbols.split(' ').has(symbol))
}

pub fn Unit.symbol(self) -> Text { @symbols.cut(' ').0 }

// Puts the unit's symbol after a number's text.
pub fn Unit.label(self, amount: Str) -> Text {
  if self == :number { amount } else { "{amount} {@symbol()}" }
}

// What the unit's scale reads where the base unit's reads 0.
fn Unit.zero(self) -> Number {
  match self {
    :fahrenheit => Number(32)
    :kelvin => Number(27_315, 100)
    else => Number(0)
  }
}

// Converts a difference, such as a tolerance. ±9 °F is ±5 °C, although 9 °F isn't 5 °C.
pub fn convert_difference(amount: Number, from: Unit, to: Unit) -> Number {
  require from.measure == to.measure

  claim si.difference(result.exact(), to).is_same_as(si.difference(amount.exact(), from)) by {
    sizes_are_as_defined(from, to)
    fraction.same_factor(amount.exact(), factor(from, to), si.size_of(to), si.size_of(from))
  }

  if from == to { return amount }
  amount.times(Number(from.top, from.bottom)).divided_by(Number(to.top, to.bottom))
}

pub fn convert(amount: Number, from: Unit, to: Unit) -> Number {
  require from.measure == to.measure

  claim si.level(result.exact(), to).is_same_as(si.level(amount.exact(), from))

  if from == to { return amount }
  above_zero = convert_difference(amount.minus(from.zero()), from, to)
  proof counting_from_zero(amount.exact(), from, above_zero.exact(), to)
  above_zero.plus(to.zero())
}

// A conversion keeps the order of any two amounts, so it can't hide a difference or make one.
pub proof fn conversion_keeps_order(a: Number, b: Number, from: Unit, to: Unit) {
  require from.measure == to.measure

  claim number.at_most(convert(a, from, to), convert(b, from, to)) == number.at_most(a, b)

  if convert(a, from, to) returns new_a and convert(b, from, to) returns new_b {
    si.levels_keep_order(a.exact(), b.exact(), from)
    si.levels_keep_order(new_a.exact(), new_b.exact(), to)  // And so does the other scale.
    fraction.same_order(
      si.level(new_a.exact(), to),
      si.level(new_b.exact(), to),
      si.level(a.exact(), from),
      si.level(b.exact(), from),
    )
  }
}

spec fn factor(from: Unit, to: Unit) -> Fraction {
  Fraction { top: from.top * to.bottom, bottom: from.bottom * to.top }
}

proof fn sizes_are_as_defined(from: Unit, to: Unit) {
  require from.measure == to.measure

  claim factor(from, to).times(si.size_of(to)).is_same_as(si.size_of(from))
}

proof fn zeros_are_as_defined(from: Unit, to: Unit) {
  require from.measure == to.measure

  claim si.level(from.zero().exact(), from).is_same_as(si.level(to.zero().exact(), to)) by {
    cases from
    cases to
  }
}

proof fn counting_from_zero(reading: Fraction, from: Unit, step: Fraction, to: Unit) {
  require from.measure == to.measure

  claim if si.difference(step, to)
      .is_same_as(si.difference(reading.plus(from.zero().exact().negated()), from)) {
    si.level(step.plus(to.zero().exact()), to).is_same_as(si.level(reading, from))
  }

  if from.zero() returns start
      and to.zero() returns end
      and si.difference(step, to)
        .is_same_as(si.difference(reading.plus(start.exact().negated()), from)) {
    zeros_are_as_defined(from, to)
    fraction.same_from_a_common_point(
      reading,
      start.exact(),
      si.offset_of(from),
      si.size_of(from),
      step,
      end.exact(),
      si.offset_of(to),
      si.size_of(to),
    )
  }
}
