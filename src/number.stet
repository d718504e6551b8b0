// Exact numbers of any size. They are fractions and not decimals, because some conversions between
// decimals never end: 1 psi in bar, 70 °F in °C, or a rating between two listed temperatures.
import big { Integer }
import ./fraction { Fraction }

// The fraction isn't reduced, so `==` compares spellings. Compare values with `is_same_as`.
pub type Number { pub readonly numerator: Integer, pub readonly denominator: Integer }
  claim @denominator.value() > 0

pub spec fn Number.exact(self) -> Fraction {
  Fraction { top: @numerator.value(), bottom: @denominator.value() }
}

pub spec fn at_most(a: Number, b: Number) -> Bool { a.exact().at_most(b.exact()) }

pub fn Number.new(numerator: Int, denominator: Int = 1) -> Number {
  require denominator > 0

  Number { numerator: Integer.from_int(numerator), denominator: Integer.from_int(denominator) }
}

// Reads digits with an optional point, such as "25", "25.40" or ".5". It takes no sign.
pub fn Number.parse(text: Str) -> Number? {
  (whole, after_point) = text.cut('.')
  places = after_point else ""
  digits = try big.Nat.parse_decimal(whole + places)
  Number { numerator: digits.to_integer(), denominator: Integer.from_int(10).pow(places.size) }
}

pub fn Number.is_at_most(self, other: Number) -> Bool {
  claim result == at_most(self, other)

  // Most numbers are small, and a search compares millions of them, so this avoids allocating.
  if @numerator.to_int() is some(a)
      and @denominator.to_int() is some(b)
      and other.numerator.to_int() is some(c)
      and other.denominator.to_int() is some(d) {
    return i128(a) * d <= i128(c) * b
  }

  @numerator.mul(other.denominator).compare(other.numerator.mul(@denominator)) <= 0
}

pub fn Number.is_below(self, other: Number) -> Bool { not other.is_at_most(self) }

pub fn Number.is_same_as(self, other: Number) -> Bool {
  @is_at_most(other) and other.is_at_most(self)
}

pub fn Number.sign(self) -> Int { @numerator.sign() }

pub fn Number.negated(self) -> Number {
  Number { numerator: @numerator.neg(), denominator: @denominator }
}

pub fn Number.abs(self) -> Number {
  Number { numerator: @numerator.abs(), denominator: @denominator }
}

pub fn Number.plus(self, other: Number) -> Number {
  claim result.exact() == @exact().plus(other.exact())

  Number {
    numerator: @numerator.mul(other.denominator).add(other.numerator.mul(@denominator)),
    denominator: @denominator.mul(other.denominator),
  }
}

pub fn Number.minus(self, other: Number) -> Number { @plus(other.negated()) }

pub fn Number.times(self, other: Number) -> Number {
  claim result.exact() == @exact().times(other.exact())

  Number {
    numerator: @numerator.mul(other.numerator),
    denominator: @denominator.mul(other.denominator),
  }
}

pub fn Number.divided_by(self, divisor: Number) -> Number {
  require divisor.sign() > 0

  claim result.exact().times(divisor.exact()).is_same_as(@exact())

  Number {
    numerator: @numerator.mul(divisor.denominator),
    denominator: @denominator.mul(divisor.numerator),
  }
}

const usual_places = 6

// Writes the number for people. One that had to be rounded begins with "~".
pub fn Number.text(self, places: Size = usual_places) -> Text {
  scaled = @numerator.abs().mul(Integer.from_int(10).pow(places))
  rounded = scaled.div_rounded(@denominator, :half_up) else panic("a denominator is positive")
  digits = rounded.decimal().pad_start(places + 1, '0')
  point = digits.size - places

  var text = if rounded.mul(@denominator) == scaled { "" } else { "~" }
  if @sign() < 0 and not rounded.is_zero() { text.add("-") }
  text.add("{digits[..point]}.{digits[point..]}")
  while text.ends_with("0") { _ = text.pop() }
  text.trim_suffix(".")
}

// Writes two numbers with enough places to show a difference between them, however small it is.
pub fn texts_apart(a: Number, b: Number) -> (Text, Text) {
  var places: Size = usual_places
  while a.text(places).trim_prefix("~") == b.text(places).trim_prefix("~") and not a.is_same_as(b) {
    places *= 2
  }

  (a.text(places), b.text(places))
}
