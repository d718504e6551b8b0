// What each unit means, by its legal definition. The claims on conversions are stated in these
// terms, so none of this may use the sizes in the table of units. None of it runs.
import ./fraction { Fraction }
import ./units { Unit }

spec fn ratio(top: Int, bottom: Int) -> Fraction {
  require bottom > 0

  Fraction { top, bottom }
}

spec fn whole(n: Int) -> Fraction { ratio(n, 1) }

spec fn per(amount: Fraction, divisor: Fraction) -> Fraction {
  require divisor.top > 0

  amount.times(ratio(divisor.bottom, divisor.top))
}

// In meters, kilograms, seconds and kelvins. Turns and degrees of angle are just counted.
pub spec fn size_of(unit: Unit) -> Fraction {
  millimeter = ratio(1, 1000)
  centimeter = ratio(1, 100)
  minute = whole(60)
  inch = ratio(254, 10_000)
  foot = inch.times(whole(12))
  pound = ratio(45_359_237, 100_000_000)
  gravity = ratio(980_665, 100_000)
  pound_force = pound.times(gravity)
  match unit {
    :number | :degree => whole(1)
    :meter | :newton | :pascal | :meter_per_second | :kilogram | :newton_meter => whole(1)
    :micrometer => ratio(1, 1_000_000)
    :millimeter | :newton_millimeter => millimeter
    :centimeter => centimeter
    :thou => per(inch, whole(1000))
    :inch => inch
    :foot | :foot_per_second => foot
    :decanewton => whole(10)
    :kilonewton | :kilopascal => whole(1000)
    :kilogram_force => gravity
    :pound_force => pound_force
    :bar => whole(100_000)
    :megapascal => whole(1_000_000)
    :kgf_per_cm2 => per(gravity, centimeter.times(centimeter))
    :psi => per(pound_force, inch.times(inch))
    :kelvin | :celsius => whole(1)
    :fahrenheit => ratio(5, 9)
    :rpm | :meter_per_minute => per(whole(1), minute)
    :foot_per_minute => per(foot, minute)
    :gram => ratio(1, 1000)
    :ounce => per(pound, whole(16))
    :pound => pound
    :pound_inch => pound_force.times(inch)
    :pound_foot => pound_force.times(foot)
  }
}

// What a difference between two readings comes to in SI units.
pub spec fn difference(amount: Fraction, unit: Unit) -> Fraction { amount.times(size_of(unit)) }

// How far a scale's 0 is above absolute zero, in its own degrees.
pub spec fn offset_of(unit: Unit) -> Fraction {
  match unit {
    :celsius => ratio(27_315, 100)
    :fahrenheit => ratio(45_967, 100)
    else => whole(0)
  }
}

// What a reading comes to in SI units.
pub spec fn level(reading: Fraction, unit: Unit) -> Fraction {
  difference(reading.plus(offset_of(unit)), unit)
}

pub proof fn levels_keep_order(a: Fraction, b: Fraction, unit: Unit) {
  claim level(a, unit).at_most(level(b, unit)) == a.at_most(b)

  fraction.adding_keeps_order(a, b, offset_of(unit))  // A level is a sum, and then a product.
  fraction.multiplying_keeps_order(a.plus(offset_of(unit)), b.plus(offset_of(unit)), size_of(unit))
}
