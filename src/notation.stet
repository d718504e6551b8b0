// Reads the ways that catalogs write an amount and its tolerance. What could mean two things is
// refused, since a wrong guess could offer a part that doesn't fit.
import scan { Scanner }
import ./curve { Point }
import ./interval { Interval }
import ./iso286
import ./number { Number }
import ./terms { Term, Unreadable }
import ./units { Measure, Unit }

pub type Amount = single(Number) | range(Interval)

// `assumed` is the unit of a number that's written without one, and results are in `wanted`.
pub data Units { assumed: Unit?, wanted: Unit }

// The two deviations may come in either order.
pub type Tolerance = deviations(Term, Term, Joint) | class(iso286.Class)

// How two deviations are written: "±0.1", "+0.1/-0.1" or "+0.1 -0.1".
pub type Joint = plus_minus | slash | no_slash

// Where a text is written. A setting, in the rules or the mapping, is in the user's own words, so
// it may say things that would be in doubt in a catalog's cell.
pub type Place = cell | setting

// An amount as it's written, before its units are settled.
type Written = alone(Term) | toleranced(Term, Tolerance) | limits(Term, Term) | slashed(Term, Term)

const in_celsius = Units { assumed: none, wanted: :celsius }

// Reads a catalog's cell. `general` is the tolerance of a number that's written without one.
pub fn read_amount(text: Str, in_units: Units, general: Tolerance? = none) -> Amount {
  written = parse_amount(text, in_units.wanted.measure)
  if written is :alone(size) and general is some(tolerance) {
    nominal = size.with_unit(in_units.assumed, in_units.wanted)
    return :range(apply_tolerance(nominal, tolerance, in_units, :setting))
  }

  refuse_range_and_peak(written, in_units.wanted.measure)
  amount_of(written, in_units, :cell)
}

// Replaces a typesetter's dashes and spaces with ASCII's.
pub fn plain(text: Str) -> Text {
  text.replace("\u{2212}", "-").replace("\u{2013}", "-").replace("\u{a0}", " ")
}

// Reads a setting's temperature or span of them, which has to have its unit, into °C.
pub fn read_temperatures(text: Str) -> Interval {
  span_of(amount_of(parse_amount(text, :temperature), in_celsius, :setting))
}

fn span_of(temperatures: Amount) -> Interval {
  match temperatures {
    :single(temperature) => Interval.point(temperature)
    :range(span) => span
  }
}

// Reads a tolerance that will be applied to many cells. It needs its own unit, since theirs vary.
pub fn read_general_tolerance(text: Str, in_units: Units) -> Tolerance {
  wanted = in_units.wanted
  tolerance = parse_tolerance(text, wanted.measure)
    else fail Unreadable { reason: "isn't a tolerance of {wanted.measure.noun}" }
  :deviations(written_first, written_second, joint) = tolerance else return tolerance

  // Both terms get their unit now, so that neither takes a cell's.
  (first, second) = share_suffix(written_first, written_second, in_units.assumed)
  for term in [first, second] { _ = term.deviation(Number(0), none, wanted) }
  :deviations(first, second, joint)
}

// Reads ratings at rising temperatures, such as "10 bar @ -20 to 80 C; 6 bar @ 120 C".
pub fn read_points(text: Str, in_units: Units, place: Place) -> List<Point> {
  var points = List<Point>(), written_units = List<Unit?>()
  for entry in text.split(';') {
    (amount, some(temperatures)) = entry.cut('@')
      else fail Unreadable { reason: "has a rating with no temperature" }

    :single(rating) = read_half_of_point(amount, in_units, place)
      else fail Unreadable { reason: "has a range where one rating belongs" }

    for found in terms.find_all(plain(amount), in_units.wanted.measure) {
      written_units.push(found.term.unit())
    }

    span = span_of(read_half_of_point(temperatures, in_celsius, place))
    if points.last() is some(last) and span.low.is_at_most(last.temperature) {
      fail Unreadable { reason: "doesn't list its temperatures from cold to hot" }
    }

    points.push(Point { temperature: span.low, rating })
    if span.low.is_below(span.high) { points.push(Point { temperature: span.high, rating }) }
  }

  // In a column of MPa, "100 bar @ 20 C; 60 @ 120 C" may end at 60 bar or at 60 MPa.
  if written_units.has(none)
      and written_units.any(unit => unit is not none and unit != in_units.assumed) {
    fail Unreadable { reason: "needs a unit on each of its ratings" }
  }

  points
}

// Reads what's before or after a point's "@".
fn read_half_of_point(text: Str, in_units: Units, place: Place) -> Amount {
  measure = in_units.wanted.measure
  written = parse_amount(text, measure)
  if place == :cell {
    refuse_range_and_peak(written, measure)
    refuse_tolerance_not_in_degrees(written, measure)
  }

  amount_of(written, in_units, place)
}

// "-30 +100/+120" may be -30 to 100, with a peak of 120.
fn refuse_range_and_peak(written: Written, measure: Measure) {
  :toleranced(_, :deviations(_, _, joint)) = written else return
  if measure == :temperature and joint != :plus_minus {
    fail Unreadable { reason: "may be a range of temperatures and a peak" }
  }
}

// In "10 @ 20 C ±5", the 5 may be the rating's.
fn refuse_tolerance_not_in_degrees(written: Written, measure: Measure) {
  :toleranced(_, :deviations(_, last, _)) = written else return
  if measure == :temperature and last.unit() is none {
    fail Unreadable { reason: "has a tolerance after @ that may not be the temperature's" }
  }
}

// Parsing.

fn parse_amount(text: Str, measure: Measure) -> Written {
  plain_text = plain(text)
  var scanner = scan.new(plain_text.trim())
  _ = scanner.eat_token("Ø") or scanner.eat_token("⌀")
  first = terms.eat(edit scanner, measure) else fail Unreadable { reason: "isn't a number" }
  if is_finished(scanner) { return :alone(first) }

  tolerance = parse_tolerance(scanner.rest, measure)
    else return parse_other_limit(edit scanner, first, measure)
  refuse_unclear_dash(tolerance, scanner)
  :toleranced(first, tolerance)
}

// A dash begins a tolerance only if it's plainly a minus sign, or the deviations have a slash.
// Otherwise it may be as in "25-47-7.5", "20-22 +0.2" or "2027-01-02", which a spreadsheet makes of
// "1/2". The scanner is at the tolerance's start.
fn refuse_unclear_dash(tolerance: Tolerance, scanner: Scanner) {
  is_at_a_dash = scanner.rest.trim_start().starts_with("-") and not is_at_a_minus_sign(scanner)
  if is_at_a_dash and tolerance is not :deviations(_, _, :slash) {
    fail Unreadable { reason: "may be a date, or three sizes, or limits and a deviation" }
  }
}

// A dash with space before it and none after belongs to the number that follows.
fn is_at_a_minus_sign(scanner: Scanner) -> Bool {
  after_dash = after_space(scanner.rest)?.strip_prefix("-") else return false
  after_space(after_dash) is none
}

// Returns none if the text doesn't begin with space.
fn after_space(text: Str) -> Str? {
  after = text.trim_start()
  if after.size < text.size { after } else { none }
}

fn is_finished(scanner: Scanner) -> Bool { scanner.rest.is_blank() }

// Parses "±0.1", "+0.02/-0.01", "0 -10 um" or "H7".
fn parse_tolerance(text: Str, measure: Measure) -> Tolerance? {
  if measure == :length and iso286.Class.parse(text.trim()) is some(class) { return :class(class) }

  var scanner = scan.new(text)
  if scanner.eat_token("±") or scanner.eat_token("+/-") or scanner.eat_token("+-") {
    size = try terms.eat(edit scanner, measure)
    if size.has_sign or not is_finished(scanner) { return none }
    return :deviations(size, Term { ..size, amount: size.amount.negated() }, :plus_minus)
  }

  // "1 000 000" is a million, and not 1 with two deviations of zero.
  if after_space(text) is some(after) and after.starts_with("00") { return none }

  first = try terms.eat(edit scanner, measure)
  joint: Joint = if scanner.eat_token("/") { :slash } else { :no_slash }
  second = try terms.eat(edit scanner, measure)
  if not (is_deviation(first) and is_deviation(second) and is_finished(scanner)) { return none }
  :deviations(first, second, joint)
}

fn is_deviation(term: Term) -> Bool { term.has_sign or term.amount.sign() == 0 }

// Parses the rest of "24.99 to 25.01", "24.99-25.01" or "1.0000/0.9995".
fn parse_other_limit(edit scanner: Scanner, first: Term, measure: Measure) -> Written {
  // "25 -0.1" is probably a lone deviation, and "-40 -10" may end at 10 or at -10.
  if is_at_a_minus_sign(scanner) { fail unknown_notation(measure) }

  first_limit = scanner.text_since(0)
  separator = eat_separator(edit scanner) else fail unknown_notation(measure)

  // A spreadsheet makes three dots into "…" as they're typed.
  if separator is "..." | "…" { refuse_unclear_dots(first_limit, scanner, measure) }

  second = terms.eat(edit scanner, measure) else fail unknown_notation(measure)
  if not is_finished(scanner) { fail unknown_notation(measure) }
  if separator == "/" { :slashed(first, second) } else { :limits(first, second) }
}

const limit_separators: List<Text> = ["...", "..", "…", "to", "~", "-", "/"]

fn eat_separator(edit scanner: Scanner) -> Text? {
  for separator in limit_separators {
    if scanner.eat_token(separator) { return separator }
  }

  none
}

// The last of three dots may be a decimal point, so ".1...5" may end at .5 and "0...005" at .005.
// The first limit counts only if plain dots come right after it. The scanner is past the dots.
fn refuse_unclear_dots(first_limit: Str, scanner: Scanner, measure: Measure) {
  if begins_with_point(first_limit) and scanner.text_since(first_limit.size) == "..." {
    fail unknown_notation(measure)
  }

  if has_needless_zero(scanner.rest) {
    fail Unreadable { reason: "has three dots, and the last may be a decimal point" }
  }
}

fn begins_with_point(number: Str) -> Bool {
  number.bytes.first_where(byte => byte.is_digit() or byte == '.') == '.'
}

const signs_and_space = ascii_set("+- \t\r\n")

fn has_needless_zero(number: Str) -> Bool {
  number.trim_start_chars(signs_and_space).bytes is ['0', '0'..='9', ..]
}

fn unknown_notation(measure: Measure) -> Unreadable {
  Unreadable { reason: "isn't a known way to write {measure.noun}" }
}

// Settling units, and working out the limits.

fn amount_of(written: Written, in_units: Units, place: Place) -> Amount {
  match written {
    :alone(size) => :single(size.level(in_units.assumed, in_units.wanted))
    :toleranced(nominal, tolerance) => :range(apply_tolerance(nominal, tolerance, in_units, place))
    :limits(first, second) => {
      (low, high) = levels_of(first, second, in_units)
      :range(Interval.of(low, high)
        else fail Unreadable { reason: "has its limits the wrong way round" })
    }
    :slashed(first, second) => {
      (a, b) = levels_of(first, second, in_units)
      limits = Interval.between(a, b)
      if not is_slashed_range(first, second, limits, in_units.wanted) {
        fail unknown_notation(in_units.wanted.measure)
      }

      :range(limits)
    }
  }
}

fn levels_of(first: Term, second: Term, in_units: Units) -> (Number, Number) {
  refuse_unclear_unit(first, second, in_units.assumed)
  a = first.with_suffix_of(second).level(in_units.assumed, in_units.wanted)
  b = second.with_suffix_of(first).level(in_units.assumed, in_units.wanted)
  (a, b)
}

fn apply_tolerance(nominal: Term, tolerance: Tolerance, in_units: Units, place: Place) -> Interval {
  match tolerance {
    :deviations(first, second, _) => {
      spread = settle_units(nominal, first, second, in_units)

      // A general tolerance is a setting, so it may be of any size.
      if place == :cell {
        refuse_large_bare_deviation(first, second, spread, in_units.wanted)
      }

      spread.limits()
    }
    :class(class) => {
      limits = class.limits(nominal.level(in_units.assumed, :millimeter))
        else fail Unreadable { reason: "is outside the sizes that have ISO classes here" }
      Interval.between(
        units.convert(limits.low, :millimeter, in_units.wanted),
        units.convert(limits.high, :millimeter, in_units.wanted),
      )
    }
  }
}

// Gives one deviation's unit to the other, if that has none.
fn share_suffix(first: Term, second: Term, usual_unit: Unit?) -> (Term, Term) {
  // A deviation of zero is the same in any unit.
  if second.amount.sign() != 0 { refuse_unclear_unit(first, second, usual_unit) }
  (first.with_suffix_of(second), second.with_suffix_of(first))
}

// A unit after a pair is for both, but one after the first may be for it alone. In a column of °F,
// "-40 C to 212" may end at 212 °C or at 212 °F.
fn refuse_unclear_unit(first: Term, second: Term, usual_unit: Unit?) {
  if second.suffix is not none { return }
  is_clear = match first.suffix {
    none => true
    some(:unit(written)) => written == (usual_unit else written)
    some(:percent) => false
  }

  if not is_clear {
    fail Unreadable { reason: "needs a unit on its last number" }
  }
}

// A size and its two deviations, all in the wanted unit.
data Spread { size: Number, first: Number, second: Number }

fn Spread.limits(self) -> Interval { Interval.between(@size.plus(@first), @size.plus(@second)) }

fn settle_units(
  nominal: Term,
  written_first: Term,
  written_second: Term,
  in_units: Units,
) -> Spread {
  (first, second) =
    share_suffix(written_first, written_second, nominal.unit() else in_units.assumed)
  unit = nominal_unit(nominal, second.unit(), in_units.assumed)
  size = nominal.level(unit, in_units.wanted)
  Spread {
    size,
    first: first.deviation(size, unit, in_units.wanted),
    second: second.deviation(size, unit, in_units.wanted),
  }
}

// The unit of a nominal value, which is also that of a bare deviation.
fn nominal_unit(nominal: Term, tolerance_unit: Unit?, column_unit: Unit?) -> Unit? {
  if nominal.suffix is none and tolerance_unit is some(unit) and not can_share(unit, column_unit) {
    fail Unreadable {
      reason: "needs a unit on its nominal value, which may not be its tolerance's",
    }
  }

  nominal.unit() else column_unit else tolerance_unit
}

// Whether a nominal value with no unit is surely in the unit of its tolerance. In a column of
// millimeters, "1 ±0.001 in" is probably an inch, but in any column "25 ±10 um" is probably 25 mm.
fn can_share(tolerance_unit: Unit, column_unit: Unit?) -> Bool {
  if column_unit is some(unit) {
    unit == tolerance_unit
  } else {
    tolerance_unit is not (:micrometer | :thou)
  }
}

// Bearing catalogs write "50 0/-12" for 12 µm. The terms are as they were written, and only a unit
// after the pair is for both.
fn refuse_large_bare_deviation(first: Term, second: Term, spread: Spread, unit: Unit) {
  if unit.measure != :length or second.suffix is not none { return }
  if is_large_for(spread.size, spread.second, unit)
      or (first.suffix is none and is_large_for(spread.size, spread.first, unit)) {
    fail Unreadable { reason: "needs a unit after so large a tolerance, which may be in um" }
  }
}

// Whether a difference is more than 1 mm, and also more than 2% of the size. Both are in `unit`.
fn is_large_for(size: Number, difference: Number, unit: Unit) -> Bool {
  size.abs().times(Number(2, 100)).is_below(difference.abs())
    and units.convert_difference(Number(1), :millimeter, unit).is_below(difference.abs())
}

// A slash also separates alternatives, such as the speeds for grease and for oil, two sizes, such
// as "25.0/47.0", and one size in two units, such as "1.000/25.4". So it's a range only in
// "-40/+120" and "1.0000/0.9995". The limits are in `unit`.
fn is_slashed_range(first: Term, second: Term, limits: Interval, unit: Unit) -> Bool {
  if unit.measure == :temperature { return first.has_sign and second.has_sign }

  unit.measure == :length
    and first.form == :decimal
    and second.form == :decimal
    and first.with_suffix_of(second).suffix == second.with_suffix_of(first).suffix
    and limits.high.is_below(limits.low.times(Number(2)))
    and not is_large_for(limits.low, limits.high.minus(limits.low), unit)
}
