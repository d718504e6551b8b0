// A term is one number as it's written in a cell, with its unit if it has one: "-0.01", "1-1/4 in"
// or "5%".
import scan { Scanner }
import ./number { Number }
import ./units { Measure, Unit }

// The reason completes a sentence that begins with the cell's text.
pub data Unreadable { reason: Text }

pub type Form = whole | decimal | fraction
pub type Suffix = unit(Unit) | percent
pub data Term { amount: Number, has_sign: Bool, form: Form, suffix: Suffix? }

const digits = ascii_set("0123456789")

// Consumes a term. A unit of another measure is left unread, so the caller will refuse the cell.
pub fn eat(edit scanner: Scanner, measure: Measure) -> Term? {
  is_negative = scanner.eat_token("-")
  has_sign = is_negative or scanner.eat_token("+")
  _ = scanner.skip_to_token()
  (size, form) = try eat_size(edit scanner)
  amount = if is_negative { size.negated() } else { size }
  Term { amount, has_sign, form, suffix: eat_suffix(edit scanner, measure) }
}

pub data Found { term: Term, end: Size }

// Returns each number in the text, without its sign.
pub fn find_all(text: Str, measure: Measure) -> List<Found> {
  var scanner = scan.new(text), found = List<Found>()
  while scanner.peek() is some(next) {
    if next.is_digit() or is_at_decimal_point(scanner) {
      term = eat(edit scanner, measure) else continue
      found.push(Found { term, end: scanner.offset() })
      continue
    }

    // There's no number in "N/mm2", and none begins at the last dot of "1..5".
    if eat_suffix(edit scanner, measure) is none and not (scanner.eat("...") or scanner.eat("..")) {
      _ = scanner.next()
    }
  }

  found
}

fn eat_size(edit scanner: Scanner) -> (Number, Form)? {
  if eat_fraction(edit scanner) is some(fraction) { return (fraction, :fraction) }

  start = scanner.offset()
  scanner.skip_while(digits)
  if is_at_decimal_point(scanner) {
    _ = scanner.eat(".")
    scanner.skip_while(digits)

    // "1.000.000.000" is one number, and not 1.000 with two deviations of .000.
    if is_at_decimal_point(scanner) { return none }
    return (try Number.parse(scanner.text_since(start)), :decimal)
  }

  whole = try Number.parse(scanner.text_since(start))
  var ahead = copy scanner
  if whole.sign() > 0 and (ahead.eat(" ") or ahead.eat("-")) {
    if eat_fraction(edit ahead) is some(fraction) {
      scanner = ahead
      return (whole.plus(fraction), :fraction)
    }
  }

  (whole, :whole)
}

fn is_at_decimal_point(scanner: Scanner) -> Bool {
  scanner.rest.starts_with(".") and scanner.rest.get(1) is some('0'..='9')
}

// Consumes a fraction of the kind that inches come in, or else consumes nothing.
fn eat_fraction(edit scanner: Scanner) -> Number? {
  var ahead = copy scanner
  top = try ahead.eat_while(digits).to_int()
  if not ahead.eat("/") { return none }
  bottom = try ahead.eat_while(digits).to_int()
  if bottom is not (2 | 4 | 8 | 16 | 32 | 64 | 128) or not (0 < top < bottom) { return none }
  scanner = ahead
  Number(top, bottom)
}

// Consumes the longest symbol that comes next as a whole word, or else consumes nothing.
fn eat_suffix(edit scanner: Scanner, measure: Measure) -> Suffix? {
  next = scanner.rest.trim_start()
  if next.is_empty() { return none }
  if next.starts_with("%") and scanner.eat_token("%") { return :percent }

  var found: Unit? = none, longest: Str = ""
  for unit in Unit.all {
    if unit.measure != measure { continue }
    for symbol in unit.symbols.words() {
      after = next.strip_prefix(symbol) else continue
      if after.get(0) is some(byte) and (byte.is_letter() or byte.is_digit()) { continue }
      if symbol.size > longest.size {
        found = unit
        longest = symbol
      }
    }
  }

  unit = try found
  _ = scanner.eat_token(longest)
  :unit(unit)
}

pub fn Term.unit(self) -> Unit? {
  if @suffix is some(:unit(unit)) { unit } else { none }
}

// One of a pair may leave its unit to the other, as in "-40 to 250 F".
pub fn Term.with_suffix_of(self, other: Term) -> Term {
  Term { ..self, suffix: @suffix else other.suffix }
}

// Spells out the unit that the term is in.
pub fn Term.with_unit(self, assumed: Unit?, wanted: Unit) -> Term {
  Term { ..self, suffix: @suffix else :unit(@unit_in_force(assumed, wanted)) }
}

// Returns the term as a reading on the scale of `wanted`.
pub fn Term.level(self, assumed: Unit?, wanted: Unit) -> Number {
  if @suffix is some(:percent) { fail Unreadable { reason: "is a percentage of nothing" } }
  units.convert(@amount, @unit_in_force(assumed, wanted), wanted)
}

// Returns the term as a deviation from `nominal`, which is in `wanted` already.
pub fn Term.deviation(self, nominal: Number, assumed: Unit?, wanted: Unit) -> Number {
  if @suffix is some(:percent) {
    if wanted.measure == :temperature {
      fail Unreadable { reason: "has a percentage of a temperature, which differs on each scale" }
    }

    return nominal.abs().times(@amount).divided_by(Number(100))
  }

  units.convert_difference(@amount, @unit_in_force(assumed, wanted), wanted)
}

fn Term.unit_in_force(self, assumed: Unit?, wanted: Unit) -> Unit {
  implied: Unit? = if wanted == :number { wanted } else { assumed }
  unit = @unit() else implied else fail Unreadable { reason: "has no unit" }
  if @form == :fraction and unit != :inch {
    fail Unreadable { reason: "has a fraction, which only inches can have" }
  }

  unit
}
