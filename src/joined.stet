// Reads an amount that a pattern has put together. Joining mustn't change what any cell says.
import ./notation
import ./number { Number }
import ./quantity { Quantity }
import ./rule { Value }
import ./source { Segment }
import ./terms { Term, Unreadable }
import ./units { Measure, Unit }

pub fn read(numeric: Quantity, written: [Segment]) -> Value {
  if written is [whole] { return numeric.read(whole.text) }

  segments = written.map(segment => Segment { ..segment, text: notation.plain(segment.text) })
  text = source.join(segments)
  numbers = find_numbers(segments, text, numeric.units.wanted.measure)
  if text.contains("@") {
    return numeric.read(with_units_on_ratings(numeric, text, numbers))
  }

  value = numeric.read(text)
  if value.is_amount() { refuse_borrowed_units(numeric, text, numbers, value) }
  value
}

// A number of the joined text, which ends at `end`. Its cell may give a unit for all that it holds.
data Placed { term: Term, end: Size, cell_has_unit: Bool }

fn find_numbers(segments: [Segment], text: Str, measure: Measure) -> List<Placed> {
  var amounts_apart = List<Number>(), cell_has_unit = List<Bool>()
  for segment in segments {
    own = terms.find_all(segment.text, measure)
    has_unit = segment.is_cell and own.any(found => found.term.suffix is not none)
    for found in own {
      amounts_apart.push(found.term.amount)
      cell_has_unit.push(has_unit)
    }
  }

  // A size of "1" and a tolerance of "1/64" aren't "1 1/64".
  together = terms.find_all(text, measure)
  if together.map(found => found.term.amount) != amounts_apart {
    fail Unreadable { reason: "has numbers that run together when they're joined" }
  }

  List.filled_by(together.size, i => Placed {
    term: together[i].term,
    end: together[i].end,
    cell_has_unit: cell_has_unit[i],
  })
}

// A bare number is in its column's unit, but once it's joined to a cell that has another, it's read
// in that one. In columns of inches, "25.4 mm" and "±.003" may mean either. So the value has to be
// the same with each bare number's unit spelled out.
fn refuse_borrowed_units(numeric: Quantity, text: Str, numbers: [Placed], value: Value) {
  if not numbers.any(number => number.cell_has_unit) { return }

  first_written = numbers.filter_map(number => number.term.unit()).first()
  var unit = numeric.units.assumed else first_written else numeric.units.wanted
  var bare = List<Placed>()
  for number in numbers {
    if number.cell_has_unit { continue }
    if number.term.suffix is none {
      bare.push(number)
    } else {
      // This unit is the pattern's, or has a column of its own, so it's for the other numbers too.
      bare.clear()
      unit = number.term.unit() else unit
    }
  }

  spelled_out = numeric.read(with_unit(text, bare, unit)) catch Unreadable(_) { :unreadable }
  if not rule.are_equal(value, spelled_out) {
    fail Unreadable {
      reason: "has a number with no unit, beside a cell in another than its column's",
    }
  }
}

// A rating that has a cell to itself is in its column's unit, whatever the others are in.
fn with_units_on_ratings(numeric: Quantity, text: Str, numbers: [Placed]) -> Text {
  bare = numbers.filter(
    number => number.term.suffix is none
      and not number.cell_has_unit
      and text[number.end..].trim_start().starts_with("@")
  )
  with_unit(text, bare, numeric.units.assumed else return text)
}

const digits = ascii_set("0123456789")

// Writes the unit after each of the numbers, except for the grade of a class such as "H7".
fn with_unit(text: Str, numbers: [Placed], unit: Unit) -> Text {
  var labeled: Text = text
  for number in reverse numbers {
    before = text[..number.end].trim_end_chars(digits)
    if before.bytes.last() is some(byte) and byte.is_letter() { continue }
    gap = if text.get(number.end) is some(byte) and byte.is_letter() { " " } else { "" }
    labeled.insert(number.end, " {unit.symbol()}{gap}")
  }

  labeled
}
