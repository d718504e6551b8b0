// Reads one attribute whose cells are put together by a mapping's patterns, as the command does.
import csv
import json
import ./catalog
import ./helpers { has_limits, parse_layout, seal_rules_json }
import ./rule { Value }

const word = `"must": "equal"`
const size = `"must": "fit_within", "unit": "mm"`
const pressure = `"must": "meet_or_exceed", "unit": "bar"`

const columns: List<Text> = ["No", "a", "b", "c"]

// The cells are in the columns a, b and c. `settings` are the mapping's others, in JSON.
fn read_row(
  demand: Str,
  patterns: List<Text>,
  settings: Str,
  cells: [Text],
  decimal_mark: Str = ".",
) -> Value {
  rules = seal_rules_json(`{"attribute": "x", ` + demand + "}")
  comma = if settings.is_empty() { "" } else { ", " }
  entry = "\{\"patterns\": {json.encode(patterns)}{comma}{settings}}"
  layout =
    `{"part": "No", "decimal_mark": "` + decimal_mark + `", "attributes": {"x": ` + entry + "}}"

  var out = csv.Writer.for_programs(',')
  out.write_row(columns[..cells.size + 1])
  out.write_cell("S1")
  for cell in cells { out.write_cell(cell) }
  out.end_row()
  parsed = catalog.parse(out.take_text(), parse_layout(rules, layout))
  value = parsed.parts[0].values[0]
  expect parsed.warnings.size == if value is :unreadable { 1 } else { 0 }
  value
}

test "a value that isn't known doesn't fall back on the pattern for a blank" {
  unknown = each("TBD", "#REF!")
  general = `"unit": "mm", "general_tolerance": "±0.1 mm"`
  expect read_row(size, [`{a} {b}`, `{a}`], general, ["25", unknown]) == :unreadable

  by_temperature: List<Text> = [`{a} @ 20 C; {b} @ 100 C`, `{a} @ 20 C`]
  expect read_row(pressure, by_temperature, `"unit": "bar"`, ["10", unknown]) == :unreadable
  expect read_row(word, [`{a}`, "NBR"], "", [unknown]) == :missing
}

table Cell | spellings: Str {
  filled   | "FKM"
  blank    | "| |-|—|not applicable|Not specified|unspecified|NULL|NaN|."
  unknown  | "?|*|N/A|TBA|tbc|TBD|unknown|Not available|on request|#N/A|#REF!|#DIV/0!|#NAME?"
}

// Each set of the three columns may have a pattern. The last one here is for all of them.
test "a row has a value only if each of its cells is known, whatever the patterns are" (
  has_pattern: [Bool; 7],
  picks: [u8; 3],
) {
  cells = [each(Cell.all), each(Cell.all), each(Cell.all)]
  var patterns = List<Text>(), texts = List<Text>(), filled = 0
  for set in 0..8 {
    names = [0, 1, 2].filter(i => (set >> i) & 1 == 1).map(i => "\{{columns[i + 1]}}")
    if set == 7 or has_pattern[set] { patterns.push("grade {names.join("")}") }
  }

  for i, cell in cells {
    spellings = cell.spellings.split('|').list()
    texts.push(spellings[Int(picks[i]) % spellings.size])
    if cell == :filled { filled += 1 << i }
  }

  expected: Value = if not cells.has(:unknown) and (filled == 7 or has_pattern[filled]) {
    :word("grade {"FKM".repeat(cells.count(cell => cell == :filled))}")
  } else if filled == 0 {
    :missing
  } else {
    :unreadable
  }

  expect read_row(word, patterns, "", texts) == expected
}

test "two cells don't run together into one number" {
  general = `"unit": "in", "general_tolerance": "±0.01 in"`
  expect read_row(size, [`{a} {b}`, `{a}`], general, ["1", "1/64"]) == :unreadable
  expect read_row(size, [`{a}..{b}`], `"unit": "in"`, ["0", ".5"]) == :unreadable
}

// In 64ths of an inch.
table Inches   | text: Str | amount: Int {
  zero         | "0"       | 0
  hair         | "1/64"    | 1
  quarter      | "0.25"    | 16
  half         | ".5"      | 32
  one          | "1"       | 64
  mixed        | "1 1/2"   | 96
  with_places  | "1.75"    | 112
  two          | "2"       | 128
  labeled_four | "4 in"    | 256
}

test "two joined numbers are read as those two, or not at all" {
  (a, b) = (each(Inches.all), each(Inches.all))
  joint = each("", " ", "-", "\u{2013}", " - ", "/", ".", "..", "...", "~", " to ")
  pattern = each(`{a}`, `{a} in`) + joint + `{b}`
  value = read_row(size, [pattern], `"unit": "in"`, [a.text, b.text])
  if value == :unreadable {
    expect not (pattern == `{a} to {b}` and a.amount <= b.amount)
  } else {
    expect has_limits(value, a.amount * 254, b.amount * 254, 640)
  }
}

test "a bare number doesn't take a cell's unit, wherever the two come from" {
  coded = `"unit": "in", "synonyms": {"05": "25.4 mm"}`
  expect read_row(size, [`{a} {b}`], coded, ["05", "±.003"]) == :unreadable
  expect read_row(size, [`{a} ±.003`], `"unit": "in"`, ["25.4 mm"]) == :unreadable
  expect read_row(size, [`{a} mm {b}/{c}`], `"unit": "mm"`, ["25", "+0.1", "-10 um"]) == :unreadable
  expect read_row(pressure, [`{a} to {b}`], `"unit": "MPa"`, ["3", "100 kgf/cm2"]) == :unreadable
}

// The two cells are in columns of millimeters, in a catalog with decimal commas.
fn shaft(pattern: Str, a: Str, b: Str) -> Value {
  read_row(size, [pattern], `"unit": "mm"`, [a, b], decimal_mark: ",")
}

test "a bare cell doesn't take another cell's unit in place of its column's" {
  expect shaft(`{a} {b}`, "1 in", each("±0,1", "+0,1/-0,1", "0/-0,1")) == :unreadable
  expect shaft(`{a} to {b}`, "1", "2 in") == :unreadable
  expect shaft(`25 mm {a}/{b}`, "+0,1", "-10 um") == :unreadable
}

test "joined cells may have units, where each number's is clear" {
  expect has_limits(shaft(`{a} {b}`, "1 in", each("±0,1 mm", "+100/-100 um")), 253, 255, 10)
  expect has_limits(shaft(`{a} {b}`, each("25 mm", "25"), each("±0,1", "±0,4%")), 249, 251, 10)
  expect has_limits(shaft(`{a} {b}`, "1 in", "h6"), 25_387, 25_400, 1000)
  expect has_limits(shaft(`{a} ±{b} um`, "1 in", "100"), 253, 255, 10)
  expect has_limits(shaft(`{a} to {b}`, "1 in", "2 in"), 254, 508, 10)
}

table Pressure | symbol: Str | kilopascals: Int {
  bar          | "bar"       | 100
  kilopascal   | "kPa"       | 1
  per_mm2      | "N/mm2"     | 1000
}

// Where a number comes from, and the unit that's written with it there.
type Origin = bare_cell | cell(Pressure) | synonym(Pressure) | pattern
type Amount = Int where 1 <= it <= 999
data Written { amount: Amount, origin: Origin }

fn Written.unit(self) -> Pressure? {
  if @origin is :cell(unit) | :synonym(unit) { unit } else { none }
}

// Reads numbers from a pattern that has `joints[i]` before each, and `signs[i]` in its cell.
fn read_numbers(numbers: [Written], joints: [Str], signs: [Str], column: Pressure) -> Value {
  var pattern = "", cells = List<Text>(), synonyms = Map<Text, Text>()
  for i, number in numbers {
    text = "{signs[i]}{number.amount}{number.unit().map(unit => " {unit.symbol}") else ""}"
    pattern.add(joints[i])
    if number.origin == :pattern {
      pattern.add(text)
      continue
    }

    synonyms["code {i}"] = text
    cells.push(if number.origin is :synonym(_) { "code {i}" } else { text })
    pattern.add("\{{columns[cells.size]}}")
  }

  settings = "\"unit\": \"{column.symbol}\", \"synonyms\": {json.encode(synonyms)}"
  read_row(pressure, [pattern], settings, cells)
}

// Each number is in its own unit, or else the usual one. A row may only be refused if they differ.
test "joined deviations keep their units" (
  drawn: [Written; 3],
  column: Pressure,
  in_pattern: Pressure?,
) {
  var numbers = copy drawn
  if in_pattern is not none { numbers[0].origin = :bare_cell }
  usual = in_pattern else column
  after_size = in_pattern.map(unit => " {unit.symbol} ") else " "
  value = read_numbers(numbers, ["", after_size, "/"], ["", "+", "-"], column)

  units = numbers.map(number => number.unit() else usual)
  if value == :unreadable {
    expect numbers.any(number => number.unit() is none) and units.any(unit => unit != usual)
  } else {
    nominal = numbers[0].amount * units[0].kilopascals
    low = nominal - numbers[2].amount * units[2].kilopascals
    expect has_limits(value, low, nominal + numbers[1].amount * units[1].kilopascals, 100)
  }
}

test "joined limits keep their units" (numbers: [Written; 2], column: Pressure) {
  value = read_numbers(numbers, ["", " to "], ["", ""], column)
  units = numbers.map(number => number.unit() else column)
  low = numbers[0].amount * units[0].kilopascals
  high = numbers[1].amount * units[1].kilopascals
  if value == :unreadable {
    expect high < low
      or (numbers.any(number => number.unit() is none) and units.any(unit => unit != column))
  } else {
    expect has_limits(value, low, high, 100)
  }
}

test "a unit or a class may come from the pattern, or from a column of its own" {
  inches = `"unit": "in"`
  for value in [
    read_row(size, [`{a} {b} {c}`], inches, ["25", "mm", "0/-0.013"]),
    read_row(size, [`{a} mm +{b}/-{c} um`], inches, ["25", "0", "13"]),
    read_row(size, [`{a} {b}/{c} um`], inches, ["25 mm", "-13", "0"]),
    read_row(size, [`{a} h{b}`], inches, ["25 mm", "6"]),
    read_row(size, [`{a} {b}{c}`], inches, ["25 mm", "h", "6"]),
    read_row(size, [`{a}{b}`], `"unit": "mm"`, ["25", each("h6", "+0/-0.013 mm")]),
    read_row(size, [`{a}to{b}`], `"unit": "mm"`, ["24.987", "25 mm"]),
    read_row(size, [`{a} {b}`], "", ["25 mm", "0/-0.013"]),
  ] {
    expect value is :range(_) and has_limits(value, 24_987, 25_000, 1000)
  }
}

test "a bare deviation doesn't take another cell's unit in a column that has none" {
  expect read_row(size, [`{a} {b}/{c}`], "", ["25 mm", "+0.1", "-10 um"]) == :unreadable

  plain = `"must": "fit_within", "unit": "number"`
  expect read_row(plain, [`{a} {b}/{c}`], "", ["70", "+5", "-10%"]) == :unreadable
  expect has_limits(read_row(plain, [`{a} {b}`], "", ["70", "±10%"]), 63, 77, 1)
}

type Millimeters = Int where 1 <= it <= 2000

// The maker means micrometers, which the mapping doesn't know.
test "wherever a size and its bare deviations come from, the limits stay near the size" (
  nominal: Millimeters,
  upper: u8,
  lower: u8,
) {
  (pattern, cells): (Text, List<Text>) = each(
    (`{a}`, ["{nominal} +{upper}/-{lower}"]),
    (`{a} {b}`, ["{nominal} mm", "+{upper} -{lower}"]),
    (`{a} mm +{b}/-{c}`, ["{nominal}", "{upper}", "{lower}"]),
    (`{a} {b} {c}`, ["{nominal}", "mm", "+{upper}/-{lower}"]),
    (`{a} {b}/{c}`, ["{nominal}", "0 mm", "-{max(upper, lower)}"]),
    (`{a} ±{b}`, ["{nominal}", "{max(upper, lower)}"]),
  )
  value = read_row(size, [pattern], `"unit": "mm"`, cells)
  widest = Int(max(upper, lower))
  expect (value is :range(_)) == (widest <= 1 or widest * 50 <= nominal)
}

table Degrees | symbol: Str {
  celsius     | "C"
  fahrenheit  | "°F"
  kelvin      | "K"
}

// The tolerance goes with any of the listed ratings, in the same cell or in one of its own.
test "a tolerance widens a rating's temperatures only if it's in degrees" (
  rating: Amount,
  play: Amount,
  degrees: Degrees,
  is_listed_first: Bool,
) {
  (before, after) = if is_listed_first { ("", "; 1 @ 9000 C") } else { ("1 @ -9000 C; ", "") }
  rated = "{before}{rating} @ 300 {degrees.symbol}"
  unit = each("", " bar", "%", " {degrees.symbol}")
  sign = each("±", "+/-", "+0/-")
  is_in_degrees = unit == " {degrees.symbol}" and sign != "+0/-"
  for value in [
    read_row(pressure, [`{a}`], `"unit": "bar"`, ["{rated} {sign}{play}{unit}{after}"]),
    read_row(pressure, [`{a} {b}` + after], `"unit": "bar"`, [rated, "{sign}{play}{unit}"]),
    read_row(pressure, [`{a} ` + sign + `{b}` + unit + after], `"unit": "bar"`, [rated, "{play}"]),
  ] {
    if is_in_degrees { expect value is :curve(_) } else { expect value == :unreadable }
  }
}
