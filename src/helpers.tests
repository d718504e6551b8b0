import unicode
import ./curve { Curve, Point }
import ./interval { Interval }
import ./mapping { Layout, Mapping }
import ./number { Number }
import ./rule { Value }
import ./rulebook

pub fn decimal(text: Str) -> Number {
  size = Number.parse(text.trim_prefix("-")) else panic("a test's number is a decimal")
  if text.starts_with("-") { size.negated() } else { size }
}

pub fn single(amount: Str) -> Value { :single(decimal(amount)) }

pub fn range(low: Str, high: Str) -> Value { :range(Interval.between(decimal(low), decimal(high))) }

// Each point is a temperature and a rating. Returns none unless the temperatures rise.
pub fn curve_of(points: [(Int, Int)]) -> Curve? {
  listed = points.map(((t, rating)) => Point { temperature: Number(t), rating: Number(rating) })
  Curve.through(listed)
}

pub fn rated(points: [(Int, Int)]) -> Value {
  :curve(curve_of(points) else panic("a test's temperatures rise"))
}

// Holds if the value has just these limits, which are in parts of `denominator`.
pub fn has_limits(value: Value, a: Int, b: Int, denominator: Int) -> Bool {
  value.low().is_same_as(Number(min(a, b), denominator))
    and value.high().is_same_as(Number(max(a, b), denominator))
}

// A rules file with the one family "seal". The rules have commas between them.
pub fn seal_rules_json(rules: Str) -> Text { `{"seal": [` + rules + "]}" }

pub fn mapping_json(theirs: Str, ours: Str) -> Text {
  `{"theirs": ` + theirs + `, "ours": ` + ours + "}"
}

// Reads a mapping from its two halves, under a whole rules file.
pub fn parse_mapping(rules: Str, theirs: Str, ours: Str) -> Mapping {
  mapping.parse(mapping_json(theirs, ours), rulebook.parse(rules))
}

// Reads one catalog's half of a mapping.
pub fn parse_layout(rules: Str, layout: Str) -> Layout { parse_mapping(rules, layout, layout).ours }

pub type Form = lower | upper | full_width

// What's typed between a word's letters.
pub table Filler | mark: Str {
  nothing        | ""
  space          | " "
  no_break_space | "\u{a0}"
  zero_width     | "\u{200b}"
  soft_hyphen    | "\u{ad}"
  dot            | "."
  slash          | " / "
  dash           | "-"
  underscore     | "_"
}

pub table Frame | before: Str | after: Str {
  nothing       | ""          | ""
  round         | "("         | ")"
  square        | "["         | "]"
  angled        | "<"         | ">"
}

// One way to type a word, such as "(N.A.)" for "na".
pub data Typing { forms: [Form; 3], fillers: [Filler; 3], frame: Frame }

pub fn Typing.of_letters(self, letters: Str) -> Text {
  var text: Text = @frame.before
  for i, byte in letters.bytes {
    text.push_char(match @forms[i % 3] {
      :lower => Char(byte)
      :upper => unicode.upper_char(Char(byte))
      :full_width => Char.of(u32(byte) + 0xfee0) else panic("ASCII has full-width forms")
    })

    text.add(@fillers[i % 3].mark)
  }

  text + @frame.after
}
