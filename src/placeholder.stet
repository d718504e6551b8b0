// What catalogs write in a cell that has no value. Two that both say "N/A" haven't agreed on
// anything.
import scan
import unicode

// `blank` says that there's nothing to list, so a default may apply, such as a general tolerance.
// `unknown` says that there's a value which the catalog doesn't give, and no default stands for it.
pub type Placeholder = blank | unknown

// These are without their spaces and punctuation, so "null" is also "<NULL>".
const blank_words: List<Text> = ["nan", "null", "unspecified", "notapplicable", "notspecified"]

// "na" is also "N/A" and "(n.a.)", by which many makers mean "not available".
const unknown_words: List<Text> = [
  "na", "tba", "tbc", "tbd", "unknown", "nodata", "notavailable", "onrequest",
]

// What a character is, if it's no part of a word.
type Mark =
  | dash
  | stroke   // a dot, a slash or "_"
  | padding  // a bracket, or space of any kind
  | doubt    // "?", "*" or "#"
  | other

// Beside Unicode's punctuation, these are the symbols and accents that are typed as dashes,
// quotation marks or slashes, or to set a word off. "+" isn't among them, since "Na+" is a value.
fn Mark.of(c: Char) -> Mark? {
  category = unicode.category(c)
  match c {
    // The minus sign, Japanese's long-vowel mark and a box's edge.
    '\u{2212}' | '\u{30fc}' | '\u{2500}' => :dash
    _ if category == :dash_punctuation => :dash
    '.' | '/' | '_' => :stroke
    '(' | ')' | '[' | ']' | '<' | '>' => :padding
    _ if c.is_space() or unicode.is_default_ignorable(c) => :padding
    '?' | '*' | '#' => :doubt
    '|' | '~' | '=' | '$' | '\u{2044}' | '\u{2215}' => :other
    _ if category.label.starts_with("P") => :other
    _ if category is :modifier_letter | :modifier_symbol | :nonspacing_mark => :other
    else => none
  }
}

fn is_mark(c: Char) -> Bool { Mark.of(c) is not none }

pub fn Placeholder.parse(cell: Str) -> Placeholder? {
  plain = unicode.nfkc(cell).lower_ascii()
  var word = "", is_in_doubt = false
  for c in plain.chars {
    match Mark.of(c) {
      none => word.push_char(c)
      some(mark) => if mark == :doubt { is_in_doubt = true }
    }
  }

  if word.is_empty() { return parse_marks(plain.chars.filter_map(Mark.of)) }
  if is_spreadsheet_error(plain) or unknown_words.has(word) { return :unknown }
  if not blank_words.has(word) { return none }
  if is_in_doubt { :unknown } else { :blank }
}

// Decides a cell that has marks alone, or nothing at all.
fn parse_marks(marks: [Mark]) -> Placeholder? {
  if marks.has(:doubt) { return :unknown }
  if not marks.has(:other) { return :blank }

  // Other marks are a value, as the inch's is, unless they're struck out as in "'-". Only a dash is
  // sure enough to take a default, and not in a ditto mark such as -"-.
  if marks is [:dash, .., :dash] { return :unknown }
  if marks.has(:dash) { return :blank }
  if marks.has(:stroke) { :unknown } else { none }
}

// Each language has its own names for the errors, so they're known by their shape. Any marks may
// come first, and the cell is in lower case.
fn is_spreadsheet_error(cell: Str) -> Bool {
  var scanner = scan.new(cell)
  has_hash = scanner.eat_chars_while(is_mark).has('#')
  name = scanner.rest

  // As in LibreOffice's "Err:502".
  if name.starts_with("err:") { return true }

  // "#NV" and "#Н/Д" have no digit. One that does has to be like "#DIV/0!" or "#N/A 2", so that
  // "#2" is a value.
  has_hash and (not has_digit(name) or ends_with_alarm(name) or name.starts_with("n/"))
}

fn has_digit(text: Str) -> Bool { text.chars.any(c => unicode.category(c) == :decimal_number) }

// Whether "!" or "?" is among the marks at the end.
fn ends_with_alarm(text: Str) -> Bool {
  text.char_list().last_where(c => c is '!' | '?' or not is_mark(c)) is some('!' | '?')
}
