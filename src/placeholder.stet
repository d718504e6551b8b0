// What catalogs write in a cell that has no value. Two that both say "N/A" haven't agreed on
// anything.
import scan
import unicode

// `blank` says that there's nothing to list, so a default may apply, such as a general tolerance.
// `unknown` says that there's a value which the catalog doesn't give, and no default stands for it.
pub type Placeholder = blank | unknown

// These are without their spaces and punctuation, so "null" is also "<NULL>".
const blank_words: List<Text> = ["", "nan", "null", "unspecified", "notapplicable", "notspecified"]

// "na" is also "N/A" and "(n.a.)", by which many makers mean "not available".
const unknown_words: List<Text> = [
  "na", "tba", "tbc", "tbd", "unknown", "nodata", "notavailable", "onrequest",
]

pub fn Placeholder.parse(cell: Str) -> Placeholder? {
  plain = unicode.nfkc(cell).lower_ascii()
  if is_spreadsheet_error(plain) { return :unknown }

  var word = "", is_in_doubt = false
  for c in plain.chars {
    if c is '?' | '*' | '#' {
      is_in_doubt = true
    } else if not is_punctuation(c) {
      word.push_char(c)
    }
  }

  if word.is_empty() and not is_in_doubt { return parse_marks(plain.char_list()) }
  if blank_words.has(word) {
    return if is_in_doubt { :unknown } else { :blank }
  }

  if unknown_words.has(word) { :unknown } else { none }
}

// A cell of punctuation alone is a value, as the inch's mark is, unless it's struck out as in "'-".
fn parse_marks(marks: [Char]) -> Placeholder? {
  if marks.all(is_filler) { return :blank }
  if not marks.any(is_stroke) { return none }

  // Only a dash is sure enough to take a default, and not in a ditto mark such as -"-.
  is_ditto = is_dash(marks[0]) and is_dash(marks[marks.size - 1])
  if marks.any(is_dash) and not is_ditto { :blank } else { :unknown }
}

// Each language has its own names for these, such as "#REF!", "#NV" and "#Н/Д". Few have a digit.
fn is_spreadsheet_error(cell: Str) -> Bool {
  var scanner = scan.new(cell)
  has_hash = scanner.eat_chars_while(is_punctuation).has('#')
  if scanner.eat("err:") or (has_hash and scanner.eat("n/")) { return true }
  if not has_hash { return false }

  name = scanner.rest.char_list()
  last = name.last_where(c => c is '!' | '?' or not is_punctuation(c))
  last is some('!' | '?') or not name.any(c => unicode.category(c) == :decimal_number)
}

// This includes space, and the symbols and accents that are typed as quotation marks or slashes, or
// to set a word off. "+" isn't among them, since "Na+" is a value.
fn is_punctuation(c: Char) -> Bool {
  category = unicode.category(c)
  category.label.starts_with("P")
    or category is :modifier_letter | :modifier_symbol | :nonspacing_mark
    or c is '|' | '~' | '=' | '$' | '\u{2044}' | '\u{2215}'
    or is_filler(c)
}

// A cell that has only these is a blank.
fn is_filler(c: Char) -> Bool {
  is_stroke(c)
    or c is '(' | ')' | '[' | ']' | '<' | '>'
    or c.is_space()
    or unicode.is_default_ignorable(c)
}

fn is_stroke(c: Char) -> Bool { c is '.' | '/' | '_' or is_dash(c) }

// The minus sign, Japanese's long-vowel mark and a box's edge are typed as dashes too.
fn is_dash(c: Char) -> Bool {
  unicode.category(c) == :dash_punctuation or c is '\u{2212}' | '\u{30fc}' | '\u{2500}'
}
