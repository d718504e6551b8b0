// What catalogs write in a cell that has no value. Two that both say "N/A" haven't agreed on
// anything.
import unicode

// `blank` says that there's nothing to list, so a default may apply, such as a general tolerance.
// `unknown` says that there's a value which the catalog doesn't give, and no default stands for it.
pub type Placeholder = blank | unknown

// These are without their spaces and punctuation, so "null" is also "<NULL>".
const blank_words: List<Text> = ["", "nan", "null", "unspecified", "notapplicable", "notspecified"]

// "na" is also "N/A" and "(n.a.)", by which many makers mean "not available".
const unknown_words: List<Text> = [
  "na", "tba", "tbc", "tbd", "unknown", "nodata", "notavailable", "onrequest",
]

pub fn Placeholder.parse(cell: Str) -> Placeholder? {
  plain = unicode.nfkc(cell).lower_ascii()
  if is_spreadsheet_error(plain) { return :unknown }

  var word = "", is_in_doubt = false
  for c in plain.chars {
    if c is '?' | '*' | '#' { is_in_doubt = true } else if not is_filler(c) { word.push_char(c) }
  }

  if blank_words.has(word) {
    return if is_in_doubt { :unknown } else { :blank }
  }

  if unknown_words.has(word) { :unknown } else { none }
}

// Each language has its own names for these, such as "#REF!" and "#BEZUG!", or "#N/A" and "#NV".
fn is_spreadsheet_error(cell: Str) -> Bool {
  if cell.starts_with("#") and (cell.ends_with("!") or cell.ends_with("?")) { return true }
  cell.starts_with("#n/") or cell == "#nv" or cell.starts_with("err:")
}

fn is_filler(c: Char) -> Bool {
  c is '.' | '/' | '_' | '(' | ')' | '[' | ']' | '<' | '>'
    or is_dash(c)
    or c.is_space()
    or unicode.is_default_ignorable(c)
}

// The minus sign, Japanese's long-vowel mark and a box's edge are typed as dashes too.
fn is_dash(c: Char) -> Bool {
  unicode.category(c) == :dash_punctuation or c is '\u{2212}' | '\u{30fc}' | '\u{2500}'
}
