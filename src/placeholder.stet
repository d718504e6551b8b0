// What catalogs write in a cell that has no value. Two that both say "N/A" haven't agreed on
// anything.

// `blank` says that there's nothing to list, so a default may apply, such as a general tolerance.
// `unknown` says that there's a value which the catalog doesn't give, and no default stands for it.
pub type Placeholder = blank | unknown

const blank_words: List<Text> = [
  "n/a", "n.a.", "n.a", "na", "nan", "null", "unspecified", "not applicable", "not specified",
]

const unknown_words: List<Text> = [
  "tba", "tbc", "tbd", "unknown", "not available", "on request", "#n/a", "#name?", "#ref!",
  "#value!", "#div/0!", "#num!", "#null!", "#spill!", "#calc!",
]

pub fn Placeholder.parse(cell: Str) -> Placeholder? {
  chars = cell.char_list()
  if chars.all(c => is_filler(c)) or blank_words.has(cell.lower_ascii()) { return :blank }
  if chars.all(c => is_filler(c) or c is '?' | '*') { return :unknown }
  if unknown_words.has(cell.lower_ascii()) { :unknown } else { none }
}

fn is_filler(c: Char) -> Bool { c is '.' | '…' | '-' | '\u{2010}'..='\u{2015}' | '\u{2212}' }
