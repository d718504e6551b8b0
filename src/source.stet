// Where a catalog keeps one attribute: in a column, or spread over several that a pattern such as
// "{ID} ±{ID tol}" puts together.
import unicode
import ./invalid { Invalid }
import ./marks { Marks }
import ./terms { Unreadable }
import ./units { Unit }

// A cell is known by its column's position in `Source.columns`.
type Piece = literal(Text) | cell(Size)
type Pattern = List<Piece>

pub type Source {
  pub readonly columns: List<Text>,
  patterns: List<Pattern>,
  synonyms: Map<Text, Text>,
}

pub fn Source.of_column(column: Str, synonyms: Map<Text, Text>) -> Source {
  Source { columns: [column], patterns: [[:cell(0)]], synonyms }
}

pub fn Source.of_constant(text: Str) -> Source {
  Source { columns: [], patterns: [[:literal(text)]], synonyms: Map() }
}

pub fn Source.of_patterns(texts: [Text], synonyms: Map<Text, Text>) -> Source {
  var columns = List<Text>(), patterns = List<Pattern>()
  for text in texts { patterns.push(parse_pattern(text, edit columns)) }
  Source { columns, patterns, synonyms }
}

fn parse_pattern(text: Str, edit columns: List<Text>) -> Pattern {
  var pattern = Pattern(), rest = text
  loop {
    (literal, after_brace) = rest.cut('{')
    pattern.push(:literal(literal))
    (column, some(after)) = (after_brace else return pattern).cut('}')
      else fail Invalid { message: "\"{text}\" has a brace that isn't closed" }

    columns.push_unique(column)
    pattern.push(:cell(columns.find(column) else panic("it was just added")))
    rest = after
  }
}

// Puts a row's cells together, or returns none if they say nothing. `cells` follows `columns`.
// If there's a `unit`, it's written after each cell that ends in a number.
pub fn Source.text(self, cells: [Text], number_marks: Marks, unit: Unit? = none) -> Text? {
  var contents = List<Text?>()
  for cell in cells {
    contents.push(@content(cell, number_marks).map(content => with_unit(content, unit)))
  }

  // A pattern has to use every cell that's filled in, so that no listed value is dropped.
  for pattern in @patterns {
    if uses_just_the_filled_cells(pattern, contents) {
      text = fill(pattern, contents)
      return if text.is_blank() { none } else { text }
    }
  }

  if contents.all(content => content is none) { return none }
  fail Unreadable { reason: "fits no pattern, given which of its cells are blank" }
}

fn Source.content(self, cell: Str, number_marks: Marks) -> Text? {
  trimmed = unicode.trim(cell)
  if @synonyms.get(trimmed) is some(synonym) {
    return if synonym.is_blank() { none } else { synonym }
  }

  if is_placeholder(trimmed) { none } else { number_marks.to_plain(trimmed) }
}

pub fn ends_in_a_number(cell: Str) -> Bool { unicode.trim(cell).bytes.last() is some('0'..='9') }

fn with_unit(take content: Text, unit: Unit?) -> Text {
  if unit is some(known) and ends_in_a_number(content) { known.label(content) } else { content }
}

const placeholders: List<Text> = [
  "n/a", "n.a.", "n.a", "na", "nan", "null", "tba", "tbc", "tbd", "unknown", "unspecified",
  "not applicable", "not available", "not specified", "on request", "#n/a", "#name?", "#ref!",
  "#value!", "#div/0!", "#num!", "#null!", "#spill!", "#calc!",
]

// Two catalogs that both say "N/A" haven't agreed on anything.
fn is_placeholder(cell: Str) -> Bool {
  cell.char_list().all(c => is_dash(c) or c is '?' | '.' | '…' | '*')
    or placeholders.any(word => cell.equals_no_case_ascii(word))
}

fn is_dash(c: Char) -> Bool { c is '-' | '\u{2010}'..='\u{2015}' | '\u{2212}' }

fn uses_just_the_filled_cells(pattern: Pattern, contents: [Text?]) -> Bool {
  for position, content in contents {
    if pattern.has(:cell(position)) != (content is not none) { return false }
  }

  true
}

fn fill(pattern: Pattern, contents: [Text?]) -> Text {
  var text = ""
  for piece in pattern {
    match piece {
      :literal(literal) => text.add(literal)
      :cell(position) => text.add(contents[position] else panic("the pattern's cells are filled"))
    }
  }

  text
}
