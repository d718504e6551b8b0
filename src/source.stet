// Where a catalog keeps one attribute: in a column, or spread over several that a pattern such as
// "{ID} ±{ID tol}" puts together.
import unicode
import ./invalid { Invalid }
import ./marks { Marks }
import ./placeholder { Placeholder }
import ./terms { Unreadable }

// A cell is known by its column's position in `Source.columns`.
type Piece = literal(Text) | cell(Size)
type Pattern = List<Piece>

// What to read in place of a whole cell. A synonym of none says that the cell's value isn't known.
pub type Synonyms = Map<Text, Text?>

pub type Source { pub readonly columns: List<Text>, patterns: List<Pattern>, synonyms: Synonyms }

pub fn Source.of_column(column: Str, synonyms: Synonyms) -> Source {
  Source { columns: [column], patterns: [[:cell(0)]], synonyms }
}

pub fn Source.of_constant(text: Str) -> Source {
  Source { columns: [], patterns: [[:literal(text)]], synonyms: Map() }
}

pub fn Source.of_patterns(texts: [Text], synonyms: Synonyms) -> Source {
  var columns = List<Text>(), patterns = List<Pattern>()
  for text in texts { patterns.push(parse_pattern(text, edit columns)) }
  Source { columns, patterns, synonyms }
}

fn parse_pattern(text: Str, edit columns: List<Text>) -> Pattern {
  var pattern = Pattern(), rest = text
  loop {
    (literal, after_brace) = rest.cut('{')
    if not literal.is_empty() { pattern.push(:literal(literal)) }
    (column, some(after)) = (after_brace else return pattern).cut('}')
      else fail Invalid { message: "\"{text}\" has a brace that isn't closed" }

    columns.push_unique(column)
    pattern.push(:cell(columns.find(column) else panic("it was just added")))
    rest = after
  }
}

type Content = filled(Text) | empty(Placeholder)

// What a cell says, or some of a pattern's own text.
pub data Segment { text: Text, is_cell: Bool }

pub fn join(segments: [Segment]) -> Text { segments.map(segment => segment.text).join("") }

pub fn Source.text(self, cells: [Text], number_marks: Marks) -> Text? {
  join(try @segments(cells, number_marks))
}

// The cell's synonym is null, or it has no synonym and is a placeholder such as "N/A" or "TBD".
pub spec fn Source.is_unknown(self, cell: Str) -> Bool {
  trimmed = unicode.trim(cell)
  synonym = @synonyms.get(trimmed) else return Placeholder.parse(trimmed) == :unknown
  synonym is none
}

// Fills in a pattern from a row, or returns none if its cells say nothing. They follow `columns`.
pub fn Source.segments(self, cells: [Text], number_marks: Marks) -> List<Segment>? {
  contents = cells.map(cell => @content(cell, number_marks))
  has_a_value = contents.any(content => content is :filled(_))

  // A pattern that left this cell out would put a default in its place, or skip a comparison.
  if contents.has(:empty(:unknown)) {
    if has_a_value {
      fail Unreadable { reason: "has a cell whose value isn't known" }
    }

    return none
  }

  // A pattern has to use every cell that's filled in, so that no listed value is dropped.
  for pattern in @patterns {
    if uses_just_the_filled_cells(pattern, contents) {
      segments = fill(pattern, contents)
      return if segments.all(segment => segment.text.is_blank()) { none } else { segments }
    }
  }

  if not has_a_value { return none }
  fail Unreadable { reason: "fits no pattern, given which of its cells are blank" }
}

fn Source.content(self, cell: Str, number_marks: Marks) -> Content {
  trimmed = unicode.trim(cell)
  if @synonyms.get(trimmed) is some(synonym) {
    text = synonym else return :empty(:unknown)
    return if text.is_blank() { :empty(:blank) } else { :filled(text) }
  }

  if Placeholder.parse(trimmed) is some(placeholder) { return :empty(placeholder) }
  :filled(number_marks.to_plain(trimmed))
}

fn uses_just_the_filled_cells(pattern: Pattern, contents: [Content]) -> Bool {
  for position, content in contents {
    if pattern.has(:cell(position)) != (content is :filled(_)) { return false }
  }

  true
}

fn fill(pattern: Pattern, contents: [Content]) -> List<Segment> {
  pattern.map(piece => match piece {
    :literal(text) => Segment { text, is_cell: false }
    :cell(position) => {
      :filled(text) = contents[position] else panic("the pattern's cells are filled")
      Segment { text, is_cell: true }
    }
  })
}
