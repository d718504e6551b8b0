// Reads a maker's catalog, a CSV file with a part on each row.
import csv
import unicode
import ./invalid { Invalid }
import ./joined
import ./mapping { Field, Layout }
import ./marks { Marks }
import ./pairing { Part }
import ./rule { Value }
import ./source { Source }
import ./terms { Unreadable }

// A part whose family has no rules is kept, with no values, so that the report can say so.
pub data Catalog { parts: List<Part> = [], warnings: List<Text> = [] }

pub fn parse(text: Str, layout: Layout) -> Catalog {
  read_rows(text, layout) catch csv.ParseError(e) { fail Invalid { message: "{e}" } }
}

fn read_rows(text: Str, layout: Layout) -> Catalog {
  var row = csv.named_reader(text, csv.guess_separator(text))
  row.rename_columns(name => unicode.trim(name))
  for column in mapped_columns(layout) {
    if not row.names.has(column) { fail Invalid { message: "there's no column \"{column}\"" } }
  }

  var catalog = Catalog {}, first_lines = Map<Text, Int>(), unknown_families = Set<Text>()
  while row.next() {
    if row.row.all(cell => cell.is_blank()) { continue }
    number = unicode.trim(cell_in(row, layout.part_column))
    if number.is_empty() {
      fail Invalid { message: "line {row.line}: there's no part number" }
    }

    if first_lines.get(number) is some(first) {
      fail Invalid { message: "line {row.line}: part {number} is also on line {first}" }
    }

    first_lines[number] = row.line
    family = read_family(row, layout)
    warn_at = "line {row.line}: {number}"
    var values = List<Value>()
    if layout.fields.get(family) is some(fields) {
      for field in fields {
        cells = cells_in(row, field.source)
        values.push(read_value(field, cells, layout.marks) catch e {
          catalog.warnings.push("{warn_at}: {field.attribute}: \"{cells.join(" | ")}\" {e.reason}")
          :unreadable
        })
      }
    } else if not unknown_families.has(family) {
      unknown_families.add(family)
      catalog.warnings.push("{warn_at}: there are no rules for the family \"{family}\"")
    }

    catalog.parts.push(Part { number, family, values })
  }

  catalog
}

fn mapped_columns(layout: Layout) -> List<Text> {
  var columns: List<Text> = [layout.part_column]
  columns.extend(layout.family.columns)
  for _, fields in layout.fields {
    for field in fields { columns.extend(field.source.columns) }
  }

  columns
}

fn cell_in(row: csv.Reader, column: Str) -> Text {
  row.get(column) else panic("the header has every mapped column")
}

fn cells_in(row: csv.Reader, from: Source) -> List<Text> {
  from.columns.map(column => cell_in(row, column))
}

// Returns "" if the row doesn't say, and no family of the rules has that name.
fn read_family(row: csv.Reader, layout: Layout) -> Text {
  family = layout.family.text(cells_in(row, layout.family), Marks {}) catch Unreadable(_) { none }
  family else ""
}

fn read_value(field: Field, cells: [Text], number_marks: Marks) -> Value fails Unreadable {
  // No default stands for a value that isn't known, whatever the patterns and the settings are.
  claim if succeeds and cells.any(cell => field.source.is_unknown(cell)) { result is :missing }

  numeric =
    field.quantity else return :word(field.source.text(cells, Marks {}) else return :missing)

  joined.read(numeric, field.source.segments(cells, number_marks) else return :missing)
}
