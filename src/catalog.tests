import ./helpers { parse_layout }

const rules = `
  {"seal": [
    {"attribute": "material", "must": "equal"},
    {"attribute": "shaft", "must": "fit_within", "unit": "mm"}
  ]}
  `

const layout_text = `
  {"part": "No", "family": {"column": "Type"}, "decimal_mark": ",", "attributes": {
    "material": {"column": "Compound"},
    "shaft": {"patterns": ["{d} {fit}"], "unit": "mm"}
  }}
  `

fn read_seals(rows: Str, header: Str = "\u{feff}No; Type ;Compound;d;fit") -> Catalog {
  parse("{header}\r\n{rows}", parse_layout(rules, layout_text))
}

test "rows become parts, and blank ones are skipped" {
  catalog = read_seals("S1;seal;NBR 1,5;25,5;h11\r\n;;;;\r\nS2;seal;;;\r\n")
  [first, second] = catalog.parts else panic("there are two parts")
  expect first.values is [:word("NBR 1,5"), :range(shaft)] and shaft.text() == "25.37 to 25.5"
  expect second == Part { number: "S2", family: "seal", values: [:missing, :missing] }
  expect catalog.warnings == []
}

test "an unreadable cell is reported, and spoils only its own value" {
  catalog = read_seals("S1;seal;NBR;25;k6\n")
  expect catalog.parts[0].values == [:word("NBR"), :unreadable]
  expect catalog.warnings == [`line 2: S1: shaft: "25 | k6" isn't a known way to write a length`]
}

test "a family with no rules is reported once" {
  catalog = read_seals("B1;belt;;;\nB2;belt;;;\nX;;;;\n")
  expect catalog.parts.size == 3
  expect catalog.warnings == [
    `line 2: B1: there are no rules for the family "belt"`,
    `line 4: X: there are no rules for the family ""`,
  ]
}

test "a catalog whose parts can't be told apart is refused" {
  expect read_seals("S1;seal;;;\nS1 ;seal;;;\n") fails Invalid {
    message: "line 3: part S1 is also on line 2",
  }

  expect read_seals(";seal;NBR;;\n") fails Invalid { message: "line 2: there's no part number" }
}

test "a damaged catalog is refused" {
  expect read_seals("", "No;Type;Compound;d") fails Invalid { message: `there's no column "fit"` }
  expect read_seals(each("S1;seal;NBR;25;h11;extra\n", "S1;\"seal")) fails Invalid { .. }
  expect read_seals("", "No;Type;Compound;d;fit;d") fails Invalid { .. }
}

test "a spreadsheet's spare columns are ignored" {
  expect read_seals("S1;seal;NBR;25;h11;;\n", "No;Type;Compound;d;fit;;").parts.size == 1
}

test "each separator gives the same parts" {
  separator = each(",", "\t", "|")
  header = "No;Type;Compound;d;fit"
  rows = `S1;seal;NBR;"25,5";h11`
  expect read_seals(rows.replace(";", separator), header.replace(";", separator))
    == read_seals(rows, header)
}
