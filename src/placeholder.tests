import unicode
import ./helpers { Typing }

test "each of Unicode's dashes is a blank" {
  for code in u32(0)..0x2_0000 {
    c = Char.of(code) else continue
    if unicode.category(c) == :dash_punctuation { expect Placeholder.parse("{c}") == :blank }
  }

  expect Placeholder.parse(each("\u{2212}", "\u{30fc}", "\u{2500}", "/", "__")) == :blank
}

table Phrase     | letters: Str    | meaning: Placeholder {
  nothing        | ""              | :blank
  not_applicable | "notapplicable" | :blank
  not_specified  | "notspecified"  | :blank
  question_mark  | "?"             | :unknown
  na             | "na"            | :unknown
  tbd            | "tbd"           | :unknown
  unknown        | "unknown"       | :unknown
  on_request     | "onrequest"     | :unknown
  no_data        | "nodata"        | :unknown
}

test "a placeholder means the same however it's typed" (phrase: Phrase, typing: Typing) {
  expect Placeholder.parse(typing.of_letters(phrase.letters)) == phrase.meaning
}

test "a value is no placeholder however it's typed" (typing: Typing) {
  letters = each("nbr", "na49", "2rs", "n", "tb", "none", "0", "+", "#2", "na+", "err")
  expect Placeholder.parse(typing.of_letters(letters)) is none
  expect Placeholder.parse(letters) is none
}

test "a spreadsheet's error, in any language, is a value that isn't known" {
  error = each(
    "#FIELD!",
    "#BLOCKED!",
    "#WERT!",
    "#NOM?",
    "#¡REF!",
    "#ЗНАЧ!",
    "#N/A",
    "#NV",
    "#N/D",
    "#N/B",
    "Err:508",
    "###",
  )
  expect Placeholder.parse(error) == :unknown
}

test is_spreadsheet_error {
  "#nv"      => true
  "(#ref!)"  => true
  "#div/0!"  => true
  "#2?."     => true
  "#n/a 2"   => true
  "'err:502" => true
  "#2"       => false
  "#2!x"     => false
  "ref!"     => false
  "n/a 2"    => false
  "b#"       => false
  "err"      => false
}

// All that Unicode calls punctuation, and the symbols that are typed as quotation marks or slashes,
// or to set a word off.
fn every_punctuation_mark() -> List<Char> {
  var marks = "`´ʼ|\u{2044}\u{2215}~^=$<>".char_list()
  for code in u32(0)..0x2_0000 {
    c = Char.of(code) else continue
    if unicode.category(c).label.starts_with("P") { marks.push(c) }
  }

  marks
}

fn punctuated(text: Str, mark: Char) -> List<Text> {
  ["{mark}{text}", "{text}{mark}", "{mark} {text} {mark}", "\"{mark}{text}\","]
}

// By themselves, these say that a value isn't known.
fn casts_doubt(mark: Char) -> Bool { unicode.nfkc("{mark}").chars.any(c => c is '?' | '*' | '#') }

test "no punctuation hides a value that isn't known" {
  cell = each("N/A", "tbd", "On request", "?", "*", "#REF!", "#DIV/0!", "#Н/Д", "#I/T", "Err:502")
  for mark in every_punctuation_mark() {
    for text in punctuated(cell, mark) { expect Placeholder.parse(text) == :unknown }
  }
}

test "no punctuation hides a blank" {
  cell = each("-", "—", "NULL", "not applicable")
  for mark in every_punctuation_mark() {
    expected: Placeholder = if casts_doubt(mark) { :unknown } else { :blank }
    for text in punctuated(cell, mark) { expect Placeholder.parse(text) == expected }
  }
}

test "no punctuation between its letters hides a placeholder" {
  for mark in every_punctuation_mark() {
    for text in ["N{mark}A", "T{mark}B{mark}D{mark}", "on{mark} request"] {
      expect Placeholder.parse(text) == :unknown
    }
  }
}

test "no punctuation makes a placeholder of a value" {
  cell = each("NBR", "N", "none", "2RS", "0", "+", "±", "Na+", "#2")
  for mark in every_punctuation_mark() {
    // A cell such as "#NBR" or "#2!" is like a spreadsheet's error.
    if casts_doubt(mark) or unicode.nfkc("{mark}").has('!') { continue }
    for text in punctuated(cell, mark) { expect Placeholder.parse(text) is none }
  }
}

test "other marks alone are values" {
  marks = each("+", "+/-", "!", "(!)", ",", ":", `\`, "%", "@", "~", "'", "\"", "“”")
  expect Placeholder.parse(marks) is none
}

test "no punctuation makes a value of dots or a slash" {
  cell = each("...", "/", "_")
  for mark in every_punctuation_mark() {
    for text in punctuated(cell, mark) { expect Placeholder.parse(text) is not none }
  }
}

test "a ditto mark, or punctuation with no dash, takes no default" {
  expect Placeholder.parse(each("-\"-", "— „ —", "-,,-", "\"...\"", ".!", "%/")) == :unknown
}

test "a cell that begins with # isn't known, unless it has a digit" (name: Text, digit: Digit) {
  letters = unicode.nfkc(name).char_list().filter(c => unicode.category(c) != :decimal_number)
  expect Placeholder.parse("#{letters.map(c => "{c}").join("")}") == :unknown
  expect Placeholder.parse(each("#{digit}", "#B{digit}", "#{digit}x", "#٢")) is none
}

type Digit = Int where 0 <= it <= 9
