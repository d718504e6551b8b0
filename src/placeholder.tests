import unicode
import ./helpers { Typing }

test "each of Unicode's dashes is a blank" {
  for code in u32(0)..0x2_0000 {
    c = Char.of(code) else continue
    if unicode.category(c) == :dash_punctuation { expect Placeholder.parse("{c}") == :blank }
  }

  expect Placeholder.parse(each("\u{2212}", "\u{30fc}", "\u{2500}", "/", "__")) == :blank
}

table Phrase     | letters: Str    | meaning: Placeholder {
  nothing        | ""              | :blank
  not_applicable | "notapplicable" | :blank
  not_specified  | "notspecified"  | :blank
  question_mark  | "?"             | :unknown
  na             | "na"            | :unknown
  tbd            | "tbd"           | :unknown
  unknown        | "unknown"       | :unknown
  on_request     | "onrequest"     | :unknown
  no_data        | "nodata"        | :unknown
}

test "a placeholder means the same however it's typed" (phrase: Phrase, typing: Typing) {
  expect Placeholder.parse(typing.of_letters(phrase.letters)) == phrase.meaning
}

test "a value is no placeholder however it's typed" (typing: Typing) {
  letters = each("nbr", "na49", "2rs", "n", "tb", "none", "0", "+", "#2", "na+", "err")
  expect Placeholder.parse(typing.of_letters(letters)) is none
  expect Placeholder.parse(letters) is none
}

test "a spreadsheet's error, in any language, is a value that isn't known" {
  error = each(
    "#FIELD!",
    "#BLOCKED!",
    "#WERT!",
    "#NOM?",
    "#¡REF!",
    "#ЗНАЧ!",
    "#N/A",
    "#NV",
    "#N/D",
    "#N/B",
    "Err:508",
    "###",
  )
  expect Placeholder.parse(error) == :unknown
}
