import ./helpers { decimal }

type Denominator = Int where 1 <= it <= 1000

test "decimals are read exactly" {
  expect decimal("0.1").plus(decimal(".2")).is_same_as(decimal("0.30"))
  expect decimal("25.4").is_below(decimal("25.400000000000000000000000000000000000000001"))
}

test "only digits and one point are a number" {
  expect Number.parse(each("", ".", "-1", "+1", "1.2.3", "1e3", " 1", "1,5", "1.-5")) is none
}

test "order agrees with whole numbers" (a: Int, b: Int, c: Denominator, d: Denominator) {
  expect Number(a, c).is_at_most(Number(b, d)) == (i128(a) * d <= i128(b) * c)
}

test "each operation is undone by its opposite" (a: Int, b: Int, c: Denominator, d: Denominator) {
  x = Number(a, c)
  expect x.plus(Number(b, d)).minus(Number(b, d)).is_same_as(x)
  expect x.times(Number(c, d)).divided_by(Number(c, d)).is_same_as(x)
  expect x.plus(x).is_same_as(x.times(Number(2)))
}

test "a number is written plainly, and says so if it's rounded" {
  expect Number(0).text() == "0"
  expect Number(1200).text() == "1200"
  expect Number(-1, 8).text() == "-0.125"
  expect Number(2, 3).text() == "~0.666667"
}

test "numbers that differ never look the same" {
  expect texts_apart(decimal("25.4"), decimal("25.40000001")) == ("25.4", "25.40000001")
  expect texts_apart(Number(1, 3), decimal("0.333333")) == ("~0.333333333333", "0.333333")
  expect texts_apart(Number(1, 3), Number(2, 6)) == ("~0.333333", "~0.333333")
  expect texts_apart(decimal("-0.0000001"), Number(0)) == ("-0.0000001", "0")
}
