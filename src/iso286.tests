import ./helpers { decimal }

fn limits_of(size: Str, class: Str) -> Text? {
  limits = try (try Class.parse(class)).limits(decimal(size))
  limits.text()
}

test "well-known fits" {
  expect limits_of("25", "h6") == "24.987 to 25"
  expect limits_of("52", "H8") == "52 to 52.046"
  expect limits_of("40", "h11") == "39.84 to 40"
  expect limits_of("25", each("js6", "JS6")) == "24.9935 to 25.0065"
}

test "a size on a step belongs to the smaller sizes" {
  expect limits_of("30", "H7") == "30 to 30.021"
  expect limits_of("30.001", "H7") == "30.001 to 30.026"
  expect limits_of("500", "H7") == "500 to 500.063"
}

test "other sizes and classes aren't guessed" {
  expect limits_of(each("0", "-5", "500.001"), "H7") is none
  expect limits_of("25", each("k6", "H3", "H14", "H", "Js6", "H7/h6")) is none
}

// The standard rounds this formula's results, so the test catches only an entry that's far off.
test "the table is close to the standard's formula" {
  step = each(1..13)
  mean_size = F64(size_steps[step - 1] * size_steps[step]).sqrt()
  factor = 0.45 * mean_size.pow(1.0 / 3.0) + 0.001 * mean_size
  it1 = 0.8 + 0.02 * mean_size
  it4 = it1.pow(0.25) * (7.0 * factor).pow(0.75)  // IT1 to IT5 are a geometric series.
  it5_and_up = [7.0, 10.0, 16.0, 25.0, 40.0, 64.0, 100.0, 160.0, 250.0].map(n => n * factor)
  for row, widths in grade_widths {
    expected = if row == 0 { it4 } else { it5_and_up[row - 1] }
    expect (F64(widths[step]) - expected).abs() <= 0.7 + expected * 0.04
  }
}

// A second copy of the standard's table, in its own layout and units. It was written from memory
// too, so it catches a slip in either copy, but not a value that's misremembered in both.
const second_copy = """
  over  to   IT4 IT5 IT6 IT7 IT8 IT9 IT10 IT11 IT12 IT13 IT14 IT15
  0     3    3   4   6   10  14  25  40   60   0.1  0.14 0.25 0.4
  3     6    4   5   8   12  18  30  48   75   0.12 0.18 0.3  0.48
  6     10   4   6   9   15  22  36  58   90   0.15 0.22 0.36 0.58
  10    18   5   8   11  18  27  43  70   110  0.18 0.27 0.43 0.7
  18    30   6   9   13  21  33  52  84   130  0.21 0.33 0.52 0.84
  30    50   7   11  16  25  39  62  100  160  0.25 0.39 0.62 1
  50    80   8   13  19  30  46  74  120  190  0.3  0.46 0.74 1.2
  80    120  10  15  22  35  54  87  140  220  0.35 0.54 0.87 1.4
  120   180  12  18  25  40  63  100 160  250  0.4  0.63 1    1.6
  180   250  14  20  29  46  72  115 185  290  0.46 0.72 1.15 1.85
  250   315  16  23  32  52  81  130 210  320  0.52 0.81 1.3  2.1
  315   400  18  25  36  57  89  140 230  360  0.57 0.89 1.4  2.3
  400   500  20  27  40  63  97  155 250  400  0.63 0.97 1.55 2.5
  """

fn copied_row(step: Int) -> List<Number> {
  second_copy.lines()[step + 1].words().map(word => decimal(word))
}

// In millimeters. The standard gives micrometers up to IT11.
fn copied_width(step: Int, grade: Int) -> Number {
  copied_row(step)[grade - 2].divided_by(Number(if grade <= 11 { 1000 } else { 1 }))
}

test "each class has the second copy's limits, at both ends of each step" {
  step = each(0..13)
  grade = each(4..=13)
  row = copied_row(step)
  for size in [row[0].plus(Number(1, 1_000_000)), row[1]] {
    for (letters, halves_below) in [("H", 0), ("h", 2), ("JS", 1), ("js", 1)] {
      limits = Class.parse("{letters}{grade}")?.limits(size) else panic("the table has it")
      width = copied_width(step, grade)
      expect limits.high.minus(limits.low).is_same_as(width)
      expect size.minus(limits.low).is_same_as(width.times(Number(halves_below, 2)))
    }
  }
}

// The standard has this rule from IT6 up, with one exception. So most entries check each other.
test "five grades further on, a width is ten times as large" {
  step = each(0..13)
  grade = each(6..=10)
  is_tenfold = copied_width(step, grade + 5).is_same_as(copied_width(step, grade).times(Number(10)))
  expect is_tenfold == not (step == 1 and grade == 6)
}
