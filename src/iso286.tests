import ./helpers { decimal }

fn limits_of(size: Str, class: Str) -> Text? {
  limits = try (try Class.parse(class)).limits(decimal(size))
  limits.text()
}

test "well-known fits" {
  expect limits_of("25", "h6") == "24.987 to 25"
  expect limits_of("52", "H8") == "52 to 52.046"
  expect limits_of("40", "h11") == "39.84 to 40"
  expect limits_of("25", each("js6", "JS6")) == "24.9935 to 25.0065"
}

test "a size on a step belongs to the smaller sizes" {
  expect limits_of("30", "H7") == "30 to 30.021"
  expect limits_of("30.001", "H7") == "30.001 to 30.026"
  expect limits_of("500", "H7") == "500 to 500.063"
}

test "other sizes and classes aren't guessed" {
  expect limits_of(each("0", "-5", "500.001"), "H7") is none
  expect limits_of("25", each("k6", "H3", "H14", "H", "Js6", "H7/h6")) is none
}

// The standard rounds this formula's results, so the test catches a mistyped entry.
test "the table is close to the standard's formula" {
  step = each(1..13)
  mean_size = F64(size_steps[step - 1] * size_steps[step]).sqrt()
  factor = 0.45 * mean_size.pow(1.0 / 3.0) + 0.001 * mean_size
  it1 = 0.8 + 0.02 * mean_size
  it4 = it1.pow(0.25) * (7.0 * factor).pow(0.75)  // IT1 to IT5 are a geometric series.
  it5_and_up = [7.0, 10.0, 16.0, 25.0, 40.0, 64.0, 100.0, 160.0, 250.0].map(n => n * factor)
  for row, widths in grade_widths {
    expected = if row == 0 { it4 } else { it5_and_up[row - 1] }
    expect (F64(widths[step]) - expected).abs() <= 0.7 + expected * 0.04
  }
}
