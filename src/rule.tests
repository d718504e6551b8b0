import ./helpers { range, rated, single }

fn rule_to(demand: Demand) -> Rule { Rule { attribute: "size", demand, unit: :millimeter } }

test "the whole range has to fit, and may touch the limits" {
  fit = rule_to(:fit_within)
  original = range("24.99", "25")
  expect fit.judge(range(each("24.99", "24.995"), "25"), original) == :passed
  expect fit.judge(range("24.995", "25.000000000000000000001"), original) == :out_of_range
  expect fit.judge(range("24.98", "24.995"), original) == :out_of_range
}

test "a size with no tolerance fits nothing, and nothing fits it" {
  fit = Rule { ..rule_to(:fit_within), is_required: each(true, false) }
  expect fit.judge(single("25"), range("24", "26")) == :no_range
  expect fit.judge(range("25", "25"), single("25")) == :no_range
}

test "covering is fitting the other way round" {
  expect rule_to(:cover).judge(range("-40", "120"), range("-30", "120")) == :passed
  expect rule_to(:cover).judge(range("-30", "200"), range("-40", "120")) == :out_of_range
}

test "equal means the same word, or the same limits" {
  equal = rule_to(:equal)
  expect equal.judge(:word("NBR"), :word("NBR")) == :passed
  expect equal.judge(:word("h7"), :word("H7")) == :different
  expect equal.judge(single("25.0"), range("25", "25")) == :passed
  expect equal.judge(single("25"), range("25", "26")) == :different
}

test "a rating may tie, and one with a tolerance is compared at both limits" {
  expect rule_to(:meet_or_exceed).judge(single(each("14", "15")), single("14")) == :passed
  expect rule_to(:meet_or_exceed).judge(range("13", "20"), single("14")) == :worse
  expect rule_to(:meet_or_exceed).judge(single("14"), range("13", "20")) == :worse
  expect rule_to(:not_exceed).judge(single(each("13", "14")), single("14")) == :passed
  expect rule_to(:not_exceed).judge(single("15"), single("14")) == :worse
}

test "a missing value blocks a required rule, even if both are missing" {
  required = rule_to(each(Demand.all))
  other = each(Value.missing, range("1", "2"))
  expect required.judge(:missing, other) == :missing and required.judge(other, :missing) == :missing

  optional = Rule { ..required, is_required: false }
  expect optional.judge(:missing, other) == :unchecked
  expect optional.judge(:unreadable, other) == :unreadable
}

test "a curve has to be as good wherever the original is rated" {
  exceed = rule_to(:meet_or_exceed)
  original = rated([(20, 10), (100, 6)])
  expect exceed.judge(rated([(0, 11), (120, 5)]), original) == :passed
  expect exceed.judge(rated([(20, 50), (100, 5)]), original) == :worse
  expect exceed.judge(rated([(20, 50), (99, 50)]), original) == :unrated
  expect exceed.judge(single("50"), original) == :no_temperature
  expect rule_to(:not_exceed).judge(rated([(20, 9), (100, 6)]), original) == :passed
  expect rule_to(:not_exceed).judge(rated([(20, 9), (100, 7)]), original) == :worse
}

test "service temperatures replace the original's, and both parts need ratings for them" {
  span = Interval.between(Number(20), Number(80))
  exceed = Rule { ..rule_to(:meet_or_exceed), service_temperatures: span }
  expect exceed.judge(rated([(20, 50), (80, 7)]), rated([(20, 10), (100, 6)])) == :passed
  expect exceed.judge(rated([(20, 50), (80, 50)]), rated([(20, 10), (60, 6)])) == :unrated
  expect exceed.judge(single("50"), single("10")) == :no_temperature
}
