test "decimal commas" {
  german = Marks { decimal: ",", thousands: "." }
  expect german.to_plain("25,4 ±0,013") == "25.4 ±0.013"
  expect german.to_plain("1.234.567,891") == "1234567.891"
  expect german.to_plain("24,9..25,1") == "24.9..25.1"
  expect german.to_plain(each("25.4", "0.013", "1234.567", ".500", "1,,5")) fails Unreadable { .. }
  expect Marks { decimal: "," }.to_plain("1.500") fails Unreadable { .. }
}

test "thousands come in threes" {
  american = Marks { thousands: "," }
  expect american.to_plain("3,150.5 lbf") == "3150.5 lbf"
  expect american.to_plain("12,000 to 120,000") == "12000 to 120000"
  expect american.to_plain(each("3,15", "0,500", "1,5000", "1.5,000")) fails Unreadable { .. }
  expect Marks { thousands: " " }.to_plain("28\u{a0}000 to 1 1/4") == "28000 to 1 1/4"
}

test "decimal commas never make the dots of a range" (picks: List<u8>) {
  text = picks.map(pick => ["1", "250", ",", " "][Int(pick) % 4]).join("")
  plain = Marks { decimal: "," }.to_plain(text) catch Unreadable(_) { "" }
  expect not plain.contains("..")
}
