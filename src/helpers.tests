import ./number { Number }

pub fn decimal(text: Str) -> Number {
  size = Number.parse(text.trim_prefix("-")) else panic("a test's number is a decimal")
  if text.starts_with("-") { size.negated() } else { size }
}
