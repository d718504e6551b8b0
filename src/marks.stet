// Decimal commas and thousands marks. A catalog has to declare them, as "1,500" may be either.
import scan { Scanner }
import ./terms { Unreadable }

pub type DecimalMark = Text where it == "." or it == ",", `has to be "." or ","`
pub type ThousandsMark = Text where it is "." | "," | " " | "'", `has to be ".", ",", " " or "'"`
pub data Marks { decimal: DecimalMark = ".", thousands: ThousandsMark? = none }

const digits = ascii_set("0123456789")

// Rewrites each number in the text with a decimal point and no thousands marks.
pub fn Marks.to_plain(self, text: Str) -> Text {
  if @decimal == "." and @thousands is none { return text }

  // Typesetters group digits with spaces that don't break.
  spaced = text.replace("\u{a0}", " ").replace("\u{202f}", " ")
  var scanner = scan.new(spaced), plain = ""
  while scanner.peek() is some(next) {
    if next.is_digit() {
      plain.add(@eat_whole_part(edit scanner))
    } else if scanner.rest.starts_with("..") {
      plain.add(scanner.eat_while("."))
    } else if scanner.rest.get(1) is some('0'..='9') and scanner.eat(@decimal) {
      plain.add(".{scanner.eat_while(digits)}")
    } else if next is '.' | ',' {
      fail Unreadable { reason: "doesn't use this catalog's decimal and thousands marks" }
    } else {
      plain.push_char(next)
      _ = scanner.next()
    }
  }

  plain
}

fn Marks.eat_whole_part(self, edit scanner: Scanner) -> Text {
  var whole: Text = scanner.eat_while(digits)
  mark = @thousands else return whole
  if whole.size > 3 or whole.starts_with("0") { return whole }

  loop {
    var ahead = copy scanner
    if not ahead.eat(mark) { return whole }
    group = ahead.eat_while(digits)
    if group.size != 3 { return whole }
    whole.add(group)
    scanner = ahead
  }
}
