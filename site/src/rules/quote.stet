// A price as someone types it, or pastes it from a vendor's offer.
import unicode
import ./catalog { Price }

pub data Quote { price: Price }

pub Quote is Shown, FromText {
  misfit = "must be whole dollars, from 1 to 9,999"

  fn text(self) -> Text { "{@price}" }

  fn read(text: Str) -> Quote? {
    plain = in_plain_digits(text)
    entry = unicode.trim(plain)
    amount = unicode.trim(entry.strip_prefix("$") else entry)
    dollars = try read_grouped(amount.strip_suffix(".00") else amount)
    Quote { price: try Price.of(dollars) }
  }
}

// A blank isn't one, since it stands for the list price.
pub fn is_mistake(text: Str) -> Bool {
  not unicode.trim(text).is_empty() and Quote.read(text) is none
}

// A keyboard may type another script's digits, and right-to-left text has invisible marks in it.
fn in_plain_digits(text: Str) -> Text {
  var plain = ""
  for char in text.chars {
    if char is '\u{200e}' | '\u{200f}' | '\u{61c}' { continue }
    if unicode.digit_value(char) is some(digit) {
      plain.add("{digit}")
    } else {
      plain.push_char(char)
    }
  }

  plain
}

// A comma has to mark the thousands, since "12,50" may mean twelve and a half.
fn read_grouped(text: Str) -> Int? {
  number = try text.replace(",", "").to_int()
  if text.has(',') and (text.strip_prefix("+") else text) != number.with_commas() { return none }
  number
}
