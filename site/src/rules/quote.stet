// A price as someone types it, or pastes it from a vendor's offer.
import unicode
import ./catalog { Price, Product }

pub data Quote { price: Price }

pub Quote is Shown, FromText {
  misfit = "must be whole dollars, from 1 to 9,999"

  fn text(self) -> Text { "{@price}" }

  fn read(text: Str) -> Quote? {
    plain = in_plain_digits(text)
    entry = unicode.trim(plain)
    amount = unicode.trim(entry.strip_prefix("$") else entry)
    dollars = try read_grouped(amount.strip_suffix(".00") else amount)
    Quote { price: try Price.of(dollars) }
  }
}

// What a product is to cost, where none stands for its list price.
pub data QuoteEntry { product: Product, quote: Quote? }

// One field of the form. It keeps its text, since a quote couldn't tell a mistake from a blank.
pub data QuoteField { text: Text, saved: Quote? }

pub fn QuoteField.new(saved: Quote?) -> QuoteField {
  QuoteField { text: if saved is some(quote) { "{quote}" } else { "" }, saved }
}

// A blank isn't one, since it stands for the list price.
pub fn QuoteField.is_mistake(self) -> Bool {
  not unicode.trim(@text).is_empty() and Quote.read(@text) is none
}

// If another tab saves a new quote, the field shows it, unless it has been edited.
pub fn QuoteField.follow(edit self, saved: Quote?) {
  if saved == @saved { return }
  is_edited = @is_mistake() or Quote.read(@text) != @saved
  if is_edited { @saved = saved } else { self = QuoteField(saved) }
}

// A keyboard may type another script's digits, and right-to-left text has invisible marks in it.
fn in_plain_digits(text: Str) -> Text {
  var plain = ""
  for char in text.chars {
    if char is '\u{200e}' | '\u{200f}' | '\u{61c}' { continue }
    if unicode.digit_value(char) is some(digit) {
      plain.add("{digit}")
    } else {
      plain.push_char(char)
    }
  }

  plain
}

// A comma has to mark the thousands, since "12,50" may mean twelve and a half.
fn read_grouped(text: Str) -> Int? {
  number = try text.replace(",", "").to_int()
  if text.has(',') and (text.strip_prefix("+") else text) != number.with_commas() { return none }
  number
}
