// How the model words money, dates, products and steps.
import time
import ../rules/catalog { Product }
import ../rules/steps { Action, Step }

pub fn money(amount: Int) -> Text {
  "{if amount < 0 { "−" } else { "" }}${amount.abs().with_commas()}"
}

pub fn written_date(date: time.Date) -> Text {
  month = "Jan Feb Mar Apr May Jun Jul Aug Sep Oct Nov Dec".split(' ').list()[date.month - 1]
  "{month} {date.day}, {date.year}"
}

pub fn names(products: [Product]) -> Text {
  in_order = Product.all.filter(product => products.has(product))
  if products.is_empty() { "No seats" } else { in_order.map(product => product.label).join(" + ") }
}

pub fn action_name(action: Action) -> Text {
  match action {
    :renew => "Renew"
    :cancel => "Cancel"
    :buy => "Buy"
    :move_to(name) => "Move to {name}"
    :move_from(name) => "Move from {name}"
    :stop_paying => "Stop paying"
    :start_paying => "Start paying"
  }
}

pub fn seats_to(action: Action, steps: [Step]) -> Text {
  parts: List<Text> = Product.all.filter_map(product => {
    seats = steps.count(step => step.action == action and step.product == product)
    if seats > 0 { "{seats} {product.label}" } else { none }
  })

  if parts.is_empty() { "–" } else { parts.join(", ") }
}

// `replaced` has the purchases that a day's moves take the place of, and `due` that day's steps.
pub fn move_cell(replaced: [Step], due: [Step]) -> Text {
  var starts = List<Text>(), stops = List<Text>()
  for product in Product.all {
    own = due.filter(step => step.product == product)
    net = own.count(it => it.action == :start_paying) - own.count(it => it.action == :stop_paying)
    if net > 0 { starts.push("{net} {product.label}") }
    if net < 0 { stops.push("{-net} {product.label}") }
  }

  var lines = List<Text>()
  if not replaced.is_empty() { lines.push(seats_to(:buy, replaced)) }
  if not starts.is_empty() { lines.push("Start paying for {starts.join(", ")}") }
  if not stops.is_empty() { lines.push("Stop paying for {stops.join(", ")}") }
  if lines.is_empty() { "–" } else { lines.join(" ") }
}
