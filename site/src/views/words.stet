// How names, days and sums of money are worded, wherever they appear.
import ../rules/catalog { App, Product }
import ../rules/steps { Step }

pub fn app_names(apps: [App]) -> Text {
  if apps.is_empty() { "Nothing" } else { apps.map(app => app.label).join(", ") }
}

pub fn product_names(products: [Product]) -> Text {
  if products.is_empty() { return "No seats" }
  products.sorted_by(product => Int(product)).map(product => product.label).join(" + ")
}

// What a move in that workstation's steps has to wait for, such as "DES-19 has Press Pack".
pub fn move_condition(step: Step, workstation: Str) -> Text? {
  if step.only_after.is_empty() { return none }
  giver: Str = if step.action is :move_from(other) { other } else { workstation }
  "{giver} has {product_names(step.only_after)}"
}

pub fn dollars(amount: Int) -> Text {
  if amount < 0 { "−${amount.abs().with_commas()}" } else { "${amount.with_commas()}" }
}

pub fn days_ago(days: Int) -> Text {
  match days {
    0 => "today"
    1 => "yesterday"
    else => "{days} days ago"
  }
}

pub fn outcome(saving: Int) -> Text {
  if saving == 0 { return "saves nothing" }
  if saving > 0 { "saves {dollars(saving)} a year" } else { "costs {dollars(-saving)} more a year" }
}

expect outcome(-150) == "costs $150 more a year"
expect dollars(1240) == "$1,240" and dollars(-90) == "−$90" and dollars(0) == "$0"
