// How names, days, sums of money and advice are worded, wherever they appear.
import ../rules/advice { Advice, MinimumSaving, Verdict }
import ../rules/catalog { App, Product }
import ../rules/steps { Step }

pub fn app_names(apps: [App]) -> Text {
  if apps.is_empty() { "Nothing" } else { apps.map(app => app.label).join(", ") }
}

pub fn product_names(products: [Product]) -> Text {
  if products.is_empty() { return "No seats" }
  products.sorted_by(product => Int(product)).map(product => product.label).join(" + ")
}

// What a move in that workstation's steps has to wait for, such as "DES-19 has Press Pack".
pub fn move_condition(step: Step, workstation: Str) -> Text? {
  if step.only_after.is_empty() { return none }
  giver: Str = if step.action is :move_from(other) { other } else { workstation }
  "{giver} has {product_names(step.only_after)}"
}

pub fn dollars(amount: Int) -> Text {
  if amount < 0 { "−${amount.abs().with_commas()}" } else { "${amount.with_commas()}" }
}

pub fn days_ago(days: Int) -> Text {
  match days {
    0 => "today"
    1 => "yesterday"
    else => "{days} days ago"
  }
}

pub fn outcome(saving: Int) -> Text {
  if saving == 0 { return "saves nothing" }
  if saving > 0 { "saves {dollars(saving)} a year" } else { "costs {dollars(-saving)} more a year" }
}

// What's true of every machine that has that verdict under that minimum.
pub fn meaning(verdict: Verdict, minimum: MinimumSaving) -> Text {
  match verdict {
    :trim => "It has seats that it doesn't need."
    :switch => "Other licenses would cover its use for less."
    :unlicensed => "It uses an application that it has no seat for."
    :keep if minimum == 0 => "It already has the cheapest cover."
    :keep =>
      "It has the cheapest cover, or a change would save less than {dollars(minimum)} a year."
    :unknown => "It has stopped reporting, so its seats are left as they are."
  }
}

// Why one machine has its verdict. If it passes nothing up, the minimum made no difference to it.
pub fn reason(advice: Advice) -> Text {
  if advice.passed_up() == 0 { return meaning(advice.verdict, 0) }
  "A change would save only {dollars(advice.passed_up())} a year."
}

expect outcome(-150) == "costs $150 more a year"
expect dollars(1240) == "$1,240" and dollars(-90) == "−$90" and dollars(0) == "$0"
