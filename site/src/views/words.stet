// How sums of money are worded, wherever they appear.

pub fn dollars(amount: Int) -> Text {
  if amount < 0 { "−${amount.abs().with_commas()}" } else { "${amount.with_commas()}" }
}

expect dollars(1240) == "$1,240" and dollars(-90) == "−$90" and dollars(0) == "$0"
