// Days since last use, in the bands that the histogram draws and the brush selects.
import ./machine { DaysAgo }

// Each period that can be chosen ends where a band does, so no band is part used and part idle.
pub table Age | first: Int | last: Int {
  today       | 0          | 0
  days_3      | 1          | 3
  days_7      | 4          | 7
  days_14     | 8          | 14
  days_30     | 15         | 30
  days_60     | 31         | 60
  days_90     | 61         | 90
  days_120    | 91         | 120
  days_180    | 121        | 180
  days_270    | 181        | 270
  days_365    | 271        | 365
  not_in_log  | 366        | Int.max_value()
}

pub fn age_of(last_use: DaysAgo?) -> Age {
  claim if last_use is some(ago) {
    result.first <= ago <= result.last
  } else {
    result == :not_in_log
  }

  days = last_use else return :not_in_log
  Age.all.first_where(age => days <= age.last) else :not_in_log
}

// A run of bands, including both ends.
pub data Brush { from: Age, to: Age } where from.first <= to.first

pub fn Brush.between(a: Age, b: Age) -> Brush {
  if a.first <= b.first { Brush { from: a, to: b } } else { Brush { from: b, to: a } }
}

pub fn Brush.has(self, age: Age) -> Bool { @from.first <= age.first <= @to.first }

pub fn Brush.label(self) -> Text {
  if @from == :not_in_log { return "Never used" }
  if @to == :today { return "Used today" }
  if @to != :not_in_log { return "Last used {@from.first}–{@to.last} days ago" }
  if @from == :today { "Any known last use" } else { "Unused for {@from.first}+ days" }
}

expect [0, 1, 90, 91, 365, 366].map(days => age_of(days))
  == [:today, :days_3, :days_90, :days_120, :days_365, :not_in_log]

expect Brush.between(:days_90, :days_30).label() == "Last used 15–90 days ago"
expect Brush.between(:days_120, :not_in_log).label() == "Unused for 91+ days"
