// The office that's on show, and the settings that its advice depends on.
import locale
import time
import ../offices/example { example_office }
import ../offices/invent { invent_office }
import ../rules/advice { advise }
import ../rules/catalog { Prices }
import ../rules/machine { DaysAgo }

pub table Period | days: DaysAgo {
  month          | 30
  two_months     | 60
  quarter        | 90
  half_year      | 180
  year           | 365
}

pub var today = locale.local_date(Clock.now()) else panic("the clock is outside the calendar")
pub var is_example = false
pub var seed = 1
pub var period = Period.quarter
pub var prices = Prices {}

live machines = if @is_example { example_office(@today) } else { invent_office(@seed, @today) }

// Every period is worked out, so that its button can show what it would save.
pub live advice_by_period =
  Period.all.map(choice => @machines.map(machine => advise(machine, choice.days, @prices)))

pub live advice = @advice_by_period[Int(@period)]

// A negative number of days gives a date in the past.
pub fn date_in(days: Int) -> time.Date {
  @today.plus_days(days) else panic("the calendar has ended")
}

pub fn choose_period(choice: Period) { @period = choice }

pub fn set_prices(quoted: Prices) { @prices = quoted }

pub fn show_example(is_shown: Bool) { @is_example = is_shown }

pub fn invent_another() {
  @seed += 1
  @is_example = false
}
