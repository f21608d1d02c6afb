// The office that's on show, and the settings that its advice depends on, which the browser keeps.
import json { Json }
import locale
import storage
import time
import ../offices/example { example_office }
import ../offices/invent { invent_office }
import ../rules/advice { MinimumSaving, advise }
import ../rules/catalog { Prices, Product }
import ../rules/machine { DaysAgo }
import ../rules/moves { with_moves, without_moves }
import ../rules/quote { Quote, QuoteEntry }

pub table Period | days: DaysAgo {
  month          | 30
  two_months     | 60
  quarter        | 90
  half_year      | 180
  year           | 365
}

pub table Minimum | label: Str | dollars: MinimumSaving {
  any_saving      | "Any"      | 0
  dollars_25      | "$25"      | 25
  dollars_50      | "$50"      | 50
  dollars_100     | "$100"     | 100
}

data Settings {
  is_example: Bool = false,
  seed: Int = 1,
  period: Period = :quarter,
  prices: Prices = Prices {},
  moves_seats: Bool = true,
  minimum: Minimum = :any_saving,
}

Settings is Json

pub var today = locale.local_date(Clock.now()) else panic("the clock is outside the calendar")

live settings = storage.slot("settings", Settings {})
pub live is_example = @settings.value.is_example
pub live seed = @settings.value.seed
pub live period = @settings.value.period
pub live minimum = @settings.value.minimum
pub live prices = @settings.value.prices
pub live moves_seats = @settings.value.moves_seats

live machines = if @is_example { example_office(@today) } else { invent_office(@seed, @today) }

// Every period is worked out, so that its button can show what it would save.
pub live advice_by_period = Period.all.map(
  choice => @machines.map(
    machine => advise(machine, choice.days, @prices, minimum: @minimum.dollars)
  )
)

pub live advice = @advice_by_period[Int(@period)]

// Moves change no yearly figure, so only what shows dates has to read these.
pub live plans = if @moves_seats { with_moves(@advice) } else { without_moves(@advice) }

// A negative number of days gives a date in the past.
pub fn date_in(days: Int) -> time.Date {
  @today.plus_days(days) else panic("the calendar has ended")
}

pub fn choose_period(choice: Period) { @settings.change(it => it.period = choice) }
pub fn choose_minimum(choice: Minimum) { @settings.change(it => it.minimum = choice) }
pub fn allow_moves(is_allowed: Bool) { @settings.change(it => it.moves_seats = is_allowed) }

pub fn saved_quote(product: Product) -> Quote? {
  @prices.quotes.get(product).map(price => Quote { price })
}

// Only these products change, since another tab may have saved quotes for others.
pub fn change_quotes(entries: [QuoteEntry]) {
  @settings.change(it => {
    for entry in entries {
      if entry.quote is some(quote) {
        it.prices.quotes[entry.product] = quote.price
      } else {
        it.prices.quotes.swap_remove(entry.product)
      }
    }
  })
}

pub fn show_example(is_shown: Bool) { @settings.change(it => it.is_example = is_shown) }

pub fn invent_another() {
  @settings.change(it => {
    it.seed += 1
    it.is_example = false
  })
}
