// The recommendation for one machine. The brief's three rules are claimed here, on `advise`.
import ./catalog { App, Prices, Product, includes }
import ./cover {
  cheapest_cover, cheapest_needs_every_product, cost, covers, needs_every_product, no_tie_buys_less,
  nothing_is_cheaper, tie_is_what_is_held,
}
import ./machine { DaysAgo, DaysAhead, Machine }
import ./steps {
  Step, due_by, has_action, has_no_moves, is_licensed, is_needed, seats_after, saved_by,
  saves_only_at_renewal, seats_decided, steps_to,
}

// The claims on `advise` say what each of these means.
pub table Verdict | label: Str {
  trim            | "Trim"
  switch          | "Switch"
  unlicensed      | "Unlicensed"
  keep            | "Keep"
  unknown         | "Unknown"
}

// The smallest yearly saving that's worth a change to one machine. At 0, any saving is.
pub type MinimumSaving = Int where it >= 0

// Only `advise` can make one of these, so every figure on the page comes through its claims.
pub type Advice {
  pub readonly machine: Machine,
  pub readonly verdict: Verdict,
  // This is empty for an unknown machine, whose covers are both just the seats that it holds.
  pub readonly used: List<App>,
  pub readonly cover: List<Product>,
  pub readonly steps: List<Step>,
  // This is the cover, unless changing to it would save too little.
  pub readonly cheapest: List<Product>,
  pub readonly cheapest_cost: Int,
}

// These three are for a year, in which each seat comes up for renewal once.
pub fn Advice.current_cost(self) -> Int { @steps.sum(step => step.current_cost()) }
pub fn Advice.advised_cost(self) -> Int { @steps.sum(step => step.advised_cost()) }
pub fn Advice.saving(self) -> Int { @current_cost() - @advised_cost() }

// What a change would have saved a year, if the minimum leaves the machine as it is, and
// otherwise 0.
pub fn Advice.passed_up(self) -> Int { @advised_cost() - @cheapest_cost }

// If the steps cancel a seat, this is the number of days in which it may have been used unseen.
pub fn Advice.unreported_days(self) -> DaysAgo? {
  cancels = @steps.any(step => step.action == :cancel)
  if cancels and @machine.last_report > 0 { @machine.last_report } else { none }
}

pub fn advise(
  machine: Machine,
  period: DaysAgo,
  prices: Prices,
  minimum: MinimumSaving = 0,
) -> Advice {
  claim result.machine == machine
  claim result.current_cost() == machine.seats.sum(seat => prices.price(seat.product))
  claim result.advised_cost() == cost(result.cover, prices)
  claim result.saving() == result.current_cost() - result.advised_cost()

  // Each seat that the machine holds is renewed or canceled once, on its own day, and no other seat
  // is. What's renewed and bought is exactly the cover, and each step is at its product's price.
  claim has_no_moves(result.steps) and seats_decided(result.steps) == machine.seats
  claim every product: Product {
    seats_after(result.steps, product) == result.cover.count_of(product)
  }

  claim every step in result.steps { step.price == prices.price(step.product) }

  // A machine that has stopped reporting is unknown, and nothing about it changes.
  spec is_silent = machine.last_report > 14
  claim (result.verdict == :unknown) == is_silent
  claim if is_silent {
    result.saving() == 0 and every step in result.steps { step.action == :renew }
  }

  // The cover includes whatever was launched within the period.
  claim is_silent or every app: App { result.used.has(app) == machine.launched(app, period) }
  claim every app in result.used {
    any product in result.cover { includes(product, app) }
  }

  // The cover that's named as the cheapest really is, whatever the minimum.
  claim covers(result.cheapest, result.used)
    and result.cheapest_cost == cost(result.cheapest, prices)
  claim is_silent or nothing_is_cheaper(result.cheapest, result.used, prices)
  claim is_silent or needs_every_product(result.cheapest, result.used)

  // Of the covers that tie for cheapest, it's one that needs the least spent on new seats, and a
  // product that's held is never bought again.
  claim is_silent or no_tie_buys_less(result.cheapest, result.used, machine.products(), prices)
  claim every step in result.steps {
    if step.action == :buy {
      every seat in machine.seats { seat.product != step.product }
    }
  }

  // Each saving falls on its own seat's renewal day. By any day, no more has been saved than the
  // price of the seats that have come up for renewal.
  claim saves_only_at_renewal(result.steps, machine.seats)
  claim every day: DaysAhead {
    saved_by(result.steps, day) <= due_by(machine.seats, prices, day)
  }

  // Nobody loses an application that they use, even for a day while their seats change over.
  claim every app in result.used {
    every day: DaysAhead { is_licensed(result.steps, app, day) }
  }

  // Nothing is bought before the day on which it's needed.
  claim every step in result.steps {
    if step.action == :buy { is_needed(step, result.steps, result.used) }
  }

  // A machine that's fully licensed is never told to pay more.
  spec is_fully_licensed = covers(machine.products(), result.used)
  claim if is_fully_licensed { result.saving() >= 0 }

  // It's left as it is just when a change would save something, but less than the minimum. Every
  // other machine gets the cheapest cover, so with no minimum they all do.
  spec possible_saving = result.current_cost() - result.cheapest_cost
  claim if is_fully_licensed and 0 < possible_saving < minimum {
    result.verdict == :keep
      and result.cover == machine.products()
      and result.passed_up() == possible_saving
  } else {
    is_permutation(result.cover, result.cheapest) and result.passed_up() == 0
  }

  // No other way to license the machine would have saved as much as the minimum on its bill.
  claim is_silent or every other: List<Product> {
    if covers(other, result.used) {
      result.advised_cost() - cost(other, prices) < max(minimum, 1)
    }
  }

  // The verdict says what the steps do. A Trim or a Switch always saves something, and at least the
  // minimum.
  spec cancels = has_action(result.steps, :cancel)
  spec buys = has_action(result.steps, :buy)
  claim (result.verdict == :unlicensed) == not is_fully_licensed
  claim if result.verdict == :keep { not cancels and not buys and result.saving() == 0 }
  claim if result.verdict == :trim { cancels and not buys and result.saving() > 0 }
  claim if result.verdict == :switch { cancels and buys and result.saving() > 0 }
  claim if result.verdict is :trim | :switch { result.saving() >= minimum }

  // Just the machines that cancel on a late report get a warning, which counts the missing days.
  claim if cancels and 1 <= machine.last_report <= 14 {
    result.unreported_days() == some(machine.last_report)
  } else {
    result.unreported_days() is none
  }

  // Nobody cancels a seat that may have been used since the last report without being warned.
  claim every step in result.steps {
    step.action != :cancel or machine.last_report == 0 or result.unreported_days() is not none
  }

  if not machine.is_reporting() { return leave_alone(machine, prices) }

  used = machine.used_apps(period)
  held = machine.products()
  cheapest = cheapest_cover(used, prices, held: held)
  verdict = judge(held, cheapest, used, prices, minimum)
  cover = if verdict == :keep { held } else { cheapest }
  proof cheapest_needs_every_product(cheapest, used, prices)
  prove if verdict == :keep and cost(held, prices) <= cost(cheapest, prices) {
    is_permutation(held, cheapest)
  } by {
    tie_is_what_is_held(cheapest, held, used, prices)
  }

  steps = steps_to(cover, machine.seats, used, prices)
  prove steps.sum(step => step.current_cost()) == cost(held, prices)
  prove if verdict == :trim { not has_action(steps, :buy) } by {
    prove every product in cover { held.count_of(product) >= 1 and cover.count_of(product) <= 1 }
  }

  Advice { machine, verdict, used, cover, steps, cheapest, cheapest_cost: prices.total(cheapest) }
}

// A minimum changes the advice only for the machines that it leaves as they are, and what those
// pass up is just what they would have saved without it.
pub proof fn minimum_only_skips_changes(
  machine: Machine,
  period: DaysAgo,
  prices: Prices,
  minimum: MinimumSaving,
) {
  spec usual = advise(machine, period, prices)
  spec advice = advise(machine, period, prices, minimum: minimum)
  claim advice.cheapest == usual.cheapest
  claim if usual.verdict is :trim | :switch and usual.saving() < minimum {
    advice.verdict == :keep and advice.passed_up() == usual.saving()
  } else {
    advice == usual
  }
}

fn judge(
  held: [Product],
  cheapest: [Product],
  used: [App],
  prices: Prices,
  minimum: MinimumSaving,
) -> Verdict {
  claim result != :unknown and (result == :unlicensed) == not covers(held, used)
  claim result == :unlicensed
    or (result == :keep) == (cost(held, prices) - cost(cheapest, prices) < max(minimum, 1))
  claim if result == :trim or result == :switch {
    (result == :trim) == every product in cheapest { held.has(product) }
  }

  // A missing license has to be bought, however little that saves.
  if not covers(held, used) { return :unlicensed }
  saving = prices.total(held) - prices.total(cheapest)
  if saving <= 0 or saving < minimum { return :keep }
  if cheapest.all(product => held.has(product)) { :trim } else { :switch }
}

fn leave_alone(machine: Machine, prices: Prices) -> Advice {
  steps = machine.seats.map(seat => Step {
    action: :renew,
    product: seat.product,
    day: seat.renewal,
    price: prices.price(seat.product),
  })

  held = machine.products()
  Advice {
    machine,
    verdict: :unknown,
    used: [],
    cover: held,
    steps,
    cheapest: held,
    cheapest_cost: prices.total(held),
  }
}
