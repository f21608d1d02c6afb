// Turns a cover into dated steps: which seats to renew or cancel, and when to buy the new ones.
import ./catalog { App, Price, Prices, Product, includes }
import ./cover { cost, covers, needs_every_product, is_only_source, left_out }
import ./machine { DaysAhead, Seat, seats_of }

// When a seat moves, `move_to` and `stop_paying` take the place of its cancellation, and
// `move_from` and `start_paying` that of a purchase. The text is the other workstation's name.
pub type Action =
  | cancel
  | buy
  | renew
  | move_to(Text)
  | stop_paying
  | move_from(Text)
  | start_paying

pub fn Action.label(self) -> Text {
  match self {
    :cancel => "Cancel"
    :buy => "Buy"
    :renew => "Renew"
    :move_to(receiver) => "Move to {receiver}"
    :stop_paying => "Stop paying"
    :move_from(giver) => "Move from {giver}"
    :start_paying => "Start paying"
  }
}

pub data Step {
  action: Action,
  product: Product,
  day: DaysAhead,
  price: Price,
  // On both sides of a move, the new seats that the giver has to have before it can spare this one.
  only_after: List<Product> = [],
}

// What's paid on the step's day if every seat is simply renewed.
pub fn Step.current_cost(self) -> Int {
  if @action is :renew | :cancel | :stop_paying { @price } else { 0 }
}

// What's paid on the step's day if the advice is followed.
pub fn Step.advised_cost(self) -> Int {
  if @action is :renew | :buy | :start_paying { @price } else { 0 }
}

pub fn Step.saving(self) -> Int { @current_cost() - @advised_cost() }

// Whether the machine may run the application on that day, once the steps are taken.
pub spec fn is_licensed(steps: [Step], app: App, day: Int) -> Bool {
  any step in steps { includes(step.product, app) and is_in_force(step, day) }
}

pub spec fn is_in_force(step: Step, day: Int) -> Bool {
  match step.action {
    :renew => true
    :cancel | :move_to(_) => day < step.day
    :buy | :move_from(_) => day >= step.day
    :stop_paying | :start_paying => false
  }
}

// On the step's own day, some application that's used has a license from no other product. So a
// purchase that's needed can't be put off, even by a day.
pub spec fn is_needed(step: Step, steps: [Step], used: [App]) -> Bool {
  any app in used {
    includes(step.product, app) and every other in steps {
      if includes(other.product, app) and is_in_force(other, step.day) {
        other.product == step.product
      }
    }
  }
}

pub spec fn saved_by(steps: [Step], day: Int) -> Int {
  steps.sum(step => if step.day <= day { step.saving() } else { 0 })
}

pub spec fn due_by(seats: [Seat], prices: Prices, day: Int) -> Int {
  seats.sum(seat => if seat.renewal <= day { prices.price(seat.product) } else { 0 })
}

pub spec fn saves_only_at_renewal(steps: [Step], seats: [Seat]) -> Bool {
  every step in steps {
    step.saving() <= 0
      or any seat in seats { seat.product == step.product and seat.renewal == step.day }
  }
}

// One machine's own advice only renews, cancels and buys. Moves are made later, for the office.
pub fn has_no_moves(steps: [Step]) -> Bool {
  steps.all(step => step.action is :renew | :cancel | :buy)
}

// The seats that the steps renew or cancel, each with the day on which that's done.
pub spec fn seats_decided(steps: [Step]) -> [Seat] {
  steps
    .filter(step => step.action != :buy)
    .map(step => Seat { product: step.product, renewal: step.day })
}

// How many seats of the product the machine holds, once every step has been taken.
pub spec fn seats_after(steps: [Step], product: Product) -> Int {
  steps.count(step => step.action != :cancel and step.product == product)
}

pub spec fn has_action(steps: [Step], action: Action) -> Bool {
  any step in steps { step.action == action }
}

pub fn steps_to(cover: [Product], seats: [Seat], used: [App], prices: Prices) -> List<Step> {
  proved require covers(cover, used)
  claim has_no_moves(result) and seats_decided(result) == seats
  claim every product: Product { seats_after(result, product) == cover.count_of(product) }
  claim every step in result { step.price == prices.price(step.product) }
  claim every step in result {
    if step.action == :buy { seats_of(step.product, seats) < cover.count_of(step.product) }
  }

  claim result.sum(step => step.current_cost()) == seats.sum(seat => prices.price(seat.product))
  claim result.sum(step => step.advised_cost()) == cost(cover, prices)
  claim has_action(result, :buy)
    == any product in cover { seats_of(product, seats) < cover.count_of(product) }
  claim saves_only_at_renewal(result, seats)
  claim every day: DaysAhead { saved_by(result, day) <= due_by(seats, prices, day) }
  claim every app in used {
    every day: DaysAhead { is_licensed(result, app, day) }
  }

  claim if needs_every_product(cover, used) {
    every step in result { step.action != :buy or is_needed(step, result, used) }
  }

  (renewals, missing) = decide_renewals(cover, seats, prices)
  prove if needs_every_product(cover, used) { each_has_its_own_app(missing, renewals, used) } by {
    prove every product in missing { cover.has(product) and missing.count_of(product) == 1 }
    prove every step in renewals {
      if step.action != :cancel { cover.has(step.product) and not missing.has(step.product) }
    }
  }

  purchases = plan_purchases(missing, renewals, used, prices)
  prove missing.is_empty() or has_action(renewals + purchases, :buy) by {
    if not missing.is_empty() { prove (renewals + purchases)[renewals.size].action == :buy }
  }

  renewals + purchases
}

// Renews each seat that the cover has a place for, and cancels the rest, including a second seat
// of the same product. Also returns the part of the cover that no seat fills.
fn decide_renewals(cover: [Product], seats: [Seat], prices: Prices) -> (List<Step>, List<Product>) {
  claim every step in result.0 {
    step.action is :renew | :cancel and step.price == prices.price(step.product)
  }

  claim seats_decided(result.0) == seats
  claim every product: Product {
    result.1.has(product) == (seats_of(product, seats) < cover.count_of(product))
  }

  claim every product: Product {
    seats_after(result.0, product) + result.1.count_of(product) == cover.count_of(product)
  }

  claim result.0.sum(step => step.current_cost()) == seats.sum(seat => prices.price(seat.product))
  claim result.0.sum(step => step.advised_cost()) + cost(result.1, prices) == cost(cover, prices)
  claim saves_only_at_renewal(result.0, seats)
  claim every day: DaysAhead { saved_by(result.0, day) <= due_by(seats, prices, day) }
  claim every product in cover { result.1.has(product) or renews(result.0, product) }

  var renewals = List<Step>(), missing: List<Product> = cover
  for done, seat in seats {
    invariant renewals.sum(step => step.advised_cost()) + cost(missing, prices)
      == cost(cover, prices)
    invariant every product: Product {
      missing.count_of(product)
        == max(0, cover.count_of(product) - seats_of(product, seats[..done]))
    }

    invariant every day: DaysAhead {
      saved_by(renewals, day) <= due_by(seats[..done], prices, day)
    }

    var action = Action.cancel
    if missing.find(seat.product) is some(at) {
      missing.remove(at)
      action = :renew
    }

    price = prices.price(seat.product)
    renewals.push(Step { action, product: seat.product, day: seat.renewal, price })
  }

  (renewals, missing)
}

spec fn renews(steps: [Step], product: Product) -> Bool {
  any step in steps { step.action == :renew and step.product == product }
}

// If two new seats share an application, only the first has to be bought in time for it. That one
// is dated last, since it can wait if the other is bought in time anyway.
fn plan_purchases(missing: [Product], renewals: [Step], used: [App], prices: Prices) -> List<Step> {
  proved require has_no_moves(renewals)
  claim every step in result {
    step.action == :buy and step.price == prices.price(step.product)
  }

  claim result.size == missing.size and every step in result { missing.has(step.product) }
  claim every product: Product { seats_after(result, product) == missing.count_of(product) }
  claim result.sum(step => step.advised_cost()) == cost(missing, prices)
  claim every app in used {
    if any product in missing { includes(product, app) } { has_no_gap(renewals, result, app) }
  }

  claim if each_has_its_own_app(missing, renewals, used) {
    every step in result { is_needed(step, renewals + result, used) }
  }

  first = missing.first() else return []
  others = plan_purchases(missing[1..], renewals, left_out(first, used), prices)
  bought = purchase(first, renewals + others, used, prices)
  prove if each_has_its_own_app(missing, renewals, used) {
    every step in [bought] + others { is_needed(step, renewals + ([bought] + others), used) }
  } by {
    prove not missing[1..].has(first)

    // Leaving out the first takes nobody else's own application, so the claim holds for the others.
    prove each_has_its_own_app(missing[1..], renewals, left_out(first, used))

    // The others are needed for what the first leaves out.
    prove every step in others { is_needed(step, renewals + ([bought] + others), used) }

    // The first has an application to itself, which lapses sooner or later.
    prove any app in used {
      includes(first, app) and not is_licensed_at_end(renewals + others, app)
    }
  }

  [bought] + others
}

spec fn each_has_its_own_app(missing: [Product], renewals: [Step], used: [App]) -> Bool {
  every product in missing {
    missing.count_of(product) == 1 and any app in used {
      is_only_source(product, app, missing) and not is_licensed_at_end(renewals, app)
    }
  }
}

// Whether a seat that includes the application is left, once every step has been taken.
spec fn is_licensed_at_end(steps: [Step], app: App) -> Bool {
  any step in steps { step.action != :cancel and includes(step.product, app) }
}

spec fn has_no_gap(renewals: [Step], purchases: [Step], app: App) -> Bool {
  every day: DaysAhead {
    is_licensed(renewals, app, day) or is_licensed(purchases, app, day)
  }
}

// A new seat is bought on the first day that one of its applications would have no license.
fn purchase(product: Product, others: [Step], used: [App], prices: Prices) -> Step {
  proved require has_no_moves(others)
  claim result.action == :buy
    and result.product == product
    and result.price == prices.price(product)
  claim every app in used {
    every day in 0..result.day {
      if includes(product, app) { is_licensed(others, app, day) }
    }
  }

  claim if any app in used {
    includes(product, app) and not is_licensed_at_end(others, app)
  } {
    any app in used {
      includes(product, app) and not is_licensed(others, app, result.day)
    }
  }

  lapses = used.filter(app => includes(product, app)).filter_map(app => lapse_day(app, others))
  Step { action: :buy, product, day: lapses.min() else 0, price: prices.price(product) }
}

// The first day on which the steps leave the application without a license, if there is one.
fn lapse_day(app: App, steps: [Step]) -> DaysAhead? {
  claim every day: DaysAhead {
    if result is none or day < (result else 0) { is_licensed(steps, app, day) }
  }

  claim if has_no_moves(steps) {
    if result is some(lapse) {
      not is_licensed(steps, app, lapse)
    } else {
      is_licensed_at_end(steps, app)
    }
  }

  sources = steps.filter(step => includes(step.product, app))
  if sources.any(step => step.action == :renew) { return none }
  paid_until = sources.filter(step => step.action == :cancel).map(step => step.day).max() else 0
  if sources.any(step => step.action == :buy and step.day <= paid_until) { return none }
  paid_until
}
