// What one machine is to do: its advice's steps, with any seats that it gives or receives.
// The claims take their words for spare seats from spare.stet, and their counts from
// seat_counts.stet.
import ./advice { Advice, MinimumSaving, advise }
import ./catalog { App, Prices, Product, includes }
import ./machine { DaysAgo, DaysAhead, Machine, Seat }
import ./seat_counts { Move, one_if, seats_given, seats_in_use, seats_paid_for, seats_received }
import ./spare {
  can_do_without, has_lasting_seat_for, has_no_new_spare_seat, may_give, names_enough, replaces,
}
import ./steps { Step, has_no_moves, is_licensed, saved_by, saves_only_at_renewal }

pub type Plan { pub readonly advice: Advice, pub readonly steps: List<Step> }
  // Advice is for one machine alone, so each move here is one that the plan made.
  claim has_no_moves(@advice.steps)
  // Nobody loses an application that they use, even for a day.
  claim every app in @advice.used {
    every day: DaysAhead {
      if is_licensed(@advice.steps, app, day) { is_licensed(@steps, app, day) }
    }
  }
  // Both yearly bills stay as they were, and no payment comes sooner.
  claim @steps.sum(it => it.current_cost()) == @advice.steps.sum(it => it.current_cost())
  claim @steps.sum(it => it.advised_cost()) == @advice.steps.sum(it => it.advised_cost())
  claim every day: DaysAhead { saved_by(@steps, day) >= saved_by(@advice.steps, day) }
  // Each seat is still decided once, on its renewal day, so one that's given up isn't also
  // canceled.
  claim every seat: Seat { decisions(@steps, seat) == decisions(@advice.steps, seat) }
  // Only purchases turn into moves, and the cancellations of a machine that reported today.
  claim every step in @advice.steps {
    @steps.has(step)
      or step.action == :buy
      or (step.action == :cancel and @advice.machine.last_report == 0)
  }
  claim every step in @steps {
    @advice.steps.has(step) or is_move_for_advised_step(step, @advice)
  }
  // A seat leaves only when its machine can do without it.
  claim every step in @steps {
    if step.action is :move_to(_) { can_do_without(@steps, @advice.used, step.product, step.day) }
  }
  // A move is safe by itself, even for someone who sees none of its giver's other steps.
  claim every step in @steps {
    if step.action is :move_to(_) { names_enough(step, @steps, @advice.used) }
  }
  // It names just the new seats that replace the one that leaves.
  claim every step in @steps {
    if step.action is :move_to(_) {
      every product: Product {
        step.only_after.has(product)
          == replaces(product, step.product, step.day, @steps, @advice.used)
      }
    }
  }

// The brief's rules, for any plan that starts from a machine's advice.
pub proof fn plan_keeps_the_rules(
  plan: Plan,
  machine: Machine,
  period: DaysAgo,
  prices: Prices,
  minimum: MinimumSaving,
) {
  require plan.advice == advise(machine, period, prices, minimum: minimum)
  claim machine.last_report > 14 or every app: App {
    every day: DaysAhead {
      if machine.launched(app, period) { is_licensed(plan.steps, app, day) }
    }
  }

  claim if machine.last_report > 14 {
    every step in plan.steps { step.action == :renew }
  }

  // A machine that's left as it is neither gives nor receives a seat.
  claim if plan.advice.verdict == :keep {
    every step in plan.steps { step.action == :renew }
  }

  claim saves_only_at_renewal(plan.steps, machine.seats)
  claim every step in plan.steps { step.price == prices.price(step.product) }
  claim every step in plan.steps {
    if step.action is :move_to(_) | :stop_paying { machine.last_report == 0 }
  }
}

// How many of the steps settle the machine's payment for such a seat.
spec fn decisions(steps: [Step], seat: Seat) -> Int {
  steps.count(
    it => it.action is :renew | :cancel | :stop_paying
      and it.product == seat.product
      and it.day == seat.renewal
  )
}

// Whether the step is part of a move, in place of a step that was advised for that very product.
spec fn is_move_for_advised_step(step: Step, advice: Advice) -> Bool {
  any advised in advice.steps {
    could_give = advised.action == :cancel and advice.machine.last_report == 0
    advised.product == step.product and advised.price == step.price and match step.action {
      :move_to(_) => could_give and step.day <= advised.day
      :stop_paying => could_give and step.day == advised.day
      :move_from(_) => advised.action == :buy and step.day == advised.day
      :start_paying => advised.action == :buy and step.day >= advised.day
      :renew | :cancel | :buy => false
    }
  }
}

pub fn Plan.new(advice: Advice) -> Plan {
  require has_no_moves(advice.steps)

  Plan { advice, steps: advice.steps }
}

// The position of the step that cancels such a seat, if the machine has one to spare on that day.
pub fn Plan.spare_seat(self, product: Product, day: DaysAhead) -> Int? {
  claim if result is some(seat) {
    may_give(self, seat, day) and @steps[seat].product == product
  } else {
    every seat, step in @steps { step.product != product or not may_give(self, seat, day) }
  }

  if @advice.machine.last_report > 0 { return none }
  at = try @steps.find_where(it => it.action == :cancel and it.product == product and day <= it.day)
  if @advice.used.all(app => not includes(product, app) or @has_lasting_seat_for(app, day)) {
    at
  } else {
    none
  }
}

// Whether the application is in a seat that the machine has on that day, and will go on having.
fn Plan.has_lasting_seat_for(self, app: App, day: DaysAhead) -> Bool {
  claim result == has_lasting_seat_for(@steps, app, day)

  @steps.any(
    step => includes(step.product, app) and match step.action {
      :renew => true
      :buy | :move_from(_) => step.day <= day
      else => false
    }
  )
}

// The seats that the machine buys or receives by that day, and relies on once the product has left.
fn Plan.replacements(self, product: Product, day: DaysAhead) -> List<Product> {
  claim every new: Product {
    result.has(new) == replaces(new, product, day, @steps, @advice.used)
  }

  at_risk = @advice.used.filter(
    app => includes(product, app)
      and not @steps.any(step => step.action == :renew and includes(step.product, app))
  )

  Product.all.filter(
    new => at_risk.any(app => includes(new, app))
      and @steps.any(
        it => it.product == new and it.action is :buy | :move_from(_) and it.day <= day
      )
  )
}

// `give` and `receive` each turn a step into a move where it stands, and add the change in who pays
// at the end.
pub fn Plan.give(edit self, at: Int, receiver: Str, day: DaysAhead) {
  proved require may_give(self, at, day)
  spec given = (old @steps)[at]
  claim @advice == old @advice and @steps.size == (old @steps).size + 1
  claim @steps[at].action == :move_to(receiver) and @steps[at].day == day
  claim @steps[@steps.size - 1].action == :stop_paying
  claim every other, step in old @steps { other == at or @steps[other] == step }
  claim every move: Move {
    is_this = move.giver == @advice.machine.name
      and move.receiver == receiver
      and move.product == given.product
      and move.day == day
      and move.only_after == @steps[at].only_after
    seats_given(self, move) == seats_given(old self, move) + one_if(is_this)
      and seats_received(self, move) == seats_received(old self, move)
  }

  claim every product: Product {
    every other: DaysAhead {
      is_away = product == given.product and day <= other < given.day
      seats_in_use(self, product, other) == seats_in_use(old self, product, other) - one_if(is_away)
        and seats_paid_for(self, product, other) == seats_paid_for(old self, product, other)
    }
  }

  claim has_no_new_spare_seat(old self, self)

  canceled = @steps[at]
  only_after = @replacements(canceled.product, day)
  @steps[at] = Step { ..canceled, action: :move_to(receiver), day, only_after }
  @steps.push(Step { ..canceled, action: :stop_paying })
}

pub fn Plan.receive(edit self, at: Int, giver: Str, renewal: DaysAhead, only_after: List<Product>) {
  proved require 0 <= at < @steps.size and @steps[at].action == :buy and @steps[at].day <= renewal
  spec wanted = (old @steps)[at]
  claim @advice == old @advice and @steps.size == (old @steps).size + 1
  claim @steps[at].action == :move_from(giver) and @steps[@steps.size - 1].action == :start_paying
  claim every other, step in old @steps { other == at or @steps[other] == step }
  claim every move: Move {
    is_this = move.giver == giver
      and move.receiver == @advice.machine.name
      and move.product == wanted.product
      and move.day == wanted.day
      and move.only_after == only_after
    seats_received(self, move) == seats_received(old self, move) + one_if(is_this)
      and seats_given(self, move) == seats_given(old self, move)
  }

  claim every product: Product {
    every day: DaysAhead {
      is_prepaid = product == wanted.product and wanted.day <= day < renewal
      seats_paid_for(self, product, day)
          == seats_paid_for(old self, product, day) - one_if(is_prepaid)
        and seats_in_use(self, product, day) == seats_in_use(old self, product, day)
    }
  }

  claim has_no_new_spare_seat(old self, self)

  bought = copy @steps[at]
  @steps[at] = Step { ..bought, action: :move_from(giver), only_after }
  @steps.push(Step { ..bought, action: :start_paying, day: renewal })
}
