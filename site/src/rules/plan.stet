// What one machine is to do: its advice's steps, with any seats that it gives or receives.
import ./advice { Advice, MinimumSaving, advise }
import ./catalog { App, Prices, Product, includes }
import ./machine { DaysAgo, DaysAhead, Machine, Seat }
import ./steps { Step, has_no_moves, is_in_force, is_licensed, saved_by, saves_only_at_renewal }

pub type Plan { pub readonly advice: Advice, pub readonly steps: List<Step> }
  // Advice is for one machine alone, so each move here is one that the plan made.
  claim has_no_moves(@advice.steps)
  // Nobody loses an application that they use, even for a day.
  claim every app in @advice.used {
    every day: DaysAhead {
      if is_licensed(@advice.steps, app, day) { is_licensed(@steps, app, day) }
    }
  }
  // Both yearly bills stay as they were, and no payment comes sooner.
  claim @steps.sum(it => it.current_cost()) == @advice.steps.sum(it => it.current_cost())
  claim @steps.sum(it => it.advised_cost()) == @advice.steps.sum(it => it.advised_cost())
  claim every day: DaysAhead { saved_by(@steps, day) >= saved_by(@advice.steps, day) }
  // Each seat is still decided once, on its renewal day, so one that's given up isn't also
  // canceled.
  claim every seat: Seat { decisions(@steps, seat) == decisions(@advice.steps, seat) }
  // Only purchases are replaced, and the cancellations of a machine that reported today.
  claim every step in @advice.steps {
    @steps.has(step)
      or step.action == :buy
      or (step.action == :cancel and @advice.machine.last_report == 0)
  }
  claim every step in @steps {
    @advice.steps.has(step) or is_move_for_advised_step(step, @advice)
  }
  // A seat leaves only when its machine can do without it.
  claim every step in @steps {
    if step.action is :move_to(_) { can_do_without(@steps, @advice.used, step.product, step.day) }
  }
  // A move is safe by itself, even for someone who sees none of its giver's other steps.
  claim every step in @steps {
    if step.action is :move_to(_) { names_enough(step, @steps, @advice.used) }
  }
  // It names just the new seats that replace the one that leaves.
  claim every step in @steps {
    if step.action is :move_to(_) {
      every product: Product {
        step.only_after.has(product)
          == replaces(product, step.product, step.day, @steps, @advice.used)
      }
    }
  }

// The brief's rules, for any plan that starts from a machine's advice.
pub proof fn plan_keeps_the_rules(
  plan: Plan,
  machine: Machine,
  period: DaysAgo,
  prices: Prices,
  minimum: MinimumSaving,
) {
  require plan.advice == advise(machine, period, prices, minimum: minimum)
  claim machine.last_report > 14 or every app: App {
    every day: DaysAhead {
      if machine.launched(app, period) { is_licensed(plan.steps, app, day) }
    }
  }

  claim if machine.last_report > 14 {
    every step in plan.steps { step.action == :renew }
  }

  // A machine that's left as it is neither gives nor receives a seat.
  claim if plan.advice.verdict == :keep {
    every step in plan.steps { step.action == :renew }
  }

  claim saves_only_at_renewal(plan.steps, machine.seats)
  claim every step in plan.steps { step.price == prices.price(step.product) }
  claim every step in plan.steps {
    if step.action is :move_to(_) | :stop_paying { machine.last_report == 0 }
  }
}

// How many of the steps settle the machine's payment for such a seat.
spec fn decisions(steps: [Step], seat: Seat) -> Int {
  steps.count(
    it => it.action is :renew | :cancel | :stop_paying
      and it.product == seat.product
      and it.day == seat.renewal
  )
}

// Whether the step is part of a move, in place of a step that was advised for that very product.
spec fn is_move_for_advised_step(step: Step, advice: Advice) -> Bool {
  any advised in advice.steps {
    may_give = advised.action == :cancel and advice.machine.last_report == 0
    advised.product == step.product and advised.price == step.price and match step.action {
      :move_to(_) => may_give and step.day <= advised.day
      :stop_paying => may_give and step.day == advised.day
      :move_from(_) => advised.action == :buy and step.day == advised.day
      :start_paying => advised.action == :buy and step.day >= advised.day
      :renew | :cancel | :buy => false
    }
  }
}

spec fn is_lasting_seat(step: Step, day: Int) -> Bool {
  step.action == :renew or (step.action is :buy | :move_from(_) and step.day <= day)
}

spec fn has_lasting_seat_for(steps: [Step], app: App, day: Int) -> Bool {
  any step in steps { includes(step.product, app) and is_lasting_seat(step, day) }
}

pub spec fn can_do_without(steps: [Step], used: [App], product: Product, day: Int) -> Bool {
  every app in used {
    not includes(product, app) or has_lasting_seat_for(steps, app, day)
  }
}

spec fn has_renewed_seat_for(steps: [Step], app: App) -> Bool {
  any step in steps { step.action == :renew and includes(step.product, app) }
}

// Whatever the giver uses in the seat that leaves is in one that it renews, or that the move names.
spec fn names_enough(move: Step, steps: [Step], used: [App]) -> Bool {
  every app in used {
    not includes(move.product, app)
      or has_renewed_seat_for(steps, app)
      or any product in move.only_after { includes(product, app) }
  }
}

// Whether the new seat is bought or received by that day, and includes an application of the moved
// one that's used and that no renewed seat includes.
spec fn replaces(new: Product, moved: Product, day: Int, steps: [Step], used: [App]) -> Bool {
  (any step in steps {
    step.product == new and step.action is :buy | :move_from(_) and step.day <= day
  })
    and any app in used {
      includes(moved, app) and includes(new, app) and not has_renewed_seat_for(steps, app)
    }
}

// A seat that's going to move is still spare on the days before it does.
spec fn is_on_offer(step: Step, day: Int) -> Bool {
  (step.action == :cancel and day <= step.day) or (step.action is :move_to(_) and day < step.day)
}

pub spec fn Plan.has_spare_seat(self, product: Product, day: Int) -> Bool {
  @advice.machine.last_report == 0
    and can_do_without(@steps, @advice.used, product, day)
    and any step in @steps { step.product == product and is_on_offer(step, day) }
}

pub spec fn Plan.may_give(self, at: Int, day: Int) -> Bool {
  0 <= at < @steps.size
    and @advice.machine.last_report == 0
    and @steps[at].action == :cancel
    and day <= @steps[at].day
    and can_do_without(@steps, @advice.used, @steps[at].product, day)
}

spec fn is_paid_for(step: Step, day: Int) -> Bool {
  match step.action {
    :renew => true
    :cancel | :stop_paying => day < step.day
    :buy | :start_paying => day >= step.day
    :move_to(_) | :move_from(_) => false
  }
}

// These count the seats of a product that are on the machine on a day, and that it's paying for.
pub spec fn Plan.in_use(self, product: Product, day: Int) -> Int {
  @steps.count(step => step.product == product and is_in_force(step, day))
}

pub spec fn Plan.paid_for(self, product: Product, day: Int) -> Int {
  @steps.count(step => step.product == product and is_paid_for(step, day))
}

pub data Move {
  giver: Text,
  receiver: Text,
  product: Product,
  day: DaysAhead,
  only_after: List<Product>,
}

spec fn Move.is_like(self, step: Step) -> Bool {
  step.product == @product and step.day == @day and step.only_after == @only_after
}

// These count the plan's steps on each side of such a move.
pub spec fn Plan.gives(self, move: Move) -> Int {
  if @advice.machine.name != move.giver { return 0 }
  @steps.count(it => it.action == :move_to(move.receiver) and move.is_like(it))
}

pub spec fn Plan.receives(self, move: Move) -> Int {
  if @advice.machine.name != move.receiver { return 0 }
  @steps.count(it => it.action == :move_from(move.giver) and move.is_like(it))
}

pub fn Plan.new(advice: Advice) -> Plan {
  require has_no_moves(advice.steps)

  Plan { advice, steps: advice.steps }
}

// The position of the step that cancels such a seat, if the machine has one to spare on that day.
pub fn Plan.spare_seat(self, product: Product, day: DaysAhead) -> Int? {
  claim if result is some(seat) {
    @may_give(seat, day) and @steps[seat].product == product
  } else {
    every seat, step in @steps { step.product != product or not @may_give(seat, day) }
  }

  if @advice.machine.last_report > 0 { return none }
  at = try @steps.find_where(it => it.action == :cancel and it.product == product and day <= it.day)
  if @advice.used.all(app => not includes(product, app) or @has_lasting_seat_for(app, day)) {
    at
  } else {
    none
  }
}

// Whether the application is in a seat that the machine has on that day, and will go on having.
fn Plan.has_lasting_seat_for(self, app: App, day: DaysAhead) -> Bool {
  claim result == has_lasting_seat_for(@steps, app, day)

  @steps.any(
    step => includes(step.product, app) and match step.action {
      :renew => true
      :buy | :move_from(_) => step.day <= day
      else => false
    }
  )
}

// The seats that the machine buys or receives by that day, and relies on once the product has left.
fn Plan.replacements(self, product: Product, day: DaysAhead) -> List<Product> {
  claim every new: Product {
    result.has(new) == replaces(new, product, day, @steps, @advice.used)
  }

  at_risk = @advice.used.filter(
    app => includes(product, app)
      and not @steps.any(step => step.action == :renew and includes(step.product, app))
  )

  Product.all.filter(
    new => at_risk.any(app => includes(new, app))
      and @steps.any(
        it => it.product == new and it.action is :buy | :move_from(_) and it.day <= day
      )
  )
}

// These two leave every step at its position, and put a move before the payment that follows it.
pub fn Plan.give(edit self, at: Int, receiver: Str, day: DaysAhead) {
  proved require @may_give(at, day)
  spec given = (old @steps)[at]
  claim @advice == old @advice and @steps.size == (old @steps).size + 1
  claim @steps[at].action == :move_to(receiver) and @steps[at].day == day
  claim @steps[@steps.size - 1].action == :stop_paying
  claim every other, step in old @steps { other == at or @steps[other] == step }
  claim every move: Move {
    is_this = move.giver == @advice.machine.name
      and move.receiver == receiver
      and move.product == given.product
      and move.day == day
      and move.only_after == @steps[at].only_after
    @gives(move) == (old self).gives(move) + one_if(is_this)
      and @receives(move) == (old self).receives(move)
  }

  claim every product: Product {
    every other: DaysAhead {
      is_away = product == given.product and day <= other < given.day
      @in_use(product, other) == (old self).in_use(product, other) - one_if(is_away)
        and @paid_for(product, other) == (old self).paid_for(product, other)
    }
  }

  claim has_no_new_spare_seat(old self, self)

  canceled = @steps[at]
  only_after = @replacements(canceled.product, day)
  @steps[at] = Step { ..canceled, action: :move_to(receiver), day, only_after }
  @steps.push(Step { ..canceled, action: :stop_paying })
}

pub fn Plan.receive(edit self, at: Int, giver: Str, renewal: DaysAhead, only_after: List<Product>) {
  proved require 0 <= at < @steps.size and @steps[at].action == :buy and @steps[at].day <= renewal
  spec wanted = (old @steps)[at]
  claim @advice == old @advice and @steps.size == (old @steps).size + 1
  claim @steps[at].action == :move_from(giver) and @steps[@steps.size - 1].action == :start_paying
  claim every other, step in old @steps { other == at or @steps[other] == step }
  claim every move: Move {
    is_this = move.giver == giver
      and move.receiver == @advice.machine.name
      and move.product == wanted.product
      and move.day == wanted.day
      and move.only_after == only_after
    @receives(move) == (old self).receives(move) + one_if(is_this)
      and @gives(move) == (old self).gives(move)
  }

  claim every product: Product {
    every day: DaysAhead {
      is_prepaid = product == wanted.product and wanted.day <= day < renewal
      @paid_for(product, day) == (old self).paid_for(product, day) - one_if(is_prepaid)
        and @in_use(product, day) == (old self).in_use(product, day)
    }
  }

  claim has_no_new_spare_seat(old self, self)

  bought = copy @steps[at]
  @steps[at] = Step { ..bought, action: :move_from(giver), only_after }
  @steps.push(Step { ..bought, action: :start_paying, day: renewal })
}

spec fn one_if(is_true: Bool) -> Int {
  if is_true { 1 } else { 0 }
}

spec fn has_no_new_spare_seat(earlier: Plan, later: Plan) -> Bool {
  every product: Product {
    every day: DaysAhead {
      if later.has_spare_seat(product, day) { earlier.has_spare_seat(product, day) }
    }
  }
}
