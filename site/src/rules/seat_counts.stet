// The counts by which the claims say that a move neither makes a seat nor loses one. None of this
// runs. plan.stet claims how each count changes, and moves.stet that they balance for the office.
import ./catalog { Product }
import ./machine { DaysAhead }
import ./plan { Plan }
import ./steps { Step, is_in_force }

// These count the seats of a product that are on the machine on a day, and that it's paying for.
pub spec fn seats_in_use(plan: Plan, product: Product, day: Int) -> Int {
  plan.steps.count(step => step.product == product and is_in_force(step, day))
}

pub spec fn seats_paid_for(plan: Plan, product: Product, day: Int) -> Int {
  plan.steps.count(step => step.product == product and is_paid_for(step, day))
}

spec fn is_paid_for(step: Step, day: Int) -> Bool {
  match step.action {
    :renew => true
    :cancel | :stop_paying => day < step.day
    :buy | :start_paying => day >= step.day
    :move_to(_) | :move_from(_) => false
  }
}

// This serves only the claims. In the code, a move is two steps in each of two plans.
pub data Move {
  giver: Text,
  receiver: Text,
  product: Product,
  day: DaysAhead,
  only_after: List<Product>,
}

// These count the plan's steps on each side of such a move.
pub spec fn seats_given(plan: Plan, move: Move) -> Int {
  if plan.advice.machine.name != move.giver { return 0 }
  plan.steps.count(it => it.action == :move_to(move.receiver) and move.is_like(it))
}

pub spec fn seats_received(plan: Plan, move: Move) -> Int {
  if plan.advice.machine.name != move.receiver { return 0 }
  plan.steps.count(it => it.action == :move_from(move.giver) and move.is_like(it))
}

spec fn Move.is_like(self, step: Step) -> Bool {
  step.product == @product and step.day == @day and step.only_after == @only_after
}

pub spec fn one_if(is_true: Bool) -> Int {
  if is_true { 1 } else { 0 }
}
