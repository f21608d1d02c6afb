// What the claims about moves mean by a spare seat, and by the seats that replace it. None of this
// runs. plan.stet works out the same things for itself, and is proved to agree.
import ./catalog { App, Product, includes }
import ./machine { DaysAhead }
import ./plan { Plan }
import ./steps { Step }

// A seat is spare on a day if its machine reported today, can do without it and has it to give.
pub spec fn has_spare_seat(plan: Plan, product: Product, day: Int) -> Bool {
  plan.advice.machine.last_report == 0
    and can_do_without(plan.steps, plan.advice.used, product, day)
    and any step in plan.steps { step.product == product and is_on_offer(step, day) }
}

// A seat that's going to move is still spare on the days before it does.
spec fn is_on_offer(step: Step, day: Int) -> Bool {
  (step.action == :cancel and day <= step.day) or (step.action is :move_to(_) and day < step.day)
}

// Whether the step at that position cancels a seat that's spare, and isn't yet promised to anyone.
pub spec fn may_give(plan: Plan, at: Int, day: Int) -> Bool {
  0 <= at < plan.steps.size
    and plan.advice.machine.last_report == 0
    and plan.steps[at].action == :cancel
    and day <= plan.steps[at].day
    and can_do_without(plan.steps, plan.advice.used, plan.steps[at].product, day)
}

pub spec fn has_no_new_spare_seat(earlier: Plan, later: Plan) -> Bool {
  every product: Product {
    every day: DaysAhead {
      if has_spare_seat(later, product, day) { has_spare_seat(earlier, product, day) }
    }
  }
}

pub spec fn can_do_without(steps: [Step], used: [App], product: Product, day: Int) -> Bool {
  every app in used {
    not includes(product, app) or has_lasting_seat_for(steps, app, day)
  }
}

pub spec fn has_lasting_seat_for(steps: [Step], app: App, day: Int) -> Bool {
  any step in steps { includes(step.product, app) and is_lasting_seat(step, day) }
}

// A lasting seat is one that the machine has on that day, and will go on having.
spec fn is_lasting_seat(step: Step, day: Int) -> Bool {
  step.action == :renew or (step.action is :buy | :move_from(_) and step.day <= day)
}

// Whether the new seat is bought or received by that day, and includes an application of the moved
// one that's used and that no renewed seat includes.
pub spec fn replaces(new: Product, moved: Product, day: Int, steps: [Step], used: [App]) -> Bool {
  (any step in steps {
    step.product == new and step.action is :buy | :move_from(_) and step.day <= day
  })
    and any app in used {
      includes(moved, app) and includes(new, app) and not has_renewed_seat_for(steps, app)
    }
}

// Whatever the giver uses in the seat that leaves is in one that it renews, or that the move names.
pub spec fn names_enough(move: Step, steps: [Step], used: [App]) -> Bool {
  every app in used {
    not includes(move.product, app)
      or has_renewed_seat_for(steps, app)
      or any product in move.only_after { includes(product, app) }
  }
}

spec fn has_renewed_seat_for(steps: [Step], app: App) -> Bool {
  any step in steps { step.action == :renew and includes(step.product, app) }
}
