// Moves paid seats that one machine can spare to others that would have bought the same product.
import ./advice { Advice }
import ./catalog { Product }
import ./machine { DaysAhead }
import ./plan { Plan }
import ./seat_counts { Move, seats_given, seats_in_use, seats_paid_for, seats_received }
import ./spare { has_spare_seat, may_give }
import ./steps { Step }

pub fn without_moves(fleet: [Advice]) -> List<Plan> {
  claim result.size == fleet.size
    and every at, plan in result { plan.advice == fleet[at] and plan.steps == fleet[at].steps }

  fleet.map(advice => Plan(advice))
}

// A step of one plan, by their positions.
data Place { plan: Int, step: Int }

pub fn with_moves(fleet: [Advice]) -> List<Plan> {
  claim result.size == fleet.size and every at, plan in result { plan.advice == fleet[at] }

  // Nothing is bought while a seat of that product is spare.
  claim every plan in result {
    every step in plan.steps {
      step.action != :buy or nothing_is_spare(result, step.product, step.day)
    }
  }

  // Each seat that's given arrives once, at the workstation that's named, on the day that it
  // leaves. Both sides name the same seats for it to wait for.
  claim moves_match(result)

  // On each day, the machines have just as many seats of each product as are paid for. So none is
  // on two machines at once, or in use after it has lapsed.
  claim each_seat_is_paid_for(result)

  var plans = without_moves(fleet)
  purchases = purchases_in_order(fleet)
  spec var latest = 0
  for done, purchase in purchases {
    invariant moves_match(plans)
    invariant each_seat_is_paid_for(plans)

    // The purchases that are still to come are untouched, and no sooner than any move so far.
    invariant have_moved_by(plans, latest)
    invariant every later in done..purchases.size {
      is_purchase(plans, purchases[later])
        and step_at(plans, purchases[later])
          == fleet[purchases[later].plan].steps[purchases[later].step]
        and latest <= fleet[purchases[later].plan].steps[purchases[later].step].day
    }

    // Any that was passed over had no spare seat, and later moves make none.
    invariant every place: Place {
      if is_purchase(plans, place) {
        purchases[done..].has(place)
          or nothing_is_spare(plans, step_at(plans, place).product, step_at(plans, place).day)
      }
    }

    wanted = fleet[purchase.plan].steps[purchase.step]
    if first_spare(plans, wanted.product, wanted.day) is some(seat) {
      make_move(edit plans, seat, purchase)
    }

    spec latest = wanted.day
  }

  prove every at, plan in plans {
    every index, step in plan.steps {
      if step.action == :buy {
        is_purchase(plans, Place { plan: at, step: index })
          and nothing_is_spare(plans, step.product, step.day)
      }
    }
  }

  plans
}

spec fn nothing_is_spare(plans: [Plan], product: Product, day: Int) -> Bool {
  every plan in plans { not has_spare_seat(plan, product, day) }
}

spec fn moves_match(plans: [Plan]) -> Bool {
  every move: Move {
    plans.sum(plan => seats_given(plan, move)) == plans.sum(plan => seats_received(plan, move))
  }
}

spec fn each_seat_is_paid_for(plans: [Plan]) -> Bool {
  every product: Product {
    every day: DaysAhead {
      plans.sum(plan => seats_in_use(plan, product, day))
        == plans.sum(plan => seats_paid_for(plan, product, day))
    }
  }
}

spec fn have_moved_by(plans: [Plan], day: Int) -> Bool {
  every plan in plans {
    every step in plan.steps { step.action is not :move_to(_) or step.day <= day }
  }
}

spec fn is_purchase(plans: [Plan], place: Place) -> Bool {
  0 <= place.plan < plans.size
    and 0 <= place.step < plans[place.plan].steps.size
    and step_at(plans, place).action == :buy
}

spec fn step_at(plans: [Plan], place: Place) -> Step {
  require 0 <= place.plan < plans.size and 0 <= place.step < plans[place.plan].steps.size

  plans[place.plan].steps[place.step]
}

fn make_move(edit plans: List<Plan>, seat: Place, purchase: Place) {
  proved require is_purchase(plans, purchase) and 0 <= seat.plan < plans.size
  proved require may_give(plans[seat.plan], seat.step, step_at(plans, purchase).day)
  proved require step_at(plans, seat).product == step_at(plans, purchase).product
  claim plans.size == (old plans).size
    and every at, plan in plans { plan.advice == (old plans)[at].advice }
  claim if moves_match(old plans) { moves_match(plans) }
  claim if each_seat_is_paid_for(old plans) { each_seat_is_paid_for(plans) }
  claim if have_moved_by(old plans, step_at(old plans, purchase).day) {
    have_moved_by(plans, step_at(old plans, purchase).day)
  }

  claim every place: Place {
    is_purchase(plans, place) == (is_purchase(old plans, place) and place != purchase)
  }

  claim every place: Place {
    if is_purchase(plans, place) { step_at(plans, place) == step_at(old plans, place) }
  }

  claim every product: Product {
    every day: DaysAhead {
      if nothing_is_spare(old plans, product, day) { nothing_is_spare(plans, product, day) }
    }
  }

  giver = plans[seat.plan].advice.machine.name
  receiver = plans[purchase.plan].advice.machine.name
  moved_on = plans[purchase.plan].steps[purchase.step].day
  renewal = plans[seat.plan].steps[seat.step].day
  spec before = plans
  plans[seat.plan].give(seat.step, receiver, moved_on)
  spec between = plans
  proof totals_follow(before, seat.plan, between[seat.plan])
  prove every place: Place { is_purchase(between, place) == is_purchase(before, place) }
  prove every place: Place {
    if is_purchase(between, place) { step_at(between, place) == step_at(before, place) }
  }

  prove if have_moved_by(before, moved_on) { have_moved_by(between, moved_on) }
  only_after = plans[seat.plan].steps[seat.step].only_after
  plans[purchase.plan].receive(purchase.step, giver, renewal, only_after)
  proof totals_follow(between, purchase.plan, plans[purchase.plan])
}

// When one plan changes, each of the office's totals changes by as much as that plan's own count.
proof fn totals_follow(plans: [Plan], at: Int, changed: Plan) {
  require 0 <= at < plans.size

  spec after = plans.with_item_at(at, changed)
  claim every move: Move {
    after.sum(it => seats_given(it, move)) - plans.sum(it => seats_given(it, move))
      == seats_given(changed, move) - seats_given(plans[at], move)
  }

  claim every move: Move {
    after.sum(it => seats_received(it, move)) - plans.sum(it => seats_received(it, move))
      == seats_received(changed, move) - seats_received(plans[at], move)
  }

  claim every product: Product {
    every day: DaysAhead {
      after.sum(it => seats_in_use(it, product, day))
          - plans.sum(it => seats_in_use(it, product, day))
        == seats_in_use(changed, product, day) - seats_in_use(plans[at], product, day)
    }
  }

  claim every product: Product {
    every day: DaysAhead {
      after.sum(it => seats_paid_for(it, product, day))
          - plans.sum(it => seats_paid_for(it, product, day))
        == seats_paid_for(changed, product, day) - seats_paid_for(plans[at], product, day)
    }
  }
}

fn purchases_in_order(fleet: [Advice]) -> List<Place> {
  claim every it in result {
    0 <= it.plan < fleet.size
      and 0 <= it.step < fleet[it.plan].steps.size
      and fleet[it.plan].steps[it.step].action == :buy
  }

  claim every plan, advice in fleet {
    every at, step in advice.steps { step.action != :buy or result.has(Place { plan, step: at }) }
  }

  claim every later, b in result {
    every earlier in 0..later {
      result[earlier] != b
        and fleet[result[earlier].plan].steps[result[earlier].step].day
          <= fleet[b.plan].steps[b.step].day
    }
  }

  var purchases = List<Place>()
  for plan, advice in fleet {
    invariant every later in 0..purchases.size {
      every earlier in 0..later { purchases[earlier] != purchases[later] }
    }

    for at, step in advice.steps {
      invariant every it in purchases { it.plan < plan or (it.plan == plan and it.step < at) }

      if step.action == :buy { purchases.push(Place { plan, step: at }) }
    }
  }

  purchases.sorted_by(it => (fleet[it.plan].steps[it.step].day, fleet[it.plan].machine.name[..]))
}

// Of the seats that are spare on that day, this is the one whose workstation's name comes first.
fn first_spare(plans: [Plan], product: Product, day: DaysAhead) -> Place? {
  claim if result is some(seat) {
    0 <= seat.plan < plans.size
      and may_give(plans[seat.plan], seat.step, day)
      and plans[seat.plan].steps[seat.step].product == product
  } else {
    every plan in plans {
      every at, step in plan.steps { step.product != product or not may_give(plan, at, day) }
    }
  }

  var spares = List<Place>()
  for at, plan in plans {
    if plan.spare_seat(product, day) is some(step) { spares.push(Place { plan: at, step }) }
  }

  spares.min_by(seat => plans[seat.plan].advice.machine.name[..])
}
