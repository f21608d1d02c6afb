// Moves paid seats that one machine can spare to others that would have bought the same product.
import ./advice { Advice }
import ./catalog { App, Product, includes }
import ./machine { DaysAhead }
import ./steps { Step }

// What one machine is to do: its advice's steps, with any moves that it takes part in.
pub type Plan { pub readonly advice: Advice, pub readonly steps: List<Step> }

pub fn without_moves(fleet: [Advice]) -> List<Plan> {
  fleet.map(advice => Plan { advice, steps: advice.steps })
}

// A step of one plan, by their positions.
data Place { plan: Int, step: Int }

pub fn with_moves(fleet: [Advice]) -> List<Plan> {
  var plans = without_moves(fleet)
  for purchase in purchases_in_order(fleet) {
    wanted = fleet[purchase.plan].steps[purchase.step]
    seat = first_spare(plans, wanted.product, wanted.day) else continue
    renewal = plans[seat.plan].steps[seat.step].day
    plans[seat.plan].give(seat.step, fleet[purchase.plan].machine.name, wanted.day)
    plans[purchase.plan].receive(purchase.step, fleet[seat.plan].machine.name, renewal)
  }

  plans
}

fn purchases_in_order(fleet: [Advice]) -> List<Place> {
  var purchases = List<Place>()
  for plan, advice in fleet {
    for at, step in advice.steps {
      if step.action == :buy { purchases.push(Place { plan, step: at }) }
    }
  }

  purchases.sorted_by(it => (fleet[it.plan].steps[it.step].day, fleet[it.plan].machine.name[..]))
}

// Of the seats that are spare on that day, this is the one whose workstation's name comes first.
fn first_spare(plans: [Plan], product: Product, day: DaysAhead) -> Place? {
  var spares = List<Place>()
  for at, plan in plans {
    if plan.spare_seat(product, day) is some(step) { spares.push(Place { plan: at, step }) }
  }

  spares.min_by(seat => plans[seat.plan].advice.machine.name[..])
}

// The position of the step that cancels such a seat, if the machine has one to spare on that day.
fn Plan.spare_seat(self, product: Product, day: DaysAhead) -> Int? {
  if @advice.machine.last_report > 0 { return none }
  at = try @steps.find_where(it => it.action == :cancel and it.product == product and day <= it.day)
  if @advice.used.all(app => not includes(product, app) or @keeps(app, day)) { at } else { none }
}

// Whether the application is in a seat that the machine has on that day, and will go on having.
fn Plan.keeps(self, app: App, day: DaysAhead) -> Bool {
  @steps.any(
    step => includes(step.product, app) and match step.action {
      :renew => true
      :buy | :move_from(_) => step.day <= day
      else => false
    }
  )
}

// These two leave every step at its position, and put a move before the payment that follows it.
fn Plan.give(edit self, at: Int, receiver: Str, day: DaysAhead) {
  canceled = @steps[at]
  @steps[at] = Step { ..canceled, action: :move_to(receiver), day }
  @steps.push(Step { ..canceled, action: :stop_paying })
}

fn Plan.receive(edit self, at: Int, giver: Str, renewal: DaysAhead) {
  bought = @steps[at]
  @steps[at] = Step { ..bought, action: :move_from(giver) }
  @steps.push(Step { ..bought, action: :start_paying, day: renewal })
}
