// Adds up the advice for many machines, as a whole and by renewal day.
import ./advice { Advice }
import ./catalog { Prices, Product }
import ./cover { cost }
import ./machine { DaysAhead }
import ./plan { Plan }
import ./steps { Action, Step, saved_by }

// Any group of steps, such as those for one product or on one day.
pub data Bill { steps: List<Step> }

pub fn Bill.before_moves(fleet: [Advice]) -> Bill {
  claim result.steps == fleet.flat_map(advice => advice.steps)
  claim result.current_cost() == fleet.sum(advice => advice.current_cost())
  claim result.advised_cost() == fleet.sum(advice => advice.advised_cost())

  Bill { steps: fleet.flat_map(advice => advice.steps) }
}

pub fn Bill.after_moves(plans: [Plan]) -> Bill {
  claim result.steps == plans.flat_map(plan => plan.steps)

  // The dates may differ, but the bills are those of the same machines without moves.
  claim result.current_cost() == plans.sum(plan => plan.advice.current_cost())
  claim result.advised_cost() == plans.sum(plan => plan.advice.advised_cost())

  Bill { steps: plans.flat_map(plan => plan.steps) }
}

pub fn Bill.current_cost(self) -> Int { @steps.sum(step => step.current_cost()) }
pub fn Bill.advised_cost(self) -> Int { @steps.sum(step => step.advised_cost()) }

pub fn Bill.saving(self) -> Int {
  claim result == @current_cost() - @advised_cost()

  @steps.sum(step => step.saving())
}

// These count the seats that each of the two costs pays for, so moves change neither.
pub fn Bill.current_seats(self) -> Int {
  @steps.count(step => step.action is :renew | :cancel | :stop_paying)
}

pub fn Bill.advised_seats(self) -> Int {
  @steps.count(step => step.action is :renew | :buy | :start_paying)
}

pub fn Bill.for_product(self, product: Product) -> Bill {
  Bill { steps: @steps.filter(step => step.product == product) }
}

// What a bill's saving is made of. Each list has a product once for each seat.
pub data Changes {
  canceled: List<Product>,
  bought: List<Product>,
  started: List<Product>,
  stopped: List<Product>,
}

pub fn Bill.changes(self) -> Changes {
  // No money is saved or spent without a seat to show for it.
  claim every prices: Prices {
    if is_priced_at(@steps, prices) {
      @saving()
        == cost(result.canceled, prices)
          + cost(result.stopped, prices)
          - cost(result.bought, prices)
          - cost(result.started, prices)
    }
  }

  // Each list has just its own seats. Payments that start and stop for one product cancel out, as
  // they do when a seat moves between two of the bill's machines.
  claim every product: Product {
    net = seats_with(@steps, :start_paying, product) - seats_with(@steps, :stop_paying, product)
    result.canceled.count_of(product) == seats_with(@steps, :cancel, product)
      and result.bought.count_of(product) == seats_with(@steps, :buy, product)
      and result.started.count_of(product) == max(0, net)
      and result.stopped.count_of(product) == max(0, -net)
  }

  (started, stopped) = cancel_out(@products(:start_paying), @products(:stop_paying))
  Changes { canceled: @products(:cancel), bought: @products(:buy), started, stopped }
}

// What's left of each list, once the seats that are in both have been taken out.
fn cancel_out(starts: [Product], stops: [Product]) -> (List<Product>, List<Product>) {
  claim every prices: Prices {
    cost(result.0, prices) - cost(result.1, prices) == cost(starts, prices) - cost(stops, prices)
  }

  claim every product: Product {
    net = starts.count_of(product) - stops.count_of(product)
    result.0.count_of(product) == max(0, net) and result.1.count_of(product) == max(0, -net)
  }

  var started = List<Product>(), stopped: List<Product> = stops
  for done, start in starts {
    invariant every product: Product {
      net = starts[..done].count_of(product) - stops.count_of(product)
      started.count_of(product) == max(0, net) and stopped.count_of(product) == max(0, -net)
    }

    if stopped.find(start) is some(at) { stopped.remove(at) } else { started.push(start) }
  }

  (started, stopped)
}

spec fn seats_with(steps: [Step], action: Action, product: Product) -> Int {
  steps.count(step => step.action == action and step.product == product)
}

spec fn is_priced_at(steps: [Step], prices: Prices) -> Bool {
  every step in steps { step.price == prices.price(step.product) }
}

fn Bill.products(self, action: Action) -> List<Product> {
  claim every product: Product {
    result.count_of(product) == seats_with(@steps, action, product)
  }

  claim every prices: Prices {
    if is_priced_at(@steps, prices) {
      cost(result, prices)
        == @steps.sum(step => if step.action == action { Int(step.price) } else { 0 })
    }
  }

  @steps.filter(step => step.action == action).map(step => step.product)
}

// A step for each purchase that a move replaces, at the price that would have been paid.
pub fn Bill.received(self) -> List<Step> { @steps.filter(step => step.action is :move_from(_)) }

// A step for each move that these machines take part in. One between two of them has a step on
// both sides, and only the receiver's is kept.
pub fn moves_of(plans: [Plan]) -> List<Step> {
  names = Set.of(plans.map(plan => plan.advice.machine.name))
  plans.flat_map(plan => plan.steps.filter(step => match step.action {
    :move_from(_) => true
    :move_to(receiver) => not names.has(receiver)
    else => false
  }))
}

pub data Renewal { key day: DaysAhead, bill: Bill, saved_so_far: Int }

pub fn Bill.by_day(self) -> List<Renewal> {
  // Every step is under its own day, and each day is listed once, in order.
  claim every step in @steps {
    any renewal in result { renewal.day == step.day }
  }

  claim every at in 1..result.size { result[at - 1].day < result[at].day }
  claim every renewal in result {
    renewal.bill.steps == @steps.filter(step => step.day == renewal.day)
  }

  claim every renewal in result { renewal.saved_so_far == saved_by(@steps, renewal.day) }

  // The running total ends at the headline's saving.
  claim if result.last() is some(last) { last.saved_so_far == @saving() }

  days = @days()
  prove if days.last() is some(last) { saved_by(@steps, last) == @saving() } by {
    prove every step in @steps { step.day <= days[days.size - 1] }
  }

  days.map(day => Renewal {
    day,
    bill: Bill { steps: @steps.filter(step => step.day == day) },
    saved_so_far: @steps.filter(step => step.day <= day).sum(step => step.saving()),
  })
}

fn Bill.days(self) -> List<DaysAhead> {
  claim every step in @steps { result.has(step.day) }
  claim every at in 1..result.size { result[at - 1] < result[at] }
  claim every day in result { day <= result[result.size - 1] }

  Set.of(@steps.map(step => step.day)).keys().sorted()
}
