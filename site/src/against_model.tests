// Compares the rules with the plain model in model/. sessions.tests does the same for the page.
import random
import time
import ./model/best_advice {
  allowed_advice, best_covers, chosen_advice, has_bit, has_gap, in_catalog_order, in_order,
}
import ./model/price_list { apps_in, list_prices, price_of_all }
import ./model/seat_moves { office_moves, steps_after_moves }
import ./offices/invent { invent_office }
import ./rules/advice { advise }
import ./rules/catalog { App, Prices, Product }
import ./rules/cover { cheapest_cover }
import ./rules/machine { Install, Machine, Seat }
import ./rules/moves { with_moves }

test "the catalog is the model's" {
  for product in Product.all {
    expect (product.apps(), product.list_price) == (apps_in(product), list_prices[Int(product)])
  }
}

test "all 256 combinations cost what the model says" {
  for chosen in 0..256 {
    apps = App.all.filter(app => has_bit(chosen, Int(app)))
    expect Prices {}.total(cheapest_cover(apps, Prices {}))
      == price_of_all(best_covers(apps, [], Prices {})[0], Prices {})
  }
}

// With so few prices, covers often tie, and bundles are often cheap enough to overlap.
fn close_prices(edit rng: random.Rng) -> Prices {
  var prices = Prices {}
  for product in Product.all {
    prices.quotes[product] = 100 * (apps_in(product).size / 2 + rng.between(1, 2))
  }

  prices
}

// It may hold a product twice or renew today, and its days lie on either side of each limit.
fn awkward_machine(edit rng: random.Rng) -> Machine {
  Machine {
    name: "WS-1",
    owner: "Ann",
    department: :sales,
    last_report: if rng.chance(0.1) { 15 } else { [0, 1, 14][rng.below(3)] },
    installs: App.all.map(
      app => Install(app, List.filled_by(rng.below(4), _ => rng.between(89, 91)))
    ),
    seats: List.filled_by(rng.below(7), _ => Seat {
      product: Product.all[rng.below(Product.all.size)],
      renewal: rng.below(4),
    }),
  }
}

// At close prices every saving is a multiple of 100, so many are exactly such a minimum.
fn close_minimum(edit rng: random.Rng) -> Int { 100 * rng.between(1, 6) + rng.below(2) }

test "an awkward machine gets advice that the model allows" (seed: Int) {
  var rng = random.new(seed)
  for _ in 0..25 {
    machine = awkward_machine(edit rng)
    prices = close_prices(edit rng)
    check_advice(machine, prices, none)
    check_advice(machine, prices, close_minimum(edit rng))
  }
}

fn check_advice(machine: Machine, prices: Prices, minimum: Int?) {
  advice = advise(machine, 90, prices, minimum: minimum else 0)
  expected = chosen_advice(machine, 90, prices, minimum: minimum)
  expect (advice.verdict, advice.used, in_order(advice.steps), advice.unreported_days())
    == (expected.verdict, expected.used, in_order(expected.steps), expected.warning())
  expect in_catalog_order(advice.cheapest) == in_catalog_order(expected.cheapest)
  expect advice.passed_up()
    == price_of_all(expected.cover, prices) - price_of_all(expected.cheapest, prices)
}

// Returns the number of moves.
fn check_moves(machines: [Machine], period: Int, prices: Prices, minimum: Int? = none) -> Int {
  fleet = machines.map(machine => chosen_advice(machine, period, prices, minimum: minimum))
  moves = office_moves(fleet)
  plans = with_moves(machines.map(it => advise(it, period, prices, minimum: minimum else 0)))
  expect plans.map(plan => in_order(plan.steps))
    == fleet.map(advice => in_order(steps_after_moves(advice, moves)))
  for plan in plans { expect not has_gap(plan.steps, plan.advice.used) }

  moves.size
}

test "an office of awkward machines, in any order, makes the model's moves" (seed: Int) {
  var rng = random.new(seed)
  var machines = List.filled_by(20, number => Machine {
    ..awkward_machine(edit rng),
    name: "WS-{number}",
    last_report: [0, 0, 0, 0, 1, 14, 15][rng.below(7)],
  })

  rng.shuffle(edit machines)
  prices = close_prices(edit rng)
  _ = check_moves(machines, 90, prices)
  _ = check_moves(machines, 90, prices, minimum: close_minimum(edit rng))
}

test "the first office makes the model's moves" {
  (period, count) = each((30, 47), (90, 44), (365, 26))
  machines = invent_office(1, time.Date { year: 2027, month: 3, day: 1 })
  expect check_moves(machines, period, Prices {}) == count
}

test "the first office has ten warnings at 30 days and eight at 90, as the model does" {
  (period, warned) = each((30, 10), (90, 8))
  machines = invent_office(1, time.Date { year: 2027, month: 3, day: 1 })
  warnings = machines.map(machine => advise(machine, period, Prices {}).unreported_days())
  expect warnings.count(days => days is not none) == warned
  expect warnings
    == machines.map(machine => allowed_advice(machine, period, Prices {})[0].warning())
}
