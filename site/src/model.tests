// A plain model of the whole calculation, with its own copy of the catalog. It shares only types
// with the rules, so it also checks the tables that their claims take on trust.
import random
import test_tabs { css, open_tab }
import time
import ./helpers { choose, status }
import ./offices/invent { invent_office }
import ./rules/advice { Verdict, advise }
import ./rules/catalog { App, Price, Prices, Product }
import ./rules/cover { cheapest_cover }
import ./rules/machine { DaysAgo, Install, Machine, Seat }
import ./rules/moves { with_moves }
import ./rules/steps { Step }

table apps_in(product: Product) -> List<App> {
  :all_access   => [:quill, :tally, :podium, :flowline, :gantry, :lumen, :stencil, :reel]
  :office_suite => [:quill, :tally, :podium]
  :planner_pack => [:tally, :flowline, :gantry]
  :pitch_kit    => [:podium, :flowline, :stencil]
  :press_pack   => [:quill, :lumen, :stencil]
  :studio_suite => [:lumen, :stencil, :reel]
  :quill        => [:quill]
  :tally        => [:tally]
  :podium       => [:podium]
  :flowline     => [:flowline]
  :gantry       => [:gantry]
  :lumen        => [:lumen]
  :stencil      => [:stencil]
  :reel         => [:reel]
}

const bundle_count = 6

const list_prices: List<Price> = [
  990, 180, 370, 340, 480, 590, 90, 110, 80, 150, 240, 260, 280, 320,
]

pub fn price_of(product: Product, prices: Prices) -> Price {
  prices.quotes.get(product) else list_prices[Int(product)]
}

pub fn price_of_all(products: [Product], prices: Prices) -> Int {
  products.sum(product => price_of(product, prices))
}

fn has_bit(bits: Int, at: Int) -> Bool { ((bits >> at) & 1) == 1 }

// Tries every set of bundles, with single licenses for whatever they leave out. Of the cheapest, it
// gives all that need the least bought.
pub fn best_covers(apps: [App], held: [Product], prices: Prices) -> List<List<Product>> {
  var covers = List<List<Product>>()
  for chosen in 0..(1 << bundle_count) {
    bundles = Product.all[..bundle_count].filter(bundle => has_bit(chosen, Int(bundle)))
    left = apps.filter(app => not bundles.any(bundle => apps_in(bundle).has(app)))
    covers.push(bundles + left.map(app => Product.all[bundle_count + Int(app)]))
  }

  keep_lowest(edit covers, cover => price_of_all(cover, prices))
  keep_lowest(edit covers, cover => price_of_all(cover.filter(it => not held.has(it)), prices))
  covers
}

fn keep_lowest(edit covers: List<List<Product>>, measure: fn([Product]) -> Int) {
  lowest = covers.map(cover => measure(cover)).min()
  covers.retain(cover => lowest == measure(cover))
}

// A license can only be missing from today, or from the day on which a seat is canceled.
fn has_gap(steps: [Step], used: [App]) -> Bool {
  days: List<Int> = [0] + steps.map(step => Int(step.day))
  days.any(day => {
    in_force = steps.filter(step => match step.action {
      :renew => true
      :cancel | :move_to(_) => day < step.day
      :buy | :move_from(_) => step.day <= day
      :stop_paying | :start_paying => false
    })

    used.any(app => not in_force.any(step => apps_in(step.product).has(app)))
  })
}

fn could_buy_later(steps: [Step], used: [App]) -> Bool {
  for at, step in steps {
    if step.action != :buy { continue }
    var later: List<Step> = steps
    later[at].day += 1
    if not has_gap(later, used) { return true }
  }

  false
}

// Tries each purchase today and on every renewal day, and gives the schedules that are just in
// time.
fn schedules(cover: [Product], seats: [Seat], used: [App], prices: Prices) -> List<List<Step>> {
  var renewals = List<Step>()
  for seat in seats {
    is_kept = cover.has(seat.product) and renewals.all(step => step.product != seat.product)
    renewals.push(Step {
      action: if is_kept { :renew } else { :cancel },
      product: seat.product,
      day: seat.renewal,
      price: price_of(seat.product, prices),
    })
  }

  days = Set.of([0] + seats.map(seat => Int(seat.renewal))).keys()
  var tried: List<List<Step>> = [renewals]
  for product in cover {
    if seats.any(seat => seat.product == product) { continue }
    price = price_of(product, prices)
    tried =
      tried.flat_map(steps => days.map(day => steps + [Step { action: :buy, product, day, price }]))
  }

  tried.filter(steps => not has_gap(steps, used) and not could_buy_later(steps, used))
}

pub data Plan {
  machine: Machine,
  verdict: Verdict,
  used: List<App>,
  cover: List<Product>,
  cheapest: List<Product>,
  steps: List<Step>,
}

// Every plan that README.md allows. There's more than one only where it leaves a tie open.
pub fn allowed_plans(
  machine: Machine,
  period: Int,
  prices: Prices,
  minimum: Int? = none,
) -> List<Plan> {
  held = machine.seats.map(seat => seat.product)
  renewals = machine.seats.map(seat => Step {
    action: :renew,
    product: seat.product,
    day: seat.renewal,
    price: price_of(seat.product, prices),
  })

  if machine.last_report > 14 {
    return [
      Plan { machine, verdict: :unknown, used: [], cover: held, cheapest: held, steps: renewals },
    ]
  }

  launched = machine.installs.filter(install => install.launches.any(day => day <= period))
  used = App.all.filter(app => launched.any(install => install.app == app))
  plans = best_covers(used, held, prices)
    .flat_map(cover => schedules(cover, machine.seats, used, prices).map(steps => Plan {
      machine,
      verdict: verdict_for(steps, held, used),
      used,
      cover,
      cheapest: cover,
      steps,
    }))

  least = minimum else return plans
  plans.map(plan => {
    is_skipped = plan.verdict is :trim | :switch and saving(plan.steps) < least
    if is_skipped {
      Plan { ..plan, verdict: :keep, cover: held, steps: renewals }
    } else {
      plan
    }
  })
}

fn verdict_for(steps: [Step], held: [Product], used: [App]) -> Verdict {
  if used.any(app => not held.any(product => apps_in(product).has(app))) { return :unlicensed }
  if steps.any(step => step.action == :buy) { return :switch }
  if steps.any(step => step.action == :cancel) { :trim } else { :keep }
}

fn Plan.warning(self) -> DaysAgo? {
  is_late = 1 <= @machine.last_report <= 14
  if is_late and @steps.any(step => step.action == :cancel) { @machine.last_report } else { none }
}

pub fn saving(steps: [Step]) -> Int {
  steps.sum(step => match step.action {
    :cancel | :stop_paying => Int(step.price)
    :buy | :start_paying => -step.price
    :renew | :move_to(_) | :move_from(_) => 0
  })
}

// Where several plans are allowed, the moves depend on which is taken, so this follows the rules'
// choice among them.
pub fn chosen_plan(machine: Machine, period: Int, prices: Prices, minimum: Int? = none) -> Plan {
  allowed = allowed_plans(machine, period, prices, minimum: minimum)
  if allowed.size == 1 { return allowed[0] }
  advice = advise(machine, period, prices, minimum: minimum else 0)
  chosen = (in_order(advice.steps), in_catalog_order(advice.cheapest))
  allowed.first_where(plan => (in_order(plan.steps), in_catalog_order(plan.cheapest)) == chosen)
    else panic("that plan isn't allowed")
}

pub data Transfer {
  giver: Text,
  receiver: Text,
  canceled: Step,
  bought: Step,
  only_after: List<Product>,
}

fn Plan.spare_from(self, canceled: Step) -> Int {
  needed = apps_in(canceled.product).filter(app => @used.has(app))
  for day in 0..=canceled.day {
    kept = @steps.filter(it => it.action == :renew or (it.action == :buy and it.day <= day))
    if needed.all(app => kept.any(it => apps_in(it.product).has(app))) { return day }
  }

  canceled.day + 1
}

// A seat that's received takes the place of a purchase on the same day, so the purchases are all
// that there is to look at.
fn Plan.needed_first(self, moved: Product, day: Int) -> List<Product> {
  renewed = @steps.filter(it => it.action == :renew).flat_map(it => apps_in(it.product))
  at_risk = apps_in(moved).filter(app => @used.has(app) and not renewed.has(app))
  acquired = @steps.filter(it => it.action == :buy and it.day <= day).map(it => it.product)
  Product.all.filter(it => acquired.has(it) and apps_in(it).any(app => at_risk.has(app)))
}

// Goes through the calendar with a shelf of spare seats.
pub fn transfers(plans: [Plan]) -> List<Transfer> {
  by_name = plans.sorted_by(plan => plan.machine.name[..])
  var shelf = List<(Plan, Step, Int)>()
  for plan in by_name.filter(it => it.machine.last_report == 0) {
    for step in plan.steps.filter(it => it.action == :cancel) {
      shelf.push((plan, step, plan.spare_from(step)))
    }
  }

  var made = List<Transfer>()
  for day in Set.of(plans.flat_map(plan => plan.steps.map(step => step.day))).keys().sorted() {
    shelf.retain(((_, canceled, _)) => canceled.day >= day)
    for plan in by_name {
      for bought in plan.steps.filter(it => it.action == :buy and it.day == day) {
        at = shelf.find_where(((_, it, from)) => it.product == bought.product and from <= day)
          else continue
        (giver, canceled, _) = shelf.remove(at)
        made.push(Transfer {
          giver: giver.machine.name,
          receiver: plan.machine.name,
          canceled,
          bought,
          only_after: giver.needed_first(bought.product, day),
        })
      }
    }
  }

  made
}

pub fn Plan.after(self, made: [Transfer]) -> Plan {
  var steps = @steps
  for transfer in made {
    Transfer { giver, receiver, canceled, bought, only_after } = transfer
    if giver == @machine.name {
      steps.remove(steps.find(canceled) else panic("the seat has gone"))
      steps.push(Step { ..canceled, action: :move_to(receiver), day: bought.day, only_after })
      steps.push(Step { ..canceled, action: :stop_paying })
    }

    if receiver == @machine.name {
      steps.remove(steps.find(bought) else panic("the purchase has gone"))
      steps.push(Step { ..bought, action: :move_from(giver), only_after })
      steps.push(Step { ..canceled, action: :start_paying })
    }
  }

  Plan { ..self, steps }
}

fn total(machines: [Machine], period: Int) -> Text {
  saved = machines.sum(machine => saving(allowed_plans(machine, period, Prices {})[0].steps))
  "${saved.with_commas()}"
}

test "the catalog is the model's" {
  for product in Product.all {
    expect (product.apps(), product.list_price) == (apps_in(product), list_prices[Int(product)])
  }
}

test "all 256 combinations cost what the model says" {
  for chosen in 0..256 {
    apps = App.all.filter(app => has_bit(chosen, Int(app)))
    expect Prices {}.total(cheapest_cover(apps, Prices {}))
      == price_of_all(best_covers(apps, [], Prices {})[0], Prices {})
  }
}

// With so few prices, covers often tie, and bundles are often cheap enough to overlap.
fn close_prices(edit rng: random.Rng) -> Prices {
  var prices = Prices {}
  for product in Product.all {
    prices.quotes[product] = 100 * (apps_in(product).size / 2 + rng.between(1, 2))
  }

  prices
}

// It may hold a product twice or renew today, and its days lie on either side of each limit.
fn awkward_machine(edit rng: random.Rng) -> Machine {
  Machine {
    name: "WS-1",
    owner: "Ann",
    department: :sales,
    last_report: if rng.chance(0.1) { 15 } else { [0, 1, 14][rng.below(3)] },
    installs: App.all.map(
      app => Install(app, List.filled_by(rng.below(4), _ => rng.between(89, 91)))
    ),
    seats: List.filled_by(rng.below(7), _ => Seat {
      product: Product.all[rng.below(Product.all.size)],
      renewal: rng.below(4),
    }),
  }
}

fn in_order(steps: [Step]) -> List<Step> {
  steps.sorted_by(step => (Int(step.product), step.day, step.action.label()))
}

fn in_catalog_order(products: [Product]) -> List<Product> { products.sorted_by(it => Int(it)) }

// At close prices every saving is a multiple of 100, so many are exactly such a minimum.
fn close_minimum(edit rng: random.Rng) -> Int { 100 * rng.between(1, 6) + rng.below(2) }

test "an awkward machine gets a plan that the model allows" (seed: Int) {
  var rng = random.new(seed)
  for _ in 0..25 {
    machine = awkward_machine(edit rng)
    prices = close_prices(edit rng)
    check_advice(machine, prices, none)
    check_advice(machine, prices, close_minimum(edit rng))
  }
}

fn check_advice(machine: Machine, prices: Prices, minimum: Int?) {
  advice = advise(machine, 90, prices, minimum: minimum else 0)
  plan = chosen_plan(machine, 90, prices, minimum: minimum)
  expect (advice.verdict, advice.used, in_order(advice.steps), advice.unreported_days())
    == (plan.verdict, plan.used, in_order(plan.steps), plan.warning())
  expect in_catalog_order(advice.cheapest) == in_catalog_order(plan.cheapest)
  expect advice.passed_up()
    == price_of_all(plan.cover, prices) - price_of_all(plan.cheapest, prices)
}

// Returns the number of moves.
fn check_moves(machines: [Machine], period: Int, prices: Prices, minimum: Int? = none) -> Int {
  plans = machines.map(machine => chosen_plan(machine, period, prices, minimum: minimum))
  made = transfers(plans)
  moved = with_moves(machines.map(it => advise(it, period, prices, minimum: minimum else 0)))
  expect moved.map(plan => in_order(plan.steps)) == plans.map(it => in_order(it.after(made).steps))
  for plan in moved { expect not has_gap(plan.steps, plan.advice.used) }

  made.size
}

test "an office of awkward machines, in any order, makes the model's moves" (seed: Int) {
  var rng = random.new(seed)
  var machines = List.filled_by(20, number => Machine {
    ..awkward_machine(edit rng),
    name: "WS-{number}",
    last_report: [0, 0, 0, 0, 1, 14, 15][rng.below(7)],
  })

  rng.shuffle(edit machines)
  prices = close_prices(edit rng)
  _ = check_moves(machines, 90, prices)
  _ = check_moves(machines, 90, prices, minimum: close_minimum(edit rng))
}

test "the first office makes the model's moves" {
  (period, count) = each((30, 47), (90, 44), (365, 26))
  machines = invent_office(1, time.Date { year: 2027, month: 3, day: 1 })
  expect check_moves(machines, period, Prices {}) == count
}

test "the first office has ten warnings at 30 days and eight at 90, as the model does" {
  (period, warned) = each((30, 10), (90, 8))
  machines = invent_office(1, time.Date { year: 2027, month: 3, day: 1 })
  warnings = machines.map(machine => advise(machine, period, Prices {}).unreported_days())
  expect warnings.count(days => days is not none) == warned
  expect warnings == machines.map(machine => allowed_plans(machine, period, Prices {})[0].warning())
}

test "the full office shows the model's savings, before and after it's narrowed" with test_tabs {
  machines = invent_office(1, time.Date { year: 2027, month: 3, day: 1 })
  tab = open_tab("/")
  expect tab.texts(css("#periods small"))
    == [30, 60, 90, 180, 365].map(days => total(machines, days))

  choose(tab, "Marketing")
  choose(tab, "Reel")
  tab.type("Start of range", "7")
  chosen = machines.filter(machine => {
    has_idle_reel = machine.installs.any(it => it.app == :reel and it.launches.all(day => day > 90))
    machine.department == :marketing and machine.last_report <= 14 and has_idle_reel
  })

  expect status(tab) == "{chosen.size} of 240 workstations · saves {total(chosen, 90)} a year"
}
