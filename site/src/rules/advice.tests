import ./catalog { App, Prices, Product, includes }
import ./machine { Install, Machine, Seat }

fn machine_with(products: [Product], last_uses: [(App, Int)], last_report: Int = 0) -> Machine {
  Machine {
    name: "WS-1",
    owner: "Ann",
    department: :sales,
    last_report,
    installs: last_uses.map(((app, days)) => Install(app, [days])),
    seats: products.map(product => Seat { product, renewal: 50 }),
  }
}

fn outcome(
  machine: Machine,
  period: Int = 90,
  prices: Prices = Prices {},
  minimum: MinimumSaving = 0,
) -> (Verdict, List<Product>, Int) {
  advice = advise(machine, period, prices, minimum: minimum)
  (advice.verdict, advice.cover, advice.saving())
}

test "an idle seat is trimmed, unless the period reaches back to its last use" {
  machine = machine_with([:quill, :reel], [(:quill, 1), (:reel, 120)])
  expect outcome(machine) == (:trim, [:quill], 320)
  expect outcome(machine, period: 120) == (:keep, [:quill, :reel], 0)
}

test "a machine that uses nothing gives up every seat" {
  expect outcome(machine_with([:all_access], [])) == (:trim, [], 990)
}

test "a bundle gives way to a single license, and single licenses to a bundle" {
  expect outcome(machine_with([:studio_suite], [(:lumen, 5)])) == (:switch, [:lumen], 330)
  expect outcome(machine_with([:quill, :tally], [(:quill, 0), (:tally, 0)]))
    == (:switch, [:office_suite], 20)
}

test "use without a seat is covered, though that costs more" {
  expect outcome(machine_with([:quill], [(:quill, 0), (:reel, 9)]))
    == (:unlicensed, [:quill, :reel], -320)
}

test "a silent machine keeps every seat" {
  machine = machine_with([:all_access, :quill], [(:quill, 20)], last_report: 15)
  expect outcome(machine) == (:unknown, [:all_access, :quill], 0)
}

test "a tie changes nothing, whichever side of it the machine is on" {
  var prices = Prices {}
  prices.quotes[:office_suite] = 200
  last_uses = [(App.quill, 0), (App.tally, 0)]
  expect outcome(machine_with([:quill, :tally], last_uses), prices: prices)
    == (:keep, [:quill, :tally], 0)
  expect outcome(machine_with([:office_suite], last_uses), prices: prices)
    == (:keep, [:office_suite], 0)
}

test "some of a machine's seats win a tie, even when its other seats change" {
  var prices = Prices {}
  prices.quotes[:office_suite] = 200
  last_uses: List<(App, Int)> = [(:quill, 0), (:tally, 0)]
  sides: List<List<Product>> = [[:quill, :tally], [:office_suite]]
  for tied in sides {
    with_idle_seat = machine_with(tied + [:reel], last_uses)
    expect outcome(with_idle_seat, prices: prices) == (:trim, tied, 320)
    with_unlicensed_use = machine_with(tied, last_uses + [(:reel, 0)])
    expect outcome(with_unlicensed_use, prices: prices) == (:unlicensed, tied + [:reel], -320)
  }
}

test "a seat that's only part of a cover wins a tie, but not if it costs a dollar more" {
  machine = machine_with([:quill, :planner_pack], [(:quill, 0), (:tally, 0)])
  var prices = Prices {}
  prices.quotes[:office_suite] = 200
  expect outcome(machine, prices: prices) == (:switch, [:quill, :tally], 260)
  prices.quotes[:office_suite] = 199
  expect outcome(machine, prices: prices) == (:switch, [:office_suite], 261)
}

test "exactly the minimum is worth a change, and a dollar less isn't" {
  machine = machine_with([:quill, :tally], [(:quill, 0), (:tally, 0)])
  expect outcome(machine, minimum: 20) == (:switch, [:office_suite], 20)
  expect outcome(machine, minimum: 21) == (:keep, [:quill, :tally], 0)
  left = advise(machine, 90, Prices {}, minimum: 21)
  expect (left.cheapest, left.cheapest_cost, left.passed_up()) == ([:office_suite], 180, 20)
}

test "it's the whole saving that has to reach the minimum, and not each seat's" {
  expect outcome(machine_with([:quill], []), minimum: 100) == (:keep, [:quill], 0)
  expect outcome(machine_with([:quill, :podium], []), minimum: 100) == (:trim, [], 170)
}

test "a machine that's left as it is renews even a second seat, and has no warning" {
  machine = machine_with([:quill, :quill], [(:quill, 9)], last_report: 9)
  expect advise(machine, 90, Prices {}).unreported_days() == 9
  left = advise(machine, 90, Prices {}, minimum: 100)
  expect left.steps.map(step => step.action) == [:renew, :renew]
  expect left.passed_up() == 90 and left.unreported_days() is none
}

test "no minimum leaves a machine without a license, whether getting one costs or saves" {
  expect outcome(machine_with([], [(:podium, 0)]), minimum: 100) == (:unlicensed, [:podium], -80)
  expect outcome(machine_with([:quill], [(:podium, 0)]), minimum: 100)
    == (:unlicensed, [:podium], 10)
}

test "a silent machine is unknown under a minimum too, and passes nothing up" {
  advice = advise(machine_with([:quill], [], last_report: 15), 90, Prices {}, minimum: 100)
  expect (advice.verdict, advice.passed_up()) == (:unknown, 0)
}

test "the steps are what the verdict says" (machine: Machine, period: u8, prices: Prices) {
  advice = advise(machine, period, prices, minimum: each(0, 100))
  cancels = advice.steps.any(step => step.action == :cancel)
  buys = advice.steps.any(step => step.action == :buy)
  match advice.verdict {
    :keep | :unknown => expect not cancels and not buys
    :trim => expect cancels and not buys and advice.saving() > 0
    :switch => expect cancels and buys and advice.saving() > 0
    :unlicensed => expect advice.steps.any(step => step.action == :buy and step.day == 0)
  }
}

test "each seat is renewed or canceled on its own day" (machine: Machine, period: u8) {
  decided = advise(machine, period, Prices {}).steps.filter(step => step.action != :buy)
  expect decided.map(step => Seat { product: step.product, renewal: step.day }) == machine.seats
}
