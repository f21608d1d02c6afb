// The model's advice for one machine, which it finds by trying every set of bundles and every
// schedule.
import ../rules/advice { Verdict, advise }
import ../rules/catalog { App, Prices, Product }
import ../rules/machine { DaysAgo, Machine, Seat }
import ../rules/steps { Step }
import ./price_list { apps_in, bundle_count, price_of, price_of_all }

pub fn has_bit(bits: Int, at: Int) -> Bool { ((bits >> at) & 1) == 1 }

// Tries every set of bundles, with single licenses for whatever they leave out. Of the cheapest, it
// gives all that need the least bought.
pub fn best_covers(apps: [App], held: [Product], prices: Prices) -> List<List<Product>> {
  var covers = List<List<Product>>()
  for chosen in 0..(1 << bundle_count) {
    bundles = Product.all[..bundle_count].filter(bundle => has_bit(chosen, Int(bundle)))
    left = apps.filter(app => not bundles.any(bundle => apps_in(bundle).has(app)))
    covers.push(bundles + left.map(app => Product.all[bundle_count + Int(app)]))
  }

  keep_lowest(edit covers, cover => price_of_all(cover, prices))
  keep_lowest(edit covers, cover => price_of_all(cover.filter(it => not held.has(it)), prices))
  covers
}

fn keep_lowest(edit covers: List<List<Product>>, measure: fn([Product]) -> Int) {
  lowest = covers.map(cover => measure(cover)).min()
  covers.retain(cover => lowest == measure(cover))
}

// A license can only be missing from today, or from the day on which a seat is canceled.
pub fn has_gap(steps: [Step], used: [App]) -> Bool {
  days: List<Int> = [0] + steps.map(step => Int(step.day))
  days.any(day => {
    in_force = steps.filter(step => match step.action {
      :renew => true
      :cancel | :move_to(_) => day < step.day
      :buy | :move_from(_) => step.day <= day
      :stop_paying | :start_paying => false
    })

    used.any(app => not in_force.any(step => apps_in(step.product).has(app)))
  })
}

fn could_buy_later(steps: [Step], used: [App]) -> Bool {
  for at, step in steps {
    if step.action != :buy { continue }
    var later: List<Step> = steps
    later[at].day += 1
    if not has_gap(later, used) { return true }
  }

  false
}

// Tries each purchase today and on every renewal day, and gives the schedules that are just in
// time.
fn schedules(cover: [Product], seats: [Seat], used: [App], prices: Prices) -> List<List<Step>> {
  var renewals = List<Step>()
  for seat in seats {
    is_kept = cover.has(seat.product) and renewals.all(step => step.product != seat.product)
    renewals.push(Step {
      action: if is_kept { :renew } else { :cancel },
      product: seat.product,
      day: seat.renewal,
      price: price_of(seat.product, prices),
    })
  }

  days = Set.of([0] + seats.map(seat => Int(seat.renewal))).keys()
  var tried: List<List<Step>> = [renewals]
  for product in cover {
    if seats.any(seat => seat.product == product) { continue }
    price = price_of(product, prices)
    tried =
      tried.flat_map(steps => days.map(day => steps + [Step { action: :buy, product, day, price }]))
  }

  tried.filter(steps => not has_gap(steps, used) and not could_buy_later(steps, used))
}

pub data Advice {
  machine: Machine,
  verdict: Verdict,
  used: List<App>,
  cover: List<Product>,
  cheapest: List<Product>,
  steps: List<Step>,
}

// All the advice that README.md allows. There's a choice only where it leaves a tie open.
pub fn allowed_advice(
  machine: Machine,
  period: Int,
  prices: Prices,
  minimum: Int? = none,
) -> List<Advice> {
  held = machine.seats.map(seat => seat.product)
  renewals = machine.seats.map(seat => Step {
    action: :renew,
    product: seat.product,
    day: seat.renewal,
    price: price_of(seat.product, prices),
  })

  if machine.last_report > 14 {
    return [
      Advice { machine, verdict: :unknown, used: [], cover: held, cheapest: held, steps: renewals },
    ]
  }

  launched = machine.installs.filter(install => install.launches.any(day => day <= period))
  used = App.all.filter(app => launched.any(install => install.app == app))
  allowed = best_covers(used, held, prices)
    .flat_map(cover => schedules(cover, machine.seats, used, prices).map(steps => Advice {
      machine,
      verdict: verdict_for(steps, held, used),
      used,
      cover,
      cheapest: cover,
      steps,
    }))

  least = minimum else return allowed
  allowed.map(advice => {
    is_skipped = advice.verdict is :trim | :switch and saving(advice.steps) < least
    if is_skipped {
      Advice { ..advice, verdict: :keep, cover: held, steps: renewals }
    } else {
      advice
    }
  })
}

fn verdict_for(steps: [Step], held: [Product], used: [App]) -> Verdict {
  if used.any(app => not held.any(product => apps_in(product).has(app))) { return :unlicensed }
  if steps.any(step => step.action == :buy) { return :switch }
  if steps.any(step => step.action == :cancel) { :trim } else { :keep }
}

pub fn Advice.warning(self) -> DaysAgo? {
  is_late = 1 <= @machine.last_report <= 14
  if is_late and @steps.any(step => step.action == :cancel) { @machine.last_report } else { none }
}

pub fn saving(steps: [Step]) -> Int {
  steps.sum(step => match step.action {
    :cancel | :stop_paying => Int(step.price)
    :buy | :start_paying => -step.price
    :renew | :move_to(_) | :move_from(_) => 0
  })
}

// The moves depend on how a tie is settled, so this follows the rules' choice. It's the only place
// where the model asks the rules for an answer.
pub fn chosen_advice(
  machine: Machine,
  period: Int,
  prices: Prices,
  minimum: Int? = none,
) -> Advice {
  allowed = allowed_advice(machine, period, prices, minimum: minimum)
  if allowed.size == 1 { return allowed[0] }
  actual = advise(machine, period, prices, minimum: minimum else 0)
  chosen = (in_order(actual.steps), in_catalog_order(actual.cheapest))
  allowed.first_where(it => (in_order(it.steps), in_catalog_order(it.cheapest)) == chosen)
    else panic("that advice isn't allowed")
}

pub fn in_order(steps: [Step]) -> List<Step> {
  steps.sorted_by(step => (Int(step.product), step.day, step.action.label()))
}

pub fn in_catalog_order(products: [Product]) -> List<Product> { products.sorted_by(it => Int(it)) }
