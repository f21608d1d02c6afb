// A plain model of the whole calculation, with its own copy of the catalog. It shares no code with
// the rules, so it also checks the tables that their claims take on trust.
import test_tabs { css, open_tab }
import time
import ./helpers { choose, status }
import ./offices/invent { invent_office }
import ./rules/catalog { App, Prices }
import ./rules/cover { cheapest_cover }
import ./rules/machine { Machine }

const single_prices = [90, 110, 80, 150, 240, 260, 280, 320]
const all_access_price = 990

const bundles = [
  (180, [App.quill, App.tally, App.podium]),
  (370, [App.tally, App.flowline, App.gantry]),
  (340, [App.podium, App.flowline, App.stencil]),
  (480, [App.quill, App.lumen, App.stencil]),
  (590, [App.lumen, App.stencil, App.reel]),
]

fn has_bit(bits: Int, at: Int) -> Bool { ((bits >> at) & 1) == 1 }

// Tries every set of bundles, and buys whatever they leave out singly.
fn lowest_price(apps: [App]) -> Int {
  var lowest = all_access_price
  for chosen in 0..32 {
    var price = 0, left: List<App> = apps
    for at, bundle in bundles {
      if not has_bit(chosen, at) { continue }
      price += bundle.0
      left.retain(app => not bundle.1.has(app))
    }

    lowest = min(lowest, price + left.sum(app => single_prices[Int(app)]))
  }

  lowest
}

fn saving(machine: Machine, period: Int) -> Int {
  if machine.last_report > 14 { return 0 }
  used = machine.installs.filter(install => install.launches.any(day => day <= period))
  machine.seats.sum(seat => seat.product.list_price)
    - lowest_price(used.map(install => install.app))
}

fn total(machines: [Machine], period: Int) -> Text {
  "${machines.sum(machine => saving(machine, period)).with_commas()}"
}

test "all 256 combinations cost what the model says" {
  for chosen in 0..256 {
    apps = App.all.filter(app => has_bit(chosen, Int(app)))
    expect Prices {}.total(cheapest_cover(apps, Prices {})) == lowest_price(apps)
  }
}

test "the full office shows the model's savings, before and after it's narrowed" with test_tabs {
  machines = invent_office(1, time.Date { year: 2027, month: 3, day: 1 })
  tab = open_tab("/")
  expect tab.texts(css("#periods small"))
    == [30, 60, 90, 180, 365].map(days => total(machines, days))

  choose(tab, "Marketing")
  choose(tab, "Reel")
  tab.type("Start of range", "7")
  chosen = machines.filter(machine => {
    has_idle_reel = machine.installs.any(it => it.app == :reel and it.launches.all(day => day > 90))
    machine.department == :marketing and machine.last_report <= 14 and has_idle_reel
  })

  expect status(tab) == "{chosen.size} of 240 workstations · saves {total(chosen, 90)} a year"
}
