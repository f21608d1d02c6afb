// A workstation: what's installed on it, when that was launched, and which seats it holds.
import ./catalog { App, Product }

// A machine may be off for a two-week vacation and still count as reporting.
pub const longest_silence = 14

// Both count from today, which is day 0.
pub type DaysAgo = Int where it >= 0
pub type DaysAhead = Int where it >= 0

pub table Department | label: Str {
  sales              | "Sales"
  marketing          | "Marketing"
  design             | "Design"
  engineering        | "Engineering"
  operations         | "Operations"
  finance            | "Finance"
  people             | "People"
}

// `launches` has the days on which the application was opened, in any order.
pub type Install {
  pub readonly app: App,
  pub readonly launches: List<DaysAgo>,
  pub readonly last_use: DaysAgo?,
}
  claim @last_use == @launches.min()

pub fn Install.new(app: App, take launches: List<DaysAgo>) -> Install {
  last_use = launches.min()
  Install { app, launches, last_use }
}

// A launch on the period's very first day counts.
pub fn Install.was_used_within(self, period: DaysAgo) -> Bool {
  claim result == any launch in @launches { launch <= period }

  @last_use is some(days) and days <= period
}

// A seat has been paid for until its renewal day.
pub data Seat { product: Product, renewal: DaysAhead }

pub spec fn seats_of(product: Product, seats: [Seat]) -> Int {
  seats.count(seat => seat.product == product)
}

pub data Machine {
  key name: Text,
  owner: Text,
  department: Department,
  last_report: DaysAgo = 0,
  installs: List<Install> = [],
  seats: List<Seat> = [],
}

pub fn Machine.is_reporting(self) -> Bool { @last_report <= longest_silence }

pub fn Machine.products(self) -> List<Product> {
  claim every product: Product { result.count_of(product) == seats_of(product, @seats) }

  @seats.map(seat => seat.product)
}

// The applications come in the catalog's order, so that equal combinations are equal lists.
pub fn Machine.used_apps(self, period: DaysAgo) -> List<App> {
  claim every app: App { result.has(app) == @launched(app, period) }

  App.all.filter(
    app => @installs.any(install => install.app == app and install.was_used_within(period))
  )
}

pub spec fn Machine.launched(self, app: App, period: Int) -> Bool {
  any install in @installs {
    install.app == app and any launch in install.launches { launch <= period }
  }
}
