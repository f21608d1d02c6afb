// Says whether an install is in use, and counts installs for the charts. Each chart follows every
// filter but its own, so that what hasn't been chosen stays on show.
import ./advice { Advice, MinimumSaving, advise }
import ./age { Age, age_of }
import ./catalog { App, Prices }
import ./filter { Filter }
import ./machine { DaysAgo, Machine }

pub type InstallState = used | idle | unknown

// Every view that marks a machine's install asks this, so the marks agree with its advice.
pub fn install_state(advice: Advice, app: App) -> InstallState {
  if advice.verdict == :unknown { return :unknown }
  if advice.used.has(app) { :used } else { :idle }
}

// The state is what the machine's own reports say, so nothing is called idle on a silent machine.
pub proof fn install_state_follows_launches(
  machine: Machine,
  app: App,
  period: DaysAgo,
  prices: Prices,
  minimum: MinimumSaving,
) {
  spec state = install_state(advise(machine, period, prices, minimum: minimum), app)
  claim (state == :unknown) == (machine.last_report > 14)
  claim (state == :used) == (machine.last_report <= 14 and machine.launched(app, period))
}

// These count the machines that have the application installed.
pub data AppUsage { key app: App, used: Int, idle: Int, unknown: Int }

pub fn AppUsage.installed(self) -> Int { @used + @idle + @unknown }

pub fn usage_by_app(fleet: [Advice], filter: Filter) -> List<AppUsage> {
  var one_app = copy filter
  App.all.map(app => {
    one_app.apps = [app]
    states = one_app.select_advice(fleet).map(advice => install_state(advice, app))
    AppUsage {
      app,
      used: states.count(it => it == :used),
      idle: states.count(it => it == :idle),
      unknown: states.count(it => it == :unknown),
    }
  })
}

pub data AgeCount { key age: Age, installs: Int }

// A silent machine may have been used since its last report, so its installs are left out.
pub fn installs_by_age(fleet: [Advice], filter: Filter) -> List<AgeCount> {
  unbrushed = Filter { ..filter, brush: none }
  var counts = Age.all.map(age => AgeCount { age, installs: 0 })
  for advice in unbrushed.select_advice(fleet) {
    if advice.verdict == :unknown { continue }
    for install in advice.machine.installs {
      if unbrushed.matches_install(install) { counts[Int(age_of(install.last_use))].installs += 1 }
    }
  }

  counts
}

pub data Combination { apps: List<App>, machines: Int }

// The most common comes first, and then the one with fewer applications.
pub fn combinations(fleet: [Advice], filter: Filter) -> List<Combination> {
  var counts = Map<List<App>, Int>()
  selected = Filter { ..filter, combination: none }.select_advice(fleet)
  for advice in selected {
    if advice.verdict != :unknown { counts.get_or_insert(advice.used, 0) += 1 }
  }

  counts
    .map((apps, machines) => Combination { apps, machines })
    .sorted_by(it => (-it.machines, it.apps.size))
}
