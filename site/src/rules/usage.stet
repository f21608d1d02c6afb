// Counts installs against their use, for the charts. Each chart follows every filter but its own,
// so that what hasn't been chosen stays on show.
import ./advice { Advice }
import ./age { Age, age_of }
import ./catalog { App }
import ./filter { Filter }

// These count the machines that have the application installed.
pub data AppUsage { key app: App, used: Int, idle: Int, unknown: Int }

pub fn AppUsage.installed(self) -> Int { @used + @idle + @unknown }

pub fn usage_by_app(fleet: [Advice], filter: Filter) -> List<AppUsage> {
  var one_app = copy filter
  App.all.map(app => {
    one_app.apps = [app]
    holders = one_app.select_advice(fleet)
    used = holders.count(advice => advice.used.has(app))
    unknown = holders.count(advice => advice.verdict == :unknown)
    AppUsage { app, used, idle: holders.size - used - unknown, unknown }
  })
}

pub data AgeCount { key age: Age, installs: Int }

// A silent machine may have been used since its last report, so its installs are left out.
pub fn installs_by_age(fleet: [Advice], filter: Filter) -> List<AgeCount> {
  unbrushed = Filter { ..filter, brush: none }
  var counts = Age.all.map(age => AgeCount { age, installs: 0 })
  for advice in unbrushed.select_advice(fleet) {
    if advice.verdict == :unknown { continue }
    for install in advice.machine.installs {
      if unbrushed.matches_install(install) { counts[Int(age_of(install.last_use))].installs += 1 }
    }
  }

  counts
}

pub data Combination { apps: List<App>, machines: Int }

// The most common comes first, and then the one with fewer applications.
pub fn combinations(fleet: [Advice], filter: Filter) -> List<Combination> {
  var counts = Map<List<App>, Int>()
  selected = Filter { ..filter, combination: none }.select_advice(fleet)
  for advice in selected {
    if advice.verdict != :unknown { counts.get_or_insert(advice.used, 0) += 1 }
  }

  counts
    .map((apps, machines) => Combination { apps, machines })
    .sorted_by(it => (-it.machines, it.apps.size))
}
