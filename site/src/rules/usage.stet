// Counts installs against their use, for the charts. Each chart follows every filter but its own,
// so that what hasn't been chosen stays on show.
import ./advice { Advice }
import ./catalog { App }
import ./filter { Filter }

// These count the machines that have the application installed.
pub data AppUsage { key app: App, used: Int, idle: Int, unknown: Int }

pub fn AppUsage.installed(self) -> Int { @used + @idle + @unknown }

pub fn usage_by_app(fleet: [Advice], filter: Filter) -> List<AppUsage> {
  App.all.map(app => {
    holders = Filter { ..filter, apps: [app] }.select(fleet)
    used = holders.count(advice => advice.used.has(app))
    unknown = holders.count(advice => advice.verdict == :unknown)
    AppUsage { app, used, idle: holders.size - used - unknown, unknown }
  })
}
