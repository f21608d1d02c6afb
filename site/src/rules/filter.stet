// Which machines are selected. A filter only picks among finished advice, so brushing away an
// application's use can never drop it from a recommendation.
import ./advice { Advice, Verdict }
import ./age { Brush, age_of }
import ./catalog { App }
import ./machine { Department, Install }

// An empty list lets everything through, as none does.
pub data Filter {
  departments: List<Department> = [],
  verdicts: List<Verdict> = [],
  apps: List<App> = [],
  brush: Brush? = none,
  combination: List<App>? = none,
}

pub fn Filter.select(self, fleet: [Advice]) -> List<Advice> {
  claim every advice in result { fleet.has(advice) }

  fleet.filter(advice => @matches(advice))
}

pub fn Filter.matches(self, advice: Advice) -> Bool {
  // Nobody knows what a silent machine has used, so it matches no question about use.
  asks_about_use = @brush is not none or @combination is not none
  if asks_about_use and advice.verdict == :unknown { return false }
  if @combination is some(apps) and apps != advice.used { return false }

  asks_about_installs = @brush is not none or not @apps.is_empty()
  if asks_about_installs and not advice.machine.installs.any(install => @matches_install(install)) {
    return false
  }

  allows(@departments, advice.machine.department) and allows(@verdicts, advice.verdict)
}

// One install has to pass both tests, so that Reel with a brush finds the machines whose Reel is
// idle.
pub fn Filter.matches_install(self, install: Install) -> Bool {
  if not allows(@apps, install.app) { return false }
  @brush?.has(age_of(install.last_use)) else true
}

fn allows<T: Equal>(chosen: [T], item: T) -> Bool { chosen.is_empty() or chosen.has(item) }
