// Which machines are selected. A filter only picks among finished advice, so brushing away an
// application's use can never drop it from a recommendation.
import ./advice { Advice, Verdict }
import ./age { Brush, age_of }
import ./catalog { App }
import ./machine { Department, Install }
import ./plan { Plan }

// An empty list lets everything through, as none does.
pub data Filter {
  departments: List<Department> = [],
  verdicts: List<Verdict> = [],
  apps: List<App> = [],
  brush: Brush? = none,
  combination: List<App>? = none,
}

pub fn Filter.select_advice(self, fleet: [Advice]) -> List<Advice> {
  // It gives just the machines that were asked for, and none is dropped or counted twice.
  claim result == fleet.filter(advice => @asks_for(advice))

  fleet.filter(advice => @matches(advice))
}

// The same machines, with their moves. Those have been made by now, so a selection can't change
// them.
pub fn Filter.select_plans(self, plans: [Plan]) -> List<Plan> {
  claim result == plans.filter(plan => @asks_for(plan.advice))

  plans.filter(plan => @matches(plan.advice))
}

// What a selection means. This reads the launches themselves, and not the bands that they're put
// in.
pub spec fn Filter.asks_for(self, advice: Advice) -> Bool {
  chosen_installs = advice.machine.installs.filter(it => @apps.is_empty() or @apps.has(it.app))
  is_known = advice.verdict != :unknown

  (@departments.is_empty() or @departments.has(advice.machine.department))
    and (@verdicts.is_empty() or @verdicts.has(advice.verdict))
    and (@apps.is_empty() or not chosen_installs.is_empty())
    and (if @combination is some(apps) { is_known and advice.used == apps })
    and (if @brush is some(brush) {
      is_known and any it in chosen_installs { was_last_used_in(brush, it) }
    })
}

spec fn was_last_used_in(brush: Brush, install: Install) -> Bool {
  (every launch in install.launches { launch >= brush.from.first })
    and (brush.to == :not_in_log or any launch in install.launches { launch <= brush.to.last })
}

pub fn Filter.matches(self, advice: Advice) -> Bool {
  claim result == @asks_for(advice)

  // Nobody knows what a silent machine has used, so it matches no question about use.
  asks_about_use = @brush is not none or @combination is not none
  if asks_about_use and advice.verdict == :unknown { return false }
  if @combination is some(apps) and apps != advice.used { return false }

  asks_about_installs = @brush is not none or not @apps.is_empty()
  if asks_about_installs and not advice.machine.installs.any(install => @matches_install(install)) {
    return false
  }

  allows(@departments, advice.machine.department) and allows(@verdicts, advice.verdict)
}

// One install has to pass both tests, so that Reel with a brush finds the machines whose Reel is
// idle.
pub fn Filter.matches_install(self, install: Install) -> Bool {
  claim result
    == ((@apps.is_empty() or @apps.has(install.app))
      and (if @brush is some(brush) { was_last_used_in(brush, install) }))

  if not allows(@apps, install.app) { return false }
  @brush?.has(age_of(install.last_use)) else true
}

fn allows<T: Equal>(chosen: [T], item: T) -> Bool { chosen.is_empty() or chosen.has(item) }
