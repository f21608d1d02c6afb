// The model's selection, which narrows a list one choice at a time.
import ../rules/advice { Verdict }
import ../rules/catalog { App }
import ../rules/machine { Department, Install }
import ./best_advice { Advice }

const band_ends = [0, 3, 7, 14, 30, 60, 90, 120, 180, 270, 365]

// `bands` has the first and last that are brushed, counted from 0.
pub data Selection {
  departments: List<Department> = [],
  verdicts: List<Verdict> = [],
  apps: List<App> = [],
  bands: (Int, Int)? = none,
  combination: List<App>? = none,
}

pub fn band_of(install: Install) -> Int {
  band_ends.count(end => install.launches.all(day => day > end))
}

pub fn Selection.installs(self, advice: Advice) -> List<Install> {
  advice.machine.installs.filter(install => @apps.is_empty() or @apps.has(install.app))
}

pub fn Selection.pick(self, fleet: [Advice]) -> List<Advice> {
  var left: List<Advice> = fleet
  if not @departments.is_empty() {
    left.retain(advice => @departments.has(advice.machine.department))
  }

  if not @verdicts.is_empty() { left.retain(advice => @verdicts.has(advice.verdict)) }
  if not @apps.is_empty() { left.retain(advice => not @installs(advice).is_empty()) }
  if @bands is not none or @combination is not none {
    left.retain(advice => advice.verdict != :unknown)
  }

  if @combination is some(apps) { left.retain(advice => advice.used == apps) }
  if @bands is some((first, last)) {
    left.retain(advice => @installs(advice).any(install => first <= band_of(install) <= last))
  }

  left
}
