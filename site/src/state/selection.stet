// What has been clicked or brushed, and the machines that this selects.
import ../rules/advice { Verdict }
import ../rules/age { Brush }
import ../rules/catalog { App }
import ../rules/filter { Filter }
import ../rules/machine { Department }
import ../rules/totals { Bill }
import ./office

pub var filter = Filter {}

// These have no moves, since a move changes no yearly figure. That keeps the switch quick, as it
// redraws only the renewals and a sheet's steps, which take their moves from `office.plans`.
pub live advice = @filter.select_advice(office.advice)
pub live bill = Bill.before_moves(@advice)

// Another office may not have the department that was chosen, so it starts with nothing selected.
task clear_for_new_office {
  restart on office.is_example, office.seed

  clear()
}

pub fn toggle_department(department: Department) { toggle(edit @filter.departments, department) }
pub fn toggle_verdict(verdict: Verdict) { toggle(edit @filter.verdicts, verdict) }
pub fn toggle_app(app: App) { toggle(edit @filter.apps, app) }

pub fn toggle_combination(apps: List<App>) {
  @filter.combination = if @filter.combination == apps { none } else { apps }
}

pub fn set_brush(brush: Brush?) {
  // A drag calls this at every pixel, and mostly with the brush that it already has.
  if brush != @filter.brush { @filter.brush = brush }
}

pub fn clear() { @filter = Filter {} }

fn toggle<T: Equal + Copy>(edit chosen: List<T>, item: T) {
  from item

  if chosen.has(item) { chosen.retain(other => other != item) } else { chosen.push(item) }
}
