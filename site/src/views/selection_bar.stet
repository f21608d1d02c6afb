// Says what's selected, and stays in view while the charts scroll by.
import icons { Icon }
import ../rules/filter { Filter }
import ../state/office
import ../state/selection
import ./words { app_names, outcome }

pub view SelectionBar() {
  <div id="selection" tabindex="-1">
    <p role="status">
      <b>
        "{selection.advice.size} of {office.advice.size}"
        <span class="wide-only">" workstations"</span>
      </b>
      " · {outcome(selection.bill.saving())}"
    </p>
    if selection.filter.brush is some(brush) {
      <Chip label={brush.label()} on.remove={selection.set_brush(none)}/>
    }
    for app in selection.filter.apps {
      <Chip label={app.label} on.remove={selection.toggle_app(app)}/>
    }
    for department in selection.filter.departments {
      <Chip label={department.label} on.remove={selection.toggle_department(department)}/>
    }
    for verdict in selection.filter.verdicts {
      <Chip label={verdict.label} on.remove={selection.toggle_verdict(verdict)}/>
    }
    if selection.filter.combination is some(apps) {
      label = if apps.is_empty() { "Uses nothing" } else { "Uses only {app_names(apps)}" }
      <Chip label={label} on.remove={selection.toggle_combination(apps)}/>
    }
    if selection.filter == (Filter {}) {
      <span class="muted wide-only">"Brush or click the charts to narrow them down."</span>
    } else {
      <button class="link" on.click={selection.clear()}>"Clear all"</button>
    }
  </div>
}

view Chip(label: Str, on.remove) {
  <button class="small filter-chip" aria-label="Remove {label}" on.click={on.remove()}>
    {label}
    <Icon name={icons.x}/>
  </button>
}
