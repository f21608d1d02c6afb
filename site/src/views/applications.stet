// Each application's installs, split by whether they're used.
import ../rules/usage { AppUsage, usage_by_app }
import ../state/office
import ../state/selection
import ./app_icon { AppIcon }
import ./panel { Panel }
import ./scale { percent }

pub view Applications() {
  live rows = usage_by_app(office.advice, selection.filter)
  live most = @rows.map(usage => usage.installed()).max() else 0

  <Panel
    id="applications"
    title="Applications"
    hint="Installs in use. Click one to select where it's installed."
  >
    <div class="choices" class.has-choice={not selection.filter.apps.is_empty()}>
      for usage in @rows { <AppRow usage={usage} most={@most}/> }
    </div>
    <div class="legend">
      <span><i class="swatch used"></i>"Used within {office.period.days} days"</span>
      <span><i class="swatch idle"></i>"Idle"</span>
      <span><i class="swatch unknown"></i>"Not reporting"</span>
    </div>
  </Panel>
}

view AppRow(usage: AppUsage, most: Int) {
  <button
    class="plain choice"
    aria-pressed={selection.filter.apps.has(usage.app)}
    on.click={selection.toggle_app(usage.app)}
  >
    <AppIcon app={usage.app}/>
    <span class="name">
      <b>{usage.app.label}</b> " " <small class="muted">{usage.app.purpose}</small>
    </span>
    <span
      class="track"
      data-tip="{usage.used} used, {usage.idle} idle, {usage.unknown} not reporting"
    >
      <i class="used" style.width="{percent(usage.used, most)}%"></i>
      <i class="idle" style.width="{percent(usage.idle, most)}%"></i>
      <i class="unknown" style.width="{percent(usage.unknown, most)}%"></i>
    </span>
    if selection.filter.brush is none {
      <span class="figure">"{usage.used} of {usage.installed()}"</span>
    } else {
      <BrushedCounts used={usage.used} idle={usage.idle}/>
    }
  </button>
}

// No unknown machine matches a brush, so these are all the installs that the row counts.
view BrushedCounts(used: Int, idle: Int) {
  <span class="figure" class.two-lines={used > 0 and idle > 0}>
    if used > 0 and idle > 0 {
      "{used} used, " <br/> "{idle} idle"
    } else if used > 0 {
      "{used} used"
    } else if idle > 0 {
      "{idle} idle"
    } else {
      "None"
    }
  </span>
}
