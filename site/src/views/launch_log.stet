// A year of one machine's launches, with a tick for each day of use and today at the right.
import ../offices/invent { days_logged }
import ../rules/advice { Advice }
import ../rules/machine { DaysAgo, Install }
import ../rules/usage { InstallState, install_state }
import ../state/office
import ./app_icon { AppIcon }
import ./words { days_ago }

pub view LaunchLog(advice: Advice) {
  <ul id="launches">
    for install in advice.machine.installs key install.app {
      state = install_state(advice, install.app)
      <li>
        <AppIcon app={install.app}/>
        <b>{install.app.label}</b>
        <Strip install={install} state={state} last_report={advice.machine.last_report}/>
        <span class="figure">{last_use_text(install, state)}</span>
      </li>
    }
  </ul>
  <div class="legend axis"><span>"A year ago"</span><span>"Today"</span></div>
}

view Strip(install: Install, state: InstallState, last_report: DaysAgo) {
  live shaded = if state == :unknown { last_report } else { office.period.days + 1 }

  <svg
    viewBox="{-days_logged} 0 {days_logged + 1} 10"
    preserveAspectRatio="none"
    role="img"
    aria-label="Launched on {install.launches.size.with_noun("day", "days")}"
  >
    <rect
      class="shade"
      class.unknown={state == :unknown}
      x={1 - @shaded}
      width={@shaded}
      height="10"
    />
    for at, day in install.launches key at {
      <rect class="tick {state.name}" x={-day} y="2" width="1" height="6"/>
    }
  </svg>
}

fn last_use_text(install: Install, state: InstallState) -> Text {
  if state == :unknown { return "unknown" }
  install.last_use.map(days => days_ago(days)) else "never"
}
