// A year of one machine's launches, with a tick for each day of use and today at the right.
import ../offices/invent { days_logged }
import ../rules/machine { Install, Machine }
import ../state/office
import ./app_icon { AppIcon }
import ./words { days_ago }

pub view LaunchLog(machine: Machine) {
  <ul id="launches">
    for install in machine.installs key install.app {
      <li>
        <AppIcon app={install.app}/>
        <b>{install.app.label}</b>
        <Strip install={install} machine={machine}/>
        <span class="figure">{last_use_text(install, machine)}</span>
      </li>
    }
  </ul>
  <div class="legend axis"><span>"A year ago"</span><span>"Today"</span></div>
}

view Strip(install: Install, machine: Machine) {
  live shaded = if machine.is_reporting() { office.period.days + 1 } else { machine.last_report }

  <svg
    viewBox="{-days_logged} 0 {days_logged + 1} 10"
    preserveAspectRatio="none"
    role="img"
    aria-label="Launched on {install.launches.size.with_noun("day", "days")}"
  >
    <rect
      class="shade"
      class.unknown={not machine.is_reporting()}
      x={1 - @shaded}
      width={@shaded}
      height="10"
    />
    for at, day in install.launches key at {
      <rect class="tick {tone(install, machine)}" x={-day} y="2" width="1" height="6"/>
    }
  </svg>
}

fn tone(install: Install, machine: Machine) -> Literal {
  if not machine.is_reporting() { return "unknown" }
  if install.was_used_within(office.period.days) { "used" } else { "idle" }
}

fn last_use_text(install: Install, machine: Machine) -> Text {
  if not machine.is_reporting() { return "unknown" }
  install.last_use.map(days => days_ago(days)) else "never"
}
