// A set of applications as a row of joined dots, with a column for each application.
import ../rules/catalog { App }
import ./words { app_names }

pub view Dots(apps: List<App>) {
  <span class="dots" role="img" aria-label={app_names(apps)} data-tip={app_names(apps)}>
    for app in App.all {
      is_joined =
        apps.any(other => Int(other) < Int(app)) and apps.any(other => Int(other) >= Int(app))
      <i class.filled={apps.has(app)} class.joined={is_joined}></i>
    }
  </span>
}

pub view DotHeadings() {
  <span class="dots headings">
    for app in App.all { <span>{app.label}</span> }
  </span>
}
