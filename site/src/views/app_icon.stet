import icons { Icon }
import ../rules/catalog { App }

pub view AppIcon(app: App) {
  match app {
    :quill => <Icon name={icons.feather}/>
    :tally => <Icon name={icons.sheet}/>
    :podium => <Icon name={icons.presentation}/>
    :flowline => <Icon name={icons.workflow}/>
    :gantry => <Icon name={icons.chart_gantt}/>
    :lumen => <Icon name={icons.aperture}/>
    :stencil => <Icon name={icons.pen_tool}/>
    :reel => <Icon name={icons.clapperboard}/>
  }
}
