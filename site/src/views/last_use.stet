// The histogram of days since last use, and its brush.
import widgets/range_slider { Range }
import ../rules/age { Age, Brush }
import ../rules/usage { AgeCount, installs_by_age }
import ../state/office
import ../state/selection
import ./panel { Panel }
import ./scale { percent }

// `before` is the brush to go back to if the drag is interrupted.
data Drag { pointer: Int, anchor: Age, before: Brush? }

pub view LastUse() {
  <Panel
    id="last-use"
    title="Days since last use"
    hint="Drag across these installs to select their machines."
  >
    <Histogram/>
    <BrushSlider/>
  </Panel>
}

view Histogram() {
  var drag: Drag? = none
  live bands = installs_by_age(office.advice, selection.filter)
  live most = @bands.map(band => band.installs).max() else 0

  fn start(event: PointerEvent) {
    if event.button != 0 or @drag is some(other) and other.pointer != event.id { return }
    @drag = Drag { pointer: event.id, anchor: age_under(event), before: selection.filter.brush }
    extend(event)
  }

  fn extend(event: PointerEvent) {
    if @drag is some(drag) and drag.pointer == event.id {
      selection.set_brush(Brush.between(drag.anchor, age_under(event)))
    }
  }

  // A second click on the one band that's brushed lets it go.
  fn finish(event: PointerEvent) {
    if @drag is some(drag) and drag.pointer == event.id {
      clicked = Brush.between(drag.anchor, drag.anchor)
      if drag.before == clicked and selection.filter.brush == clicked { selection.set_brush(none) }
      @drag = none
    }
  }

  fn cancel() {
    if @drag.take() is some(drag) { selection.set_brush(drag.before) }
  }

  <div
    id="histogram"
    tabindex="-1"
    on.pointerdown={start(event)}
    on.pointermove={extend(event)}
    on.pointerup={finish(event)}
    on.pointercancel={cancel()}
    on.keydown.escape={cancel()}
  >
    <PeriodLine bands={@bands}/>
    for band in @bands { <Band band={band} most={@most}/> }
  </div>
}

// A drag may leave the chart, and then stays on the band at that end.
fn age_under(event: PointerEvent) -> Age {
  position = (event.x / event.width * F64(Age.all.size)).floor()
  Age.all[position.to_int_clamped(0, Age.all.size - 1)]
}

view PeriodLine(bands: List<AgeCount>) {
  live split = bands.count(band => band.age.last <= office.period.days)

  <div class="period-line" style.left="{percent(@split, bands.size)}%">
    <span class="used">"{bands[..@split].sum(band => band.installs)} used"</span>
    <span class="idle">"{bands[@split..].sum(band => band.installs)} idle"</span>
  </div>
}

view Band(band: AgeCount, most: Int) {
  live is_brushed = selection.filter.brush?.has(band.age)

  <div class="band" class.brushed={@is_brushed == true} class.left-out={@is_brushed == false}>
    <div class="plot">
      <i
        class={if band.age.last <= office.period.days { "used" } else { "idle" }}
        style.height="{percent(band.installs, most)}%"
      >
        <span>"{band.installs}"</span>
      </i>
    </div>
    <small>
      match band.age {
        :today => "Today"
        :not_in_log => "Never"
        else => { "{band.age.first}–" <br/> "{band.age.last}" }
      }
    </small>
  </div>
}

// The same brush, for the keyboard. Its thumbs stand on the edges between the bands.
view BrushSlider() {
  var edges = edges_of(none)

  task follow_brush {
    restart on selection.filter.brush

    @edges = edges_of(selection.filter.brush)
  }

  fn apply() {
    selection.set_brush(brush_of(@edges))
    @edges = edges_of(selection.filter.brush)
  }

  <range_slider.Slider
    class="slider"
    aria-label="Range of days since last use"
    low_label="Start of range"
    high_label="End of range"
    max={Age.all.size}
    value={edit @edges}
    on.input={apply()}
  />
}

fn edges_of(brush: Brush?) -> Range {
  bands = brush else return Range { low: 0, high: Age.all.size }
  Range { low: Int(bands.from), high: Int(bands.to) + 1 }
}

// Thumbs that meet still hold one band, and thumbs at both ends hold no brush at all.
fn brush_of(edges: Range) -> Brush? {
  if edges == edges_of(none) { return none }
  first = min(edges.low, Age.all.size - 1)
  Brush.between(Age.all[first], Age.all[max(first, edges.high - 1)])
}
