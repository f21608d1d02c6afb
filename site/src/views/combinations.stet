// Which applications are used together, and the cheapest cover for each combination.
import ../rules/cover { cheapest_cover }
import ../rules/usage { Combination, combinations }
import ../state/office
import ../state/selection
import ./dots { DotHeadings, Dots }
import ./panel { Panel }
import ./scale { percent }
import ./words { dollars, product_names }

pub view Combinations() {
  live rows = combinations(office.advice, selection.filter)
  live most = @rows.first()?.machines else 0

  <Panel
    id="combinations"
    title="What's used together"
    hint="{@rows.size.with_noun("combination", "combinations")} in the last {office.period.days} days. Click one to select its machines."
  >
    <div class="scroller" class.has-choice={selection.filter.combination is not none}>
      <div class="chart-head line" aria-hidden="true">
        <DotHeadings/>
        <span>"Machines"</span>
        <span class="cover">"Cheapest cover"</span>
        <span class="figure">"Each"</span>
      </div>
      for row in @rows key row.apps { <CombinationRow row={row} most={@most}/> }
      if @rows.is_empty() { <p class="empty">"No reporting machine is selected."</p> }
    </div>
  </Panel>
}

view CombinationRow(row: Combination, most: Int) {
  live cover = cheapest_cover(row.apps, office.prices)

  <button
    class="plain choice line"
    aria-pressed={selection.filter.combination == row.apps}
    on.click={selection.toggle_combination(row.apps)}
  >
    <Dots apps={row.apps}/>
    <span class="count">
      <span class="figure">"{row.machines}"</span>
      <span class="track"><i class="used" style.width="{percent(row.machines, most)}%"></i></span>
    </span>
    <span class="cover">{product_names(@cover)}</span>
    <span class="figure price">{dollars(office.prices.total(@cover))}</span>
  </button>
}
