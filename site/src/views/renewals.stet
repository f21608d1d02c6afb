// The savings by renewal date, and what to do on each.
import fields
import locale
import time
import extra/data_table
import ../rules/catalog { Product }
import ../rules/steps { Step }
import ../rules/totals { Bill, Renewal, moves_of }
import ../state/office
import ../state/selection
import ./download { DownloadButton }
import ./move_switch { MoveSwitch }
import ./panel { Panel }
import ./saving { Saving }
import ./savings_chart { SavingsChart }
import ./words { dollars }

data Row {
  date: time.Date,
  cancel: List<Text>,
  buy: List<Text>,
  move: List<Text>,
  start: List<Text>,
  stop: List<Text>,
  current: Int,
  advised: Int,
  saving: Int,
  so_far: Int,
}

Row is fields.Fields

pub view Renewals() {
  // Moves change the dates, so all of this panel works from the selected machines' plans.
  live plans = selection.filter.select_plans(office.plans)
  live bill = Bill.after_moves(@plans)
  live renewals = @bill.by_day()
  live moves = moves_of(@plans)

  <Panel
    id="renewals"
    title="Savings by renewal date"
    hint="A paid seat saves nothing until it renews. A new one is bought on the day it's first needed, so one date may cost more. If a spare seat moves there instead, the payment waits for that seat's renewal."
  >
    view button() { <DownloadButton plans={@plans}/> }
    <MoveSwitch received={@bill.received()}/>
    if not @renewals.is_empty() { <SavingsChart renewals={@renewals}/> }
    <RenewalTable rows={@renewals.map(renewal => row_for(renewal, @moves))}/>
  </Panel>
}

view RenewalTable(rows: List<Row>) {
  live columns = [
    data_table.column("date", "Date"),
    data_table.column("cancel", "Cancel", sortable: false, cell_class: "wrap"),
    data_table.column("buy", "Buy", sortable: false, cell_class: "wrap"),
    data_table.column("move", "Move", sortable: false, cell_class: "wrap"),
    data_table.column("current", "If all renew", cell_class: "wide-only"),
    data_table.column("advised", "Recommended", cell_class: "wide-only"),
    data_table.column("saving", "Saving", cell_class: "card-top"),
    data_table.column("so_far", "Saved so far"),
  ].filter(column => column.field != "move" or office.moves_seats)
  live table = data_table.table(rows, row => "{row.date}", @columns, default_sort: "date")

  <data_table.Table
    table={@table}
    class.has-moves={office.moves_seats}
    label="Renewals"
    empty="Nothing is selected, so nothing renews."
  >
    view cell(row, field) {
      match field {
        "date" if row.date == office.today => "Today"
        "date" => "{locale.date(row.date)}"
        "cancel" => <Seats parts={row.cancel}/>
        "buy" => <Seats parts={row.buy}/>
        "move" => <Moves row={row}/>
        "current" => "{dollars(row.current)}"
        "advised" => "{dollars(row.advised)}"
        "saving" => <Saving amount={row.saving}/>
        "so_far" => "{dollars(row.so_far)}"
        else => "{@table.cell_text(row, field)}"
      }
    }
  </data_table.Table>
}

view Moves(row: Row) {
  <div>
    if not row.move.is_empty() or (row.start.is_empty() and row.stop.is_empty()) {
      <Seats parts={row.move}/>
    }
    if not row.start.is_empty() { <div>"Start paying for " <Seats parts={row.start}/></div> }
    if not row.stop.is_empty() { <div>"Stop paying for " <Seats parts={row.stop}/></div> }
  </div>
}

// A line may break between the parts, but not between a number and its product.
view Seats(parts: List<Text>) {
  <span>
    if parts.is_empty() { "–" }
    for at, part in parts key at {
      if at > 0 { ", " }
      <span style.white-space="nowrap">{part}</span>
    }
  </span>
}

fn row_for(renewal: Renewal, moves: [Step]) -> Row {
  changes = renewal.bill.changes()
  Row {
    date: office.date_in(renewal.day),
    cancel: seats_in(changes.canceled),
    buy: seats_in(changes.bought),
    move: seats_in(moves.filter(step => step.day == renewal.day).map(step => step.product)),
    start: seats_in(changes.started),
    stop: seats_in(changes.stopped),
    current: renewal.bill.current_cost(),
    advised: renewal.bill.advised_cost(),
    saving: renewal.bill.saving(),
    so_far: renewal.saved_so_far,
  }
}

fn seats_in(products: [Product]) -> List<Text> {
  Product.all.filter_map(product => {
    seats = products.count(it => it == product)
    if seats > 0 { "{seats} {product.label}" } else { none }
  })
}
