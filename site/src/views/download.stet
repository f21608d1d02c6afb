// The selected machines' cancellations, purchases and moves, as a spreadsheet to work through.
import browser
import csv
import icons { Icon }
import ../rules/plan { Plan }
import ../state/office
import ./words { move_condition }

const headings: List<Text> = [
  "Date", "Action", "Product", "Workstation", "Owner", "Department", "Saving (USD)", "Last report",
  "Only after",
]

pub view DownloadButton(plans: List<Plan>) {
  live has_changes = plans.any(plan => plan.steps.any(step => step.action != :renew))

  <button
    class="primary"
    disabled={not @has_changes}
    on.click={Files.download(File([plan_csv(plans)], file_name(plans.size)))}
  >
    <Icon name={icons.download}/>
    "Download the plan"
  </button>
}

// The name keeps a trial, or a part of the plan, from passing for the real one.
fn file_name(selected: Int) -> Text {
  var name = "seat-plan-{office.today}-{office.period.days}-days"
  if office.minimum != :any_saving { name.add("-minimum-{office.minimum.dollars}") }
  if not office.prices.quotes.is_empty() { name.add("-quotes") }
  if not office.moves_seats { name.add("-no-moves") }
  if selected < office.advice.size { name.add("-{selected}-of-{office.advice.size}") }

  "{name}.csv"
}

fn plan_csv(plans: [Plan]) -> Text {
  var writer = csv.Writer.for_people(',')
  writer.write_row(headings)

  // Each row begins with a date such as 2027-05-01, so sorting the text puts them in date order.
  for row in plans.flat_map(plan => rows_for(plan)).sorted() { writer.write_row(row) }

  writer.take_text()
}

fn rows_for(plan: Plan) -> List<List<Text>> {
  machine = plan.advice.machine
  var rows = List<List<Text>>()
  for step in plan.steps {
    if step.action == :renew { continue }
    rows.push([
      "{office.date_in(step.day)}",
      step.action.label(),
      step.product.label,
      machine.name,
      machine.owner,
      machine.department.label,
      "{step.saving()}",
      "{office.date_in(-machine.last_report)}",
      move_condition(step, machine.name) else "",
    ])
  }

  rows
}
