// The selected machines, each with its recommendation.
import fields
import extra/data_table { DataTable, Query }
import ../rules/advice { Advice, Verdict }
import ../rules/catalog { App }
import ../rules/machine { Machine }
import ../rules/usage { InstallState, install_state }
import ../state/selection
import ./app_icon { AppIcon }
import ./machine_sheet { MachineSheet }
import ./panel { Panel }
import ./saving { Saving }
import ./words { product_names }

data AppState { key app: App, state: InstallState }

data Row {
  name: Text,
  owner: Text,
  department: Text,
  installed: List<AppState>,
  verdict: Verdict,
  held: Text,
  cover: Text,
  saving: Int,
}

Row is fields.Fields

pub view Workstations() {
  var query = Query { page_size: 10 }
  var opened: Machine? = none
  live opened_advice = selection.advice.first_where(advice => @opened == advice.machine)
  live rows = selection.advice.map(row_for)
  live columns = [
    data_table.column("name", "Workstation", cell_class: "wrap", also_shows: ["owner"]),
    data_table.column("department", "Department"),
    data_table.column("apps", "Installed", has_data: false),
    data_table.column("verdict", "Advice"),
    data_table.column("held", "Holds now", cell_class: "wrap"),
    data_table.column("cover", "Cheapest cover", cell_class: "wrap"),
    data_table.column("saving", "Yearly saving"),
  ]
  live table = data_table.table(
    @rows,
    row => row.name,
    @columns,
    @query,
    default_sort: "-saving",
    on.query: @query = value,
  )

  task return_to_first_page {
    restart on selection.filter

    @query.page = 1
  }

  // A change in another tab can take the open machine away, and its sheet mustn't come back later.
  task forget_missing_machine {
    run while @opened_advice is none

    @opened = none
  }

  fn open(name: Str) {
    @opened = selection.advice.first_where(advice => advice.machine.name == name)?.machine
  }

  <Panel
    id="workstations"
    title="Workstations"
    hint="Open one to see its launches. Solid icons are used, amber ones are idle, and outlined ones are unknown."
  >
    <DataTable
      table={@table}
      label="Selected workstations"
      empty="No workstations match. Remove a filter to see some."
    >
      view cell(row, field) {
        match field {
          "name" => <Name row={row} on.open={open(row.name)}/>
          "apps" => <Installed row={row}/>
          "verdict" => <span class="verdict">
            <i class="swatch {row.verdict.name}"></i>{row.verdict.label}
          </span>
          "saving" => <Saving amount={row.saving}/>
          else => "{@table.cell_text(row, field)}"
        }
      }
    </DataTable>
  </Panel>
  if @opened_advice is some(advice) {
    <MachineSheet advice={advice} on.close={@opened = none}/>
  }
}

view Name(row: Row, on.open) {
  <span>
    <button class="link" aria-haspopup="dialog" on.click={on.open()}>{row.name}</button>
    " {row.owner}"
  </span>
}

view Installed(row: Row) {
  <span class="installed">
    for install in row.installed {
      label = "{install.app.label}: {install.state.name}"
      <span class={install.state.name} role="img" aria-label={label} data-tip={label}>
        <AppIcon app={install.app}/>
      </span>
    }
  </span>
}

fn row_for(advice: Advice) -> Row {
  machine = advice.machine
  Row {
    name: machine.name,
    owner: machine.owner,
    department: machine.department.label,
    installed: machine.installs.map(it => AppState {
      app: it.app,
      state: install_state(advice, it.app),
    }),
    verdict: advice.verdict,
    held: product_names(machine.products()),
    cover: if advice.verdict == :unknown {
      "No report for {machine.last_report} days"
    } else {
      product_names(advice.cheapest)
    },
    saving: advice.saving(),
  }
}
