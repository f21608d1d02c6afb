import icons { Icon }
import locale
import widgets/tooltips
import ./state/office
import ./views/applications { Applications }
import ./views/combinations { Combinations }
import ./views/departments { Departments }
import ./views/last_use { LastUse }
import ./views/renewals { Renewals }
import ./views/selection_bar { SelectionBar }
import ./views/spending { Spending }
import ./views/workstations { Workstations }
import ./views/headline { Headline }

view Page() {
  <div class="dashboard">
    <Masthead/>
    <main>
      <Headline/>
      <SelectionBar/>
      <div class="panels">
        <LastUse/>
        <Applications/>
        <Departments/>
      </div>
      <div class="panels">
        <Combinations/>
        <Spending/>
      </div>
      <Renewals/>
      <Workstations/>
    </main>
    <tooltips.Tooltips/>
  </div>
}

view Masthead() {
  <header class="masthead">
    <img src="/icon.svg" alt="" width="38" height="38"/>
    <hgroup>
      <h1>"Software Seats in Use"</h1>
      <p>
        "An invented office of {office.advice.size} workstations, on {locale.date(office.today)}"
      </p>
    </hgroup>
    <div class="segmented end" role="group" aria-label="Office">
      <button aria-pressed={not office.is_example} on.click={office.show_example(false)}>
        "Full office"
      </button>
      <button aria-pressed={office.is_example} on.click={office.show_example(true)}>
        "Small example"
      </button>
    </div>
    <button on.click={office.invent_another()}><Icon name={icons.dices}/>"Invent another"</button>
  </header>
}
