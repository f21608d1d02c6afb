import icons { Icon }
import locale
import widgets/tooltips
import ./rules/machine { longest_silence }
import ./state/office
import ./views/applications { Applications }
import ./views/combinations { Combinations }
import ./views/departments { Departments }
import ./views/last_use { LastUse }
import ./views/renewals { Renewals }
import ./views/selection_bar { SelectionBar }
import ./views/spending { Spending }
import ./views/workstations { Workstations }
import ./views/headline { Headline }

view Page() {
  <div class="dashboard">
    <Masthead/>
    <main>
      <Headline/>
      <SelectionBar/>
      <div class="panels">
        <LastUse/>
        <Applications/>
        <Departments/>
      </div>
      <div class="panels">
        <Combinations/>
        <Spending/>
      </div>
      <Renewals/>
      <Workstations/>
    </main>
    <Rules/>
    <tooltips.Tooltips/>
  </div>
}

view Masthead() {
  <header class="masthead">
    <img src="/icon.svg" alt="" width="38" height="38"/>
    <hgroup>
      <h1>"Software Seats in Use"</h1>
      <p>
        "An invented office of {office.advice.size} workstations, on {locale.date(office.today)}"
      </p>
    </hgroup>
    <div class="segmented end" role="group" aria-label="Office">
      <button aria-pressed={not office.is_example} on.click={office.show_example(false)}>
        "Full office"
      </button>
      <button aria-pressed={office.is_example} on.click={office.show_example(true)}>
        "Small example"
      </button>
    </div>
    <button on.click={office.invent_another()}><Icon name={icons.dices}/>"Invent another"</button>
  </header>
}

view Rules() {
  <footer class="rules">
    <p>
      <b>"Whatever was used stays covered."</b>
      "One launch within the period keeps an application. Brushing and clicking choose machines, and never change their advice."
    </p>
    <p>
      <b>"A small saving can be skipped."</b>
      "If a machine's yearly saving is under your “Smallest saving worth a change”, it renews every seat, though that isn't its cheapest cover. A missing license is never skipped."
    </p>
    <p>
      <b>"Silence isn't a saving."</b>
      "A machine with no report for more than {longest_silence} days is unknown, and all its seats are renewed."
    </p>
    <p>
      <b>"A paid seat runs to its renewal."</b>
      "There are no refunds. The figures compare the next twelve months' bills, with and without the changes."
    </p>
    <p>
      <b>"A spare seat can move."</b>
      "With “Move spare seats” on, a machine that reported today passes on a seat that it can do without, even to one that isn't selected. That puts off a payment, and changes no yearly saving."
    </p>
  </footer>
}
