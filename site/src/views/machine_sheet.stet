// The evidence for one machine's recommendation, and the steps that carry it out.
import icons { Icon }
import locale
import widgets/dialog
import ../rules/advice { Advice }
import ../rules/steps { Step }
import ../state/office
import ./launch_log { LaunchLog }
import ./saving { Saving }
import ./words { app_names, days_ago, dollars, move_condition, outcome, product_names, reason }

pub view MachineSheet(advice: Advice, on.close) {
  live machine = advice.machine

  // The advice's own steps have no moves.
  live plan = office.plans.first_where(it => it.advice.machine == @machine)

  <dialog.Sheet side={:right} class="machine" aria-label={@machine.name} on.close={on.close()}>
    <header>
      <hgroup>
        <h2>"{@machine.name} · {@machine.owner}"</h2>
        <p>"{@machine.department.label}. Last reported {days_ago(@machine.last_report)}."</p>
      </hgroup>
      <button class="ghost icon" aria-label="Close" on.click={on.close()}>
        <Icon name={icons.x}/>
      </button>
    </header>
    <Recommendation advice={advice}/>
    <div>
      <h3>
        "Launches "
        <small class="muted">
          if advice.verdict == :unknown {
            "with the silence shaded"
          } else {
            "with the last {office.period.days} days shaded"
          }
        </small>
      </h3>
      <LaunchLog advice={advice}/>
    </div>
    <div>
      <h3>"What to do, and what it saves"</h3>
      if advice.unreported_days() is some(days) { <LateReport days={days}/> }
      if @plan is some(plan) { <Steps steps={plan.steps} workstation={@machine.name}/> }
    </div>
  </dialog.Sheet>
}

view Recommendation(advice: Advice) {
  <div class="recommendation {advice.verdict.name}">
    <p><b>"{advice.verdict.label}: {outcome(advice.saving())}."</b> " {reason(advice)}"</p>
    <dl>
      <div>
        <dt>"Holds now"</dt>
        <dd>"{product_names(advice.machine.products())}, {dollars(advice.current_cost())}"</dd>
      </div>
      if advice.verdict != :unknown {
        <div>
          <dt>"Cheapest cover"</dt>
          <dd>"{product_names(advice.cheapest)}, {dollars(advice.cheapest_cost)}"</dd>
        </div>
      }
    </dl>
  </div>
}

view LateReport(days: Int) {
  subject = if days == 1 { "The last day hasn't" } else { "The last {days} days haven't" }

  <p id="late-report" class="alert warning">"{subject} been reported. Check before canceling."</p>
}

view Steps(steps: List<Step>, workstation: Str) {
  <ul id="steps" class="list">
    for at, step in steps.sorted_by(it => it.day) key at {
      <li>
        <span class="date">
          if step.day == 0 { "Today" } else { "{locale.date(office.date_in(step.day))}" }
        </span>
        <div>
          {instruction(step)}
          if step.product.apps().size > 1 { <small>{app_names(step.product.apps())}</small> }
          if move_condition(step, workstation) is some(condition) {
            <small class="condition">"Only after {condition}."</small>
          }
        </div>
        <Saving amount={step.saving()}/>
      </li>
    }
  </ul>
}

fn instruction(step: Step) -> Text {
  product = step.product.label
  match step.action {
    :cancel | :buy | :renew => "{step.action.label()} {product}"
    :stop_paying | :start_paying => "{step.action.label()} for {product}"
    :move_to(receiver) => "Move {product} to {receiver}"
    :move_from(giver) => "Move {product} from {giver}"
  }
}
