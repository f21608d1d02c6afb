// Every machine as a square, in its department's row.
import ../rules/advice { Verdict }
import ../rules/filter { Filter }
import ../rules/machine { Department }
import ../rules/totals { Bill }
import ../state/office
import ../state/selection
import ./panel { Panel }
import ./words { dollars, meaning }

pub view Departments() {
  <Panel
    id="departments"
    title="Departments"
    hint="A square for each workstation, and the yearly saving."
  >
    <div class="choices" class.has-choice={not selection.filter.departments.is_empty()}>
      for department in Department.all { <DepartmentRow department={department}/> }
    </div>
    <VerdictLegend/>
  </Panel>
}

// Each row follows the other charts and ignores this one, so it shows what a click would add.
view DepartmentRow(department: Department) {
  live filter = Filter { ..selection.filter, departments: [department] }
  live members = office.advice.filter(advice => advice.machine.department == department)

  if @members.is_empty() { return }
  <button
    class="plain choice"
    aria-pressed={selection.filter.departments.has(department)}
    on.click={selection.toggle_department(department)}
  >
    <b>{department.label}</b>
    <span class="squares">
      for advice in @members.sorted_by(it => Int(it.verdict)) key advice.machine.name {
        <i class="swatch {advice.verdict.name}" class.left-out={not @filter.matches(advice)}></i>
      }
    </span>
    <span class="figure">
      {dollars(Bill.before_moves(@filter.select_advice(@members)).saving())}
    </span>
  </button>
}

view VerdictLegend() {
  live fleet = Filter { ..selection.filter, verdicts: [] }.select_advice(office.advice)

  <div class="legend" role="group" aria-label="Advice">
    for verdict in Verdict.all {
      <button
        class="plain"
        data-tip={meaning(verdict, office.minimum.dollars)}
        aria-pressed={selection.filter.verdicts.has(verdict)}
        on.click={selection.toggle_verdict(verdict)}
      >
        <i class="swatch {verdict.name}"></i>
        "{verdict.label} "
        <span>"{@fleet.count(advice => advice.verdict == verdict)}"</span>
      </button>
    }
  </div>
}
