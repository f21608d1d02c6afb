// The running total as a staircase, which is flat between renewals since nothing is saved then.
import locale
import time
import ../rules/totals { Renewal }
import ../state/office
import ./scale { percent }
import ./words { dollars }

// A year and a month, which gives the last renewal a step to stand on.
const days_shown = 396

pub view SavingsChart(renewals: List<Renewal>) {
  live totals = [0] + renewals.map(renewal => renewal.saved_so_far)
  live floor = @totals.min() else 0
  live span = (@totals.max() else 0) - @floor

  <div class="chart" role="img" aria-label="Savings so far, at each renewal in the table below">
    <div class="stairs">
      <div class="zero" style.bottom="{percent(-@floor, @span)}%"></div>
      for at, renewal in renewals {
        until = renewals.get(at + 1)?.day else days_shown
        <Stair renewal={renewal} until={until} floor={@floor} span={@span}/>
      }
    </div>
    <Months/>
  </div>
}

view Stair(renewal: Renewal, until: Int, floor: Int, span: Int) {
  live total = renewal.saved_so_far
  live change = renewal.bill.saving()

  <div
    class="stair"
    style.left="{percent(renewal.day, days_shown)}%"
    style.right="{percent(days_shown - until, days_shown)}%"
    data-tip="{locale.date(office.date_in(renewal.day))}: {dollars(@change)}, making {dollars(@total)} so far"
  >
    <i
      class="total"
      class.loss={@total < 0}
      style.bottom="{percent(min(@total, 0) - floor, span)}%"
      style.height="{percent(@total.abs(), span)}%"
    ></i>
    <i
      class="change"
      class.loss={@change < 0}
      style.bottom="{percent(min(@total, @total - @change) - floor, span)}%"
      style.height="{percent(@change.abs(), span)}%"
    ></i>
    <b style.bottom="{percent(max(@total, 0) - floor, span)}%">{dollars(@total)}</b>
  </div>
}

view Months() {
  <div class="months">
    for ahead in 1..=12 {
      first = office.today.with_day(1).plus_months(ahead) else continue
      <span style.left="{percent(time.days_between(office.today, first), days_shown)}%">
        {locale.date(first, :short_month)}
      </span>
    }
  </div>
}
