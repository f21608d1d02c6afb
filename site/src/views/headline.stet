// The total saving, and the period, minimum and quotes that it rests on.
import ../rules/list_prices { extra_over_list_prices }
import ../rules/totals { Bill }
import ../state/office { Minimum, Period }
import ../state/selection
import ./words { dollars }

pub view Headline() {
  live saving = selection.bill.saving()
  live unknown = selection.advice.filter(advice => advice.verdict == :unknown)

  <section class="headline" aria-label="Summary">
    <div>
      <h2 id="total">
        if selection.advice.is_empty() {
          "No workstations match"
        } else if @saving > 0 {
          "Stop paying " <strong>{dollars(@saving)}</strong> " a year"
        } else if @saving < 0 {
          "Budget " <strong class="extra">{dollars(-@saving)}</strong> " more a year"
        } else {
          "Nothing to save here"
        }
      </h2>
      <dl id="figures">
        <div><dt>"If all seats renew"</dt><dd>{dollars(selection.bill.current_cost())}</dd></div>
        <div><dt>"As recommended"</dt><dd>{dollars(selection.bill.advised_cost())}</dd></div>
        <div>
          <dt>"Left on {@unknown.size.with_noun("unknown machine", "unknown machines")}"</dt>
          <dd>{dollars(Bill.before_moves(@unknown).current_cost())}</dd>
        </div>
      </dl>
      if not office.prices.quotes.is_empty() {
        <div class="comparison">
          if not selection.advice.is_empty() { <QuotesWorth/> }
        </div>
      }
    </div>
    <div class="pickers">
      <PeriodPicker/>
      <MinimumPicker/>
    </div>
  </section>
}

view QuotesWorth() {
  live extra = extra_over_list_prices(selection.advice, office.period.days, office.minimum.dollars)

  <p id="quotes-worth">
    "With your quotes, the recommended bill is "
    if @extra < 0 {
      <b>"{dollars(-@extra)} less"</b> " than"
    } else if @extra > 0 {
      <b>"{dollars(@extra)} more"</b> " than"
    } else {
      <b>"the same"</b> " as"
    }
    " at list prices."
  </p>
}

view PeriodPicker() {
  <div class="picker">
    <p id="period-label">"Keep whatever was launched in the last…"</p>
    <div id="periods" class="options" role="group" aria-labelledby="period-label">
      for period in Period.all {
        selected = selection.filter.select_advice(office.advice_by_period[Int(period)])
        <button
          class="plain"
          aria-pressed={period == office.period}
          on.click={office.choose_period(period)}
        >
          <b>"{period.days} days"</b>
          <small>{dollars(Bill.before_moves(selected).saving())}</small>
        </button>
      }
    </div>
    <small>"Under each is its yearly saving. A longer period protects rare use."</small>
  </div>
}

view MinimumPicker() {
  <div class="picker inline">
    <p id="minimum-label">"Smallest saving worth a change"</p>
    <div id="minimums" class="options" role="group" aria-labelledby="minimum-label">
      for minimum in Minimum.all {
        <button
          class="plain"
          aria-pressed={minimum == office.minimum}
          on.click={office.choose_minimum(minimum)}
        >
          <b>{minimum.label}</b>
        </button>
      }
    </div>
  </div>
}
