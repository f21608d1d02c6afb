// What's spent on each license and bundle, now and as recommended.
import ../rules/catalog { Product }
import ../rules/totals { Bill }
import ../state/office
import ../state/selection
import ./dots { DotHeadings, Dots }
import ./panel { Panel }
import ./quotes { QuotesDialog }
import ./scale { percent }
import ./words { dollars }

pub view Spending() {
  live bills = Product.all.map(product => selection.bill.for_product(product))
  live most = @bills.map(bill => max(bill.current_cost(), bill.advised_cost())).max() else 0

  <Panel
    id="spending"
    title="Where the money goes"
    hint="Yearly spending on each bundle and license, for the selected machines."
  >
    view button() { <QuotesButton/> }
    <div class="lines">
      <div class="chart-head line">
        <span>"Price of a seat"</span>
        <span class="includes" aria-hidden="true"><DotHeadings/></span>
        <span class="legend">
          <span><i class="swatch current"></i>"Now"</span>
          <span><i class="swatch used"></i>"Recommended"</span>
        </span>
        <span class="figure">"Seats"</span>
      </div>
      for at, product in Product.all key product {
        <ProductRow product={product} bill={@bills[at]} most={@most}/>
      }
    </div>
  </Panel>
}

view QuotesButton() {
  var is_open = false
  live count = office.prices.quotes.size

  <button on.click={@is_open = true}>
    if @count == 0 { "Try a quote" } else { "Edit {@count.with_noun("quote", "quotes")}" }
  </button>
  if @is_open { <QuotesDialog on.close={@is_open = false}/> }
}

view ProductRow(product: Product, bill: Bill, most: Int) {
  <div id="spending-{product.name}" class="line" class.muted={bill.steps.is_empty()}>
    <span>
      <b>{product.label}</b> " "
      <small class="muted">{dollars(office.prices.price(product))}</small>
    </span>
    <span class="includes"><Dots apps={product.apps()}/></span>
    <span class="bars">
      <span class="track">
        <i class="current" style.width="{percent(bill.current_cost(), most)}%"></i>
      </span>
      <span class="track">
        <i class="used" style.width="{percent(bill.advised_cost(), most)}%"></i>
      </span>
    </span>
    <Change from={dollars(bill.current_cost())} to={dollars(bill.advised_cost())}/>
    <Change from="{bill.current_seats()}" to="{bill.advised_seats()}"/>
  </div>
}

view Change(from: Str, to: Str) {
  <span class="figure"><span class="muted">"{from} → "</span>{to}</span>
}
