// A form for trying the prices that vendors have quoted. Nothing changes until it's applied.
import fields
import extra/data_table
import widgets/dialog
import ../rules/catalog { Prices, Product }
import ../rules/quote { Quote, is_mistake }
import ../state/office
import ./words { app_names, dollars }

data Row { product: Product, list_price: Int }
Row is fields.Fields

const rows = Product.all.map(product => Row { product, list_price: product.list_price })

pub view QuotesDialog(on.close) {
  // These are the fields' texts, since a quote couldn't tell a mistake from a blank.
  var texts = Product.all.map(product => text_in(office.prices, product))

  // The saved prices that the fields were last filled from.
  var unedited = office.prices
  live edited = Product.all.filter(it => is_edit(@texts[Int(it)], quote_in(@unedited, it)))

  // If another tab saves a quote, it shows here too, unless its field has been edited.
  task follow_saved_quotes {
    restart on office.prices

    for product in Product.all.filter(it => not @edited.has(it)) {
      if quote_in(office.prices, product) != quote_in(@unedited, product) {
        @texts[Int(product)] = text_in(office.prices, product)
      }
    }

    @unedited = office.prices
  }

  fn apply(entries: List<Quote?>) {
    office.change_quotes(Map.of(@edited, product => (product, entries[Int(product)]?.price)))
    on.close()
  }

  fn use_list_prices() {
    @texts.fill("")
    apply(List.filled(Product.all.size, none))
  }

  <dialog.AlertDialog class="quotes" aria-label="Renewal quotes" on.close={on.close()}>
    <h2>"Renewal quotes"</h2>
    <p class="muted">
      "Enter a yearly price for one seat, in whole dollars, from 1 to 9,999. A blank keeps the list price."
    </p>
    // Passing `form` puts a refusal beside its field.
    <form on.submit={apply(form)}>
      <QuoteTable texts={edit @texts}/>
      <footer>
        <button
          type="button"
          class="ghost"
          disabled={office.prices.quotes.is_empty()}
          on.click={use_list_prices()}
        >
          "Use list prices"
        </button>
        <button type="button" on.click={on.close()}>"Cancel"</button>
        <button class="primary">"Apply"</button>
      </footer>
    </form>
  </dialog.AlertDialog>
}

view QuoteTable(edit texts: List<Text>) {
  live columns = [
    data_table.column("product", "Product", sortable: false),
    data_table.column("list_price", "List price", sortable: false),
    data_table.column("quote", "Quote ($)", numeric: true, has_data: false),
  ]
  live table = data_table.table(rows, row => row.product.name, @columns)

  <data_table.Table class="prices" table={@table} label="Prices" cards={false}>
    view cell(row, field) {
      match field {
        "product" => <span data-tip={app_names(row.product.apps())}>{row.product.label}</span>
        "list_price" => "{dollars(row.list_price)}"
        else => <input
          name="entries[{Int(row.product)}]"
          inputmode="numeric"
          autocomplete="off"
          aria-label="Quote for {row.product.label}"
          class.mistake={is_mistake(@texts[Int(row.product)])}
          value={edit @texts[Int(row.product)]}
        />
      }
    }
  </data_table.Table>
}

fn quote_in(prices: Prices, product: Product) -> Quote? {
  prices.quotes.get(product).map(price => Quote { price })
}

fn text_in(prices: Prices, product: Product) -> Text {
  if quote_in(prices, product) is some(quote) { "{quote}" } else { "" }
}

fn is_edit(text: Str, saved: Quote?) -> Bool { is_mistake(text) or Quote.read(text) != saved }
