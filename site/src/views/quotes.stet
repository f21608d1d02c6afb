// A form for trying the prices that vendors have quoted. Nothing changes until it's applied.
import fields
import extra/data_table
import widgets/dialog
import ../rules/catalog { Product }
import ../rules/quote { QuoteEntry, QuoteField }
import ../state/office
import ./words { app_names, dollars }

data Row { product: Product, list_price: Int }
Row is fields.Fields

const rows = Product.all.map(product => Row { product, list_price: product.list_price })

pub view QuotesDialog(on.close) {
  var quote_fields = Map.of(Product.all, it => (it, QuoteField(office.saved_quote(it))))

  task follow_saved_quotes {
    restart on office.prices

    for product in Product.all { @quote_fields[product].follow(office.saved_quote(product)) }
  }

  fn apply(entries: List<QuoteEntry>) {
    office.change_quotes(entries.filter(it => it.quote != @quote_fields[it.product].saved))
    on.close()
  }

  // This drops just the quotes that this tab has heard of, whatever has been typed.
  fn use_list_prices() {
    quoted = office.prices.quotes.keys()
    office.change_quotes(quoted.map(product => QuoteEntry { product, quote: none }))
    on.close()
  }

  <dialog.AlertDialog class="quotes" aria-label="Renewal quotes" on.close={on.close()}>
    <h2>"Renewal quotes"</h2>
    <p class="muted">
      "Enter a yearly price for one seat, in whole dollars, from 1 to 9,999. A blank keeps the list price."
    </p>
    // `form` reads the entries. If one is a mistake, it puts a refusal there and calls nothing.
    <form on.submit={apply(form)}>
      <QuoteTable quote_fields={edit @quote_fields}/>
      <footer>
        <button
          type="button"
          class="ghost"
          disabled={office.prices.quotes.is_empty()}
          on.click={use_list_prices()}
        >
          "Use list prices"
        </button>
        <button type="button" on.click={on.close()}>"Cancel"</button>
        <button class="primary">"Apply"</button>
      </footer>
    </form>
  </dialog.AlertDialog>
}

view QuoteTable(edit quote_fields: Map<Product, QuoteField>) {
  live columns = [
    data_table.column("product", "Product", sortable: false),
    data_table.column("list_price", "List price", sortable: false),
    data_table.column("quote", "Quote ($)", numeric: true, has_data: false),
  ]
  live table = data_table.table(rows, row => row.product.name, @columns)

  <data_table.Table class="prices" table={@table} label="Prices" cards={false}>
    view cell(row, field) {
      match field {
        "product" => <span data-tip={app_names(row.product.apps())}>{row.product.label}</span>
        "list_price" => "{dollars(row.list_price)}"
        else => <QuoteInput product={row.product} field={edit @quote_fields[row.product]}/>
      }
    }
  </data_table.Table>
}

view QuoteInput(product: Product, edit field: QuoteField) {
  <input type="hidden" name="entries[{Int(product)}].product" value={product.name}/>
  <input
    name="entries[{Int(product)}].quote"
    inputmode="numeric"
    autocomplete="off"
    aria-label="Quote for {product.label}"
    class.mistake={@field.is_mistake()}
    value={edit @field.text}
  />
}
