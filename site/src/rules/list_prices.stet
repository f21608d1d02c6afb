// What the quotes are worth, next to list prices.
import ./advice { Advice, MinimumSaving, advise }
import ./catalog { Prices, Product }
import ./cover { cost }
import ./machine { DaysAgo, Machine }

// How much more the recommended bill is than at list prices, which is negative if it's less. This
// takes the machines and not the filter, which might select others at list prices.
pub fn extra_over_list_prices(selected: [Advice], period: DaysAgo, minimum: MinimumSaving) -> Int {
  claim result
    == selected.sum(advice => advice.advised_cost())
      - selected.sum(advice => advise(advice.machine, period, Prices {}, minimum: minimum).advised_cost())

  selected.sum(advice => {
    advice.advised_cost() - advise(advice.machine, period, Prices {}, minimum: minimum).advised_cost()
  })
}

// With no minimum, discounts never make a machine's bill look dearer, and rises never make it look cheaper.
pub proof fn bill_follows_prices(machine: Machine, period: DaysAgo, low: Prices, high: Prices) {
  require every product: Product { low.price(product) <= high.price(product) }
  claim advise(machine, period, low).advised_cost() <= advise(machine, period, high).advised_cost()

  // The cover for the high prices costs no more at the low ones, so neither does the cheapest.
  dear = advise(machine, period, high)
  prove cost(dear.cover, low) <= cost(dear.cover, high)
}
