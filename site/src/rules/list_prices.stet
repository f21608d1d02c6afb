// What the quotes are worth, next to list prices.
import ./advice { Advice, MinimumSaving, advise }
import ./catalog { Prices, Product }
import ./cover { cost }
import ./machine { DaysAgo, Machine }

// How much more the recommended bill is than at list prices, which is negative if it's less. This
// takes the machines and not the filter, which might select others at list prices.
pub fn extra_over_list_prices(selected: [Advice], period: DaysAgo, minimum: MinimumSaving) -> Int {
  claim result
    == selected.sum(advice => advice.advised_cost()) - selected.sum(
      advice => advise(advice.machine, period, Prices {}, minimum: minimum).advised_cost()
    )

  selected.sum(advice => {
    advice.advised_cost()
      - advise(advice.machine, period, Prices {}, minimum: minimum).advised_cost()
  })
}

// Lower prices raise a machine's bill by less than the minimum, and with no minimum they never do.
pub proof fn bill_follows_prices(
  machine: Machine,
  period: DaysAgo,
  low: Prices,
  high: Prices,
  minimum: MinimumSaving,
) {
  require every product: Product { low.price(product) <= high.price(product) }

  spec cheap = advise(machine, period, low, minimum: minimum)
  spec dear = advise(machine, period, high, minimum: minimum)
  claim if minimum == 0 {
    cheap.advised_cost() <= dear.advised_cost()
  } else {
    cheap.advised_cost() - dear.advised_cost() < minimum
  }

  // The cover for the high prices costs no more at the low ones, so neither does the cheapest.
  prove cost(dear.cover, low) <= cost(dear.cover, high)
}
