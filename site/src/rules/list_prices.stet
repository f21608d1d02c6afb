// What the quotes are worth, next to list prices.
import ./advice { Advice, advise }
import ./catalog { Prices }
import ./machine { DaysAgo }

// How much more the recommended bill is than at list prices, which is negative if it's less. This
// takes the machines and not the filter, which might select others at list prices.
pub fn extra_over_list_prices(selected: [Advice], period: DaysAgo) -> Int {
  claim result == selected.sum(advice => advice.advised_cost())
    - selected.sum(advice => advise(advice.machine, period, Prices {}).advised_cost())

  selected.sum(advice => {
    advice.advised_cost() - advise(advice.machine, period, Prices {}).advised_cost()
  })
}
