// Finds the cheapest licenses and bundles for a set of applications.
import ./catalog { App, Prices, Product, includes }

pub fn covers(products: [Product], apps: [App]) -> Bool {
  apps.all(app => products.any(product => includes(product, app)))
}

// What `Prices.total` works out, for claims about lists of any length.
pub spec fn cost(products: [Product], prices: Prices) -> Int {
  products.sum(product => prices.price(product))
}

pub spec fn nothing_is_cheaper(cover: [Product], apps: [App], prices: Prices) -> Bool {
  every other: List<Product> {
    if covers(other, apps) { cost(cover, prices) <= cost(other, prices) }
  }
}

pub spec fn is_only_source(product: Product, app: App, products: [Product]) -> Bool {
  includes(product, app)
    and every other in products { other == product or not includes(other, app) }
}

// No product could be dropped, since each is there once and has an application to itself.
pub spec fn needs_every_product(cover: [Product], apps: [App]) -> Bool {
  every product in cover {
    cover.count_of(product) == 1 and any app in apps { is_only_source(product, app, cover) }
  }
}

// Nothing is free, so dropping a needless product would give a cheaper cover.
pub proof fn cheapest_needs_every_product(cover: List<Product>, apps: [App], prices: Prices) {
  require covers(cover, apps) and nothing_is_cheaper(cover, apps, prices)
  claim needs_every_product(cover, apps)

  prove every at in 0..cover.size { not covers(cover.without(at), apps) }
}

// The part of the cost that's for products which aren't held yet.
pub spec fn cost_to_buy(products: [Product], held: [Product], prices: Prices) -> Int {
  products.sum(product => if held.has(product) { 0 } else { prices.price(product) })
}

pub spec fn no_tie_buys_less(
  cover: [Product],
  apps: [App],
  held: [Product],
  prices: Prices,
) -> Bool {
  every other: List<Product> {
    if covers(other, apps) and cost(other, prices) == cost(cover, prices) {
      cost_to_buy(cover, held, prices) <= cost_to_buy(other, held, prices)
    }
  }
}

// If the seats that are held cost no more than the cover that was found, they are that cover.
pub proof fn tie_is_what_is_held(
  cover: List<Product>,
  held: List<Product>,
  apps: [App],
  prices: Prices,
) {
  require covers(cover, apps) and nothing_is_cheaper(cover, apps, prices)
  require no_tie_buys_less(cover, apps, held, prices)
  require covers(held, apps) and cost(held, prices) <= cost(cover, prices)
  claim is_permutation(held, cover)

  cheapest_needs_every_product(cover, apps, prices)
  cheapest_needs_every_product(held, apps, prices)

  // The tie went to what's held, and a held seat that the cover left out would be needless.
  prove every product in cover { held.has(product) }
  prove every product in held { cover.has(product) }
}

// Some product has to include the first application, so this tries each one that does, and covers
// what's left in the same way. Bundles overlap, so taking the best bargain first wouldn't do.
pub fn cheapest_cover(apps: [App], prices: Prices, held: [Product] = []) -> List<Product> {
  claim covers(result, apps)
  claim every product in result {
    any app in apps { includes(product, app) }
  }

  claim every product: Product { result.count_of(product) <= 1 }
  claim nothing_is_cheaper(result, apps, prices)
  claim no_tie_buys_less(result, apps, held, prices)

  first = apps.first() else return []
  var best: List<Product> = [:all_access]
  choices = Product.all.filter(product => includes(product, first))
  for at, product in choices {
    invariant every other: List<Product> {
      if covers(other, apps) and any tried in choices[..at] { other.has(tried) } {
        is_as_good(best, other, held, prices)
      }
    }

    rest = cheapest_cover(left_out(product, apps), prices, held: held)
    prove every other: List<Product> {
      if covers(other, apps) and other.has(product) {
        is_as_good([product] + rest, other, held, prices)
      }
    } by {
      beats_any_cover_with(product, rest, other, apps, held, prices)
    }

    // All Access is a choice as well as the first guess, and weighing it against itself is slow.
    candidate = [product] + rest
    if candidate != best and is_better(candidate, best, held, prices) { best = candidate }
  }

  prove every other: List<Product> {
    if covers(other, apps) {
      any tried in choices { other.has(tried) }
    }
  }

  best
}

// In a tie, the seats that are held win, since a change that saves nothing is only work.
fn is_better(cover: [Product], other: [Product], held: [Product], prices: Prices) -> Bool {
  claim result == not is_as_good(other, cover, held, prices)

  difference = prices.total(cover) - prices.total(other)
  if difference != 0 { return difference < 0 }
  total_to_buy(cover, held, prices) < total_to_buy(other, held, prices)
}

fn total_to_buy(products: [Product], held: [Product], prices: Prices) -> Int {
  claim result == cost_to_buy(products, held, prices)

  products.sum(product => if held.has(product) { 0 } else { prices.price(product) })
}

spec fn is_as_good(cover: [Product], other: [Product], held: [Product], prices: Prices) -> Bool {
  if cost(cover, prices) == cost(other, prices) {
    cost_to_buy(cover, held, prices) <= cost_to_buy(other, held, prices)
  } else {
    cost(cover, prices) < cost(other, prices)
  }
}

pub fn left_out(product: Product, apps: [App]) -> List<App> {
  apps.filter(app => not includes(product, app))
}

// Without the product, the other cover still covers what that leaves out, so `rest` is no worse.
proof fn beats_any_cover_with(
  product: Product,
  rest: List<Product>,
  other: List<Product>,
  apps: [App],
  held: [Product],
  prices: Prices,
) {
  require nothing_is_cheaper(rest, left_out(product, apps), prices)
  require no_tie_buys_less(rest, left_out(product, apps), held, prices)
  require covers(other, apps) and other.has(product)
  claim is_as_good([product] + rest, other, held, prices)

  if other.find(product) is some(at) { prove covers(other.without(at), left_out(product, apps)) }
}
