// Finds the cheapest licenses and bundles for a set of applications.
import ./catalog { App, Prices, Product, includes }

pub fn covers(products: [Product], apps: [App]) -> Bool {
  apps.all(app => products.any(product => includes(product, app)))
}

// What `Prices.total` works out, for claims about lists of any length.
pub spec fn cost(products: [Product], prices: Prices) -> Int {
  products.sum(product => prices.price(product))
}

pub spec fn nothing_is_cheaper(cover: [Product], apps: [App], prices: Prices) -> Bool {
  every other: List<Product> {
    if covers(other, apps) { cost(cover, prices) <= cost(other, prices) }
  }
}

// Some product has to include the first application, so this tries each one that does, and covers
// what's left in the same way. Bundles overlap, so taking the best bargain first wouldn't do.
pub fn cheapest_cover(apps: [App], prices: Prices) -> List<Product> {
  claim covers(result, apps)
  claim nothing_is_cheaper(result, apps, prices)

  first = apps.first() else return []
  var best: List<Product> = [:all_access]
  choices = Product.all.filter(product => includes(product, first))
  for at, product in choices {
    invariant every other: List<Product> {
      if covers(other, apps) and any tried in choices[..at] { other.has(tried) } {
        cost(best, prices) <= cost(other, prices)
      }
    }

    rest = cheapest_cover(left_out(product, apps), prices)
    prove every other: List<Product> {
      if covers(other, apps) and other.has(product) {
        prices.price(product) + cost(rest, prices) <= cost(other, prices)
      }
    } by {
      beats_any_cover_with(product, rest, other, apps, prices)
    }

    candidate = [product] + rest
    if prices.total(candidate) < prices.total(best) { best = candidate }
  }

  prove every other: List<Product> {
    if covers(other, apps) {
      any tried in choices { other.has(tried) }
    }
  }

  best
}

pub fn left_out(product: Product, apps: [App]) -> List<App> {
  apps.filter(app => not includes(product, app))
}

// Without the product, the other cover still covers what that leaves out, so `rest` is no dearer.
proof fn beats_any_cover_with(
  product: Product,
  rest: List<Product>,
  other: List<Product>,
  apps: [App],
  prices: Prices,
) {
  require nothing_is_cheaper(rest, left_out(product, apps), prices)
  require covers(other, apps) and other.has(product)
  claim prices.price(product) + cost(rest, prices) <= cost(other, prices)

  if other.find(product) is some(at) { prove covers(other.without(at), left_out(product, apps)) }
}
