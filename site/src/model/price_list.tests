// This folder is a plain model of the whole page, for against_model.tests and sessions.tests to
// compare with. It repeats the rules on purpose, so that one slip can't change both. Its own copy
// of the catalog also checks the tables that the rules' claims take on trust.
import ../rules/catalog { App, Price, Prices, Product }

pub table apps_in(product: Product) -> List<App> {
  :all_access   => [:quill, :tally, :podium, :flowline, :gantry, :lumen, :stencil, :reel]
  :office_suite => [:quill, :tally, :podium]
  :planner_pack => [:tally, :flowline, :gantry]
  :pitch_kit    => [:podium, :flowline, :stencil]
  :press_pack   => [:quill, :lumen, :stencil]
  :studio_suite => [:lumen, :stencil, :reel]
  :quill        => [:quill]
  :tally        => [:tally]
  :podium       => [:podium]
  :flowline     => [:flowline]
  :gantry       => [:gantry]
  :lumen        => [:lumen]
  :stencil      => [:stencil]
  :reel         => [:reel]
}

// The bundles come first, and then a license for each application, in the same order.
pub const bundle_count = 6

pub const list_prices: List<Price> = [
  990, 180, 370, 340, 480, 590, 90, 110, 80, 150, 240, 260, 280, 320,
]

pub fn price_of(product: Product, prices: Prices) -> Price {
  prices.quotes.get(product) else list_prices[Int(product)]
}

pub fn price_of_all(products: [Product], prices: Prices) -> Int {
  products.sum(product => price_of(product, prices))
}
