// The applications, and the licenses and bundles that are sold for them. All are invented.

pub table App | label: Str | purpose: Str {
  quill       | "Quill"    | "Documents"
  tally       | "Tally"    | "Spreadsheets"
  podium      | "Podium"   | "Slides"
  flowline    | "Flowline" | "Diagrams"
  gantry      | "Gantry"   | "Projects"
  lumen       | "Lumen"    | "Photos"
  stencil     | "Stencil"  | "Illustration"
  reel        | "Reel"     | "Video"
}

// What one seat costs for a year, in whole dollars.
pub type Price = Int where 1 <= it <= 9_999, "Enter whole dollars, from 1 to 9,999."

pub table Product | label: Str     | list_price: Price {
  all_access      | "All Access"   | 990
  office_suite    | "Office Suite" | 180
  planner_pack    | "Planner Pack" | 370
  pitch_kit       | "Pitch Kit"    | 340
  press_pack      | "Press Pack"   | 480
  studio_suite    | "Studio Suite" | 590
  quill           | "Quill"        | 90
  tally           | "Tally"        | 110
  podium          | "Podium"       | 80
  flowline        | "Flowline"     | 150
  gantry          | "Gantry"       | 240
  lumen           | "Lumen"        | 260
  stencil         | "Stencil"      | 280
  reel            | "Reel"         | 320
}

pub table includes(product: Product, app: App) -> Bool {
  :all_access   | _                                => true
  :office_suite | :quill or :tally or :podium      => true
  :planner_pack | :tally or :flowline or :gantry   => true
  :pitch_kit    | :podium or :flowline or :stencil => true
  :press_pack   | :quill or :lumen or :stencil     => true
  :studio_suite | :lumen or :stencil or :reel      => true
  :quill        | :quill                           => true
  :tally        | :tally                           => true
  :podium       | :podium                          => true
  :flowline     | :flowline                        => true
  :gantry       | :gantry                          => true
  :lumen        | :lumen                           => true
  :stencil      | :stencil                         => true
  :reel         | :reel                            => true
  _             | _                                => false
}

pub fn Product.apps(self) -> List<App> { App.all.filter(app => includes(self, app)) }

// A product costs its list price, unless the vendor has quoted another.
pub data Prices { quotes: Map<Product, Price> = Map() }

pub fn Prices.price(self, product: Product) -> Price {
  @quotes.get(product) else product.list_price
}

pub fn Prices.total(self, products: [Product]) -> Int { products.sum(product => @price(product)) }

test "each application is sold alone, under its own name" (app: App) {
  expect Product.all.any(product => product.apps() == [app] and product.label == app.label)
}

test "a quote replaces the list price of its own product only" {
  var prices = Prices {}
  prices.quotes[:quill] = 75
  expect prices.total([:quill, :tally]) == 75 + 110
}
