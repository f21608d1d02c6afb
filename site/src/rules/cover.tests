import ./catalog { App, Price, Prices, Product }

fn at_list_price(apps: [App]) -> List<Product> { cheapest_cover(apps, Prices {}) }

test "nothing is bought for no applications" { expect at_list_price([]) == [] }

test "single licenses win until a bundle is cheaper" {
  expect at_list_price([:quill, :podium]) == [:quill, :podium]
  expect at_list_price([:quill, :tally]) == [:office_suite]
  expect at_list_price(App.all) == [:all_access]
}

test "two bundles may overlap" {
  expect at_list_price([:quill, :tally, :podium, :flowline, :stencil])
    == [:office_suite, :pitch_kit]
}

test "the best bargain isn't always part of the cheapest cover" {
  // Office Suite has the lowest price for each application, but with Planner Pack it comes to $550.
  cover = at_list_price([:quill, :tally, :podium, :flowline, :gantry])
  expect cover == [:quill, :planner_pack, :podium]
  expect Prices {}.total(cover) == 540
}

test "a quote can change the answer" {
  var prices = Prices {}
  prices.quotes[:studio_suite] = 250
  expect cheapest_cover([:lumen], prices) == [:studio_suite]
}
