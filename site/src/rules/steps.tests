import ./catalog { App, Prices, Product }
import ./machine { Seat }

fn described(cover: [Product], seats: [(Product, Int)], used: [App]) -> List<Text> {
  if not covers(cover, used) { panic("the test's cover leaves something out") }
  held = seats.map(((product, renewal)) => Seat { product, renewal })
  steps_to(cover, held, used, Prices {}).map(
    step => "{step.action.label().lower_ascii()} {step.product.name} on {step.day}: {step.saving()}"
  )
}

test "a seat is canceled on its own renewal day" {
  expect described([:quill], [(:quill, 30), (:reel, 200)], [:quill])
    == ["renew quill on 30: 0", "cancel reel on 200: 320"]
}

test "a bundle is bought when the first of the seats that it replaces runs out" {
  expect described([:office_suite], [(:tally, 150), (:quill, 40)], [:quill, :tally])
    == ["cancel tally on 150: 110", "cancel quill on 40: 90", "buy office_suite on 40: -180"]
}

test "an application that has two seats is licensed until the later one runs out" {
  steps = described([:tally], [(:office_suite, 20), (:planner_pack, 90)], [:tally])
  expect steps.last() == "buy tally on 90: -110"
}

test "an application that a renewed seat includes doesn't hurry a purchase" {
  steps = described(
    [:office_suite, :pitch_kit],
    [(:office_suite, 10), (:flowline, 80), (:stencil, 120)],
    [:quill, :tally, :podium, :flowline, :stencil],
  )
  expect steps.last() == "buy pitch_kit on 80: -340"
}

test "an application that's used without a seat is bought today" {
  expect described([:lumen], [], [:lumen]) == ["buy lumen on 0: -260"]
}

test "a second seat of the same product is canceled" {
  expect described([:quill], [(:quill, 30), (:quill, 60)], [:quill])
    == ["renew quill on 30: 0", "cancel quill on 60: 90"]
}

test "an application that two new bundles share only hurries one of them" {
  seats = [(Product.podium, 10), (Product.planner_pack, 80), (Product.press_pack, 120)]
  steps =
    described([:office_suite, :pitch_kit], seats, [:quill, :tally, :podium, :flowline, :stencil])
  expect steps[3..] == ["buy office_suite on 10: -180", "buy pitch_kit on 80: -340"]
}

test "a new bundle waits while an earlier purchase covers the application that they share" {
  seats: List<(Product, Int)> = [(:podium, 100), (:tally, 200), (:press_pack, 300)]
  covers_in_each_order: List<List<Product>> = [
    [:office_suite, :pitch_kit],
    [:pitch_kit, :office_suite],
  ]
  for cover in covers_in_each_order {
    steps = described(cover, seats, [:quill, :tally, :podium, :flowline, :stencil])
    expect steps[3..].sorted() == ["buy office_suite on 200: -180", "buy pitch_kit on 0: -340"]
  }
}

test "a purchase takes over a shared application on the day that it lapses, but not a day later" {
  (flowline_lapses, suite_bought) = each((99, 200), (100, 200), (101, 100))
  steps = described(
    [:office_suite, :pitch_kit],
    [(:podium, 100), (:flowline, flowline_lapses), (:tally, 200), (:press_pack, 300)],
    [:quill, :tally, :podium, :flowline, :stencil],
  )
  expect steps[4..]
    == ["buy office_suite on {suite_bought}: -180", "buy pitch_kit on {flowline_lapses}: -340"]
}
