import ./steps { Step }

const bill = Bill {
  steps: [
    Step { action: :cancel, product: :tally, day: 150, price: 110 },
    Step { action: :renew, product: :reel, day: 150, price: 320 },
    Step { action: :cancel, product: :quill, day: 40, price: 90 },
    Step { action: :buy, product: :office_suite, day: 40, price: 180 },
    Step { action: :cancel, product: :reel, day: 200, price: 320 },
  ],
}

test "savings are totaled by day, and a day on which a bundle is bought may cost more" {
  expect bill.by_day().map(it => (it.day, it.bill.saving(), it.saved_so_far))
    == [(40, -90, -90), (150, 110, 20), (200, 320, 340)]
  expect (bill.current_cost(), bill.advised_cost(), bill.saving()) == (840, 500, 340)
}

test "a product's bill has only its own seats" {
  reel = bill.for_product(:reel)
  expect reel.steps.map(step => step.action) == [:renew, :cancel]
  expect (reel.current_seats(), reel.advised_seats()) == (2, 1)
}

test "a seat that moves is counted as the cancellation or the purchase would have been" {
  seat = Step { action: :renew, product: :reel, day: 40, price: 320 }
  given = Bill {
    steps: [Step { ..seat, action: :move_to("B") }, Step { ..seat, action: :stop_paying }],
  }

  received = Bill {
    steps: [Step { ..seat, action: :move_from("A") }, Step { ..seat, action: :start_paying }],
  }

  expect (given.current_seats(), given.advised_seats()) == (1, 0)
  expect (received.current_seats(), received.advised_seats()) == (0, 1)
}

test "no machines have no renewals" { expect Bill.before_moves([]).by_day() == [] }

test "a payment that starts cancels out one that stops, but only for the same product" {
  changes = Bill {
    steps: [
      Step { action: :start_paying, product: :quill, day: 40, price: 90 },
      Step { action: :stop_paying, product: :tally, day: 40, price: 110 },
      Step { action: :stop_paying, product: :quill, day: 40, price: 90 },
      Step { action: :start_paying, product: :quill, day: 40, price: 90 },
      Step { action: :cancel, product: :quill, day: 40, price: 90 },
    ],
  }.changes()

  expect changes == Changes { canceled: [:quill], bought: [], started: [:quill], stopped: [:tally] }
}
