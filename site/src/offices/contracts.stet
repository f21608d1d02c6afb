// Each product is bought under one yearly contract, which renews on the first of a month.
import time
import ../rules/catalog { Product }
import ../rules/machine { Seat }

table months_until_renewal(product: Product) -> Int {
  :office_suite        => 1
  :all_access          => 2
  :quill or :podium    => 3
  :studio_suite        => 4
  :tally               => 5
  :planner_pack        => 6
  :flowline or :gantry => 7
  :lumen or :stencil   => 9
  :pitch_kit           => 10
  :reel                => 11
  :press_pack          => 12
}

pub fn seats_for(products: [Product], today: time.Date) -> List<Seat> {
  products.map(product => {
    date = today.with_day(1).plus_months(months_until_renewal(product))
      else panic("the calendar has ended")
    Seat { product, renewal: time.days_between(today, date) }
  })
}

test "every contract renews on the first of a month, after today and within a year" {
  today = time.Date.parse(each("2027-01-01", "2027-03-01", "2027-12-31", "2028-02-29"))
    else panic("not a date")
  expect seats_for(Product.all, today).all(seat => 1 <= seat.renewal <= 366)
  expect seats_for(Product.all, today).all(seat => today.plus_days(seat.renewal)?.day == 1)
}
