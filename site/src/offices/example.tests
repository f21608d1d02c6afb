import time
import ../rules/advice { advise }
import ../rules/catalog { Prices }

test "the example's savings are those that were worked out by hand" {
  machines = example_office(time.Date { year: 2027, month: 1, day: 8 })
  savings = [30, 90, 365].map(
    period => machines.map(machine => advise(machine, period, Prices {}).saving())
  )
  expect savings[0] == [0, 820, 330, 0, 0, 20, 240]
  expect savings[1] == [0, 820, 110, 0, -150, 20, 240]
  expect savings[2] == [0, 500, 0, 0, -150, 20, 0]
}
