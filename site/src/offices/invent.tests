import time
import ../rules/advice { Verdict, advise }
import ../rules/catalog { Prices }

const today = time.Date { year: 2027, month: 1, day: 8 }

test "a seed always gives the same office, and another seed gives another" {
  expect invent_office(1, today) == invent_office(1, today)
  expect invent_office(1, today) != invent_office(2, today)
}

test "machines have their own names, and log no launch after their last report" {
  machines = invent_office(each(1..4), today)
  expect Set.of(machines.map(machine => machine.name)).size == 240
  expect Set.of(machines.map(machine => machine.owner)).size == 240
  for machine in machines {
    for install in machine.installs {
      expect install.launches.all(day => machine.last_report <= day <= days_logged)
    }
  }
}

test "the first office has every verdict" {
  verdicts = invent_office(1, today).map(machine => advise(machine, 90, Prices {}).verdict)
  expect Verdict.all.all(verdict => verdicts.has(verdict))
}
