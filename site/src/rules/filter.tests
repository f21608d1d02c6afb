import time
import ../offices/example { example_office }
import ./advice { advise }
import ./age { Brush }
import ./catalog { Prices }

const idle = Brush.between(:days_120, :not_in_log)

fn selected(filter: Filter) -> Text {
  machines = example_office(time.Date { year: 2027, month: 1, day: 8 })
  fleet = machines.map(machine => advise(machine, 90, Prices {}))
  filter.select_advice(fleet).map(advice => advice.machine.name).join(" ")
}

expect selected(Filter {}) == "SAL-01 SAL-02 DES-01 DES-02 ENG-01 FIN-01 FIN-02"

test "choices in one chart add up, and those in different charts narrow each other" {
  expect selected(Filter { departments: [:sales, :engineering] }) == "SAL-01 SAL-02 ENG-01"
  expect selected(Filter { departments: [:sales, :engineering], verdicts: [:switch] }) == "SAL-02"
}

test "a machine is selected once, however many of its installs match" {
  expect selected(Filter { apps: [:lumen, :reel] }) == "SAL-02 DES-01 DES-02"
  expect selected(Filter { apps: [:lumen, :reel], brush: idle }) == "SAL-02 DES-01"
}

test "an application and a brush have to match the same install" {
  expect selected(Filter { brush: idle }) == "SAL-02 DES-01 FIN-02"
  expect selected(Filter { brush: idle, apps: [:lumen] }) == "SAL-02"
}

test "an unknown machine is found by what's installed, and not by what's used" {
  expect selected(Filter { apps: [:reel] }) == "SAL-02 DES-01 DES-02"
  expect selected(Filter { combination: some([]) }) == ""
}

test "a combination has to match exactly" {
  expect selected(Filter { combination: some([:quill, :tally]) }) == "FIN-01 FIN-02"
}
