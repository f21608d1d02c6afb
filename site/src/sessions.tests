// Plays whole sessions on the page, and compares it with the model in model/ after each choice.
import test_tabs { BrowserTab, css, open_blank_tab, open_tab, wait }
import time
import ./helpers {
  apply_quote, choose, choose_minimum, choose_period, download, moves_line, status, toggle_moves,
  use_list_prices,
}
import ./model/best_advice { allowed_advice, saving }
import ./model/dashboard { Dashboard, Settings }
import ./model/selection { Selection }
import ./model/wording { money }
import ./offices/invent { invent_office }
import ./rules/advice { Verdict }
import ./rules/catalog { App, Price, Prices, Product }
import ./rules/machine { Department, Machine }

with test_tabs

const first_day = time.Date { year: 2027, month: 3, day: 1 }

type Choice =
  | period(Int)
  | minimum(Int?)
  | quote(Product, Price)
  | list_prices
  | switch
  | invent
  | example
  | reload
  | department(Department)
  | verdict(Verdict)
  | app(App)
  | brush(first_band: Int, last_band: Int)
  | combination(List<App>)
  | clear

fn make_choice(tab: BrowserTab, choice: Choice) {
  match choice {
    :period(days) => choose_period(tab, days)
    :minimum(least) => choose_minimum(tab, least.map(it => money(it)) else "Any")
    :quote(product, price) => apply_quote(tab, product.label, "{price}")
    :list_prices => use_list_prices(tab)
    :switch => toggle_moves(tab)
    :invent => tab.click("Invent another")
    :example => tab.click("Small example")
    :reload => tab.reload()
    :department(department) => choose(tab, department.label)
    :verdict(verdict) => tab.click(css("#departments .legend button:has(.{verdict.name})"))
    :app(app) => choose(tab, app.label)
    :brush(first_band, last_band) => {
      tab.type("Start of range", "{first_band}")
      tab.type("End of range", "{last_band + 1}")
    }
    :combination(apps) =>
      tab.click(css("#combinations [aria-label='{apps.map(app => app.label).join(", ")}']"))
    :clear => tab.click("Clear all")
  }
}

// Makes the same choice in the model.
fn follow(choice: Choice, edit settings: Settings, edit selection: Selection) {
  if choice is :invent | :example | :reload | :clear { selection = Selection {} }
  match choice {
    :period(days) => settings.period = days
    :minimum(least) => settings.minimum = least
    :quote(product, price) => settings.prices.quotes[product] = price
    :list_prices => settings.prices = Prices {}
    :switch => settings.moves_seats = not settings.moves_seats
    :invent => {
      settings.seed += 1
      settings.is_example = false
    }
    :example => settings.is_example = true
    :department(department) => selection.departments.push(department)
    :verdict(verdict) => selection.verdicts.push(verdict)
    :app(app) => selection.apps.push(app)
    :brush(first_band, last_band) => selection.bands = (first_band, last_band)
    :combination(apps) => selection.combination = apps
    :reload | :clear => {}
  }
}

fn compare(tab: BrowserTab, model: Dashboard) {
  // A session that selected nothing would agree with any model.
  expect not model.selected.is_empty()

  expect status(tab).starts_with("{model.selected.size} of {model.settings.office_size()} ")
  expect tab.texts(css("#figures dd")) == model.summary_figures()
  expect tab.texts(css("#periods small")) == model.period_savings()
  expect tab.texts(css("#quotes-worth")) == model.quotes_worth()
  expect tab.texts(css(".plot")) == model.histogram()
  expect tab.texts(css("#applications .figure")) == model.application_figures()
  expect tab.texts(css("#departments .figure")) == model.department_savings()
  expect tab.texts(css("#departments .legend button")) == model.verdict_counts()
  expect tab.texts(css("#combinations .count")) == model.combination_counts()
  expect tab.texts(css("#combinations .price")) == model.combination_prices()
  expect tab.texts(css("#spending .line small")) == model.seat_prices()
  expect tab.texts(css("#spending .line:not(.chart-head) .figure")) == model.spending_figures()
  expect moves_line(tab) == model.moves_line()
  expect tab.texts(css("#renewals tbody tr")) == model.renewal_rows()
  expect stair_tips(tab) == model.stair_tips()
  expect tab.texts(css("#workstations tbody tr")) == model.workstation_rows()

  lines = model.download_lines()
  expect tab.is_disabled("Download the plan") == lines.is_empty()
  if lines.is_empty() { return }
  file = download(tab)
  expect (file.file_name, file.lines()) == (model.file_name(), lines)
}

// A narrow stair hides its figure, but each has a tip. The zero line comes before them.
fn stair_tips(tab: BrowserTab) -> List<Text> {
  List.filled_by(
    tab.count(css(".stair")),
    at => tab.attribute(css(".stair:nth-child({at + 2})"), "data-tip") else panic("it has no tip"),
  )
}

fn play(tab: BrowserTab, choices: [Choice], today: time.Date = first_day) {
  var settings = Settings { today }, selection = Selection {}
  for choice in choices {
    make_choice(tab, choice)
    follow(choice, edit settings, edit selection)
    compare(tab, Dashboard(settings, selection))
  }
}

test "each kind of selection agrees with the model, through changes of period and office" {
  set_time_limit(120s)
  play(open_tab("/"), [
    :app(:reel), :app(:gantry), :brush(5, 9), :period(180), :department(:marketing),
    :department(:operations),
    :invent, :verdict(:unknown), :verdict(:unlicensed), :period(30),
    :clear, :combination([:quill, :tally]), :period(365), :reload,
  ])
}

test "quotes that make covers tie agree with the model" {
  set_time_limit(120s)
  play(open_tab("/"), [
    :quote(:office_suite, 200), :quote(:planner_pack, 390), :quote(:press_pack, 540),
    :verdict(:trim), :example, :invent, :period(60), :list_prices,
  ])
}

test "quotes that make bundles overlap, and the lowest and highest, agree with the model" {
  set_time_limit(120s)
  play(open_tab("/"), [
    :quote(:pitch_kit, 60), :quote(:planner_pack, 70), :quote(:press_pack, 80),
    :quote(:office_suite, 9_999), :invent, :reload, :quote(:all_access, 1),
  ])
}

test "the dates agree with the model on a leap day, in a place where March hasn't begun" {
  set_time_limit(120s)
  tab = open_blank_tab()
  tab.set_time_zone("Pacific/Honolulu")
  wait(24h * 366)
  tab.visit("/")
  play(tab, [:period(30), :example], today: time.Date { year: 2028, month: 2, day: 29 })
}

// One machine in the third office used to be told to buy a bundle early at these prices.
test "two new bundles that share an application are bought on the model's days" {
  set_time_limit(120s)
  play(open_tab("/"), [:invent, :invent, :quote(:tally, 100), :quote(:office_suite, 60)])
}

test "the switch agrees with the model, through changes of selection, quotes and office" {
  set_time_limit(120s)
  play(open_tab("/"), [
    :switch, :department(:engineering), :period(30), :switch, :quote(:flowline, 40), :switch,
    :invent, :reload, :switch,
  ])
}

test "each minimum agrees with the model, through changes of selection, quotes and office" {
  set_time_limit(120s)
  play(open_tab("/"), [
    :minimum(25), :quote(:office_suite, 150), :minimum(50), :minimum(100), :verdict(:keep),
    :department(:operations), :period(30), :invent, :switch, :reload, :minimum(none),
  ])
}

fn total(machines: [Machine], period: Int) -> Text {
  saved = machines.sum(machine => saving(allowed_advice(machine, period, Prices {})[0].steps))
  "${saved.with_commas()}"
}

test "the full office shows the model's savings, before and after it's narrowed" {
  machines = invent_office(1, first_day)
  tab = open_tab("/")
  expect tab.texts(css("#periods small"))
    == [30, 60, 90, 180, 365].map(days => total(machines, days))

  choose(tab, "Marketing")
  choose(tab, "Reel")
  tab.type("Start of range", "7")
  chosen = machines.filter(machine => {
    has_idle_reel = machine.installs.any(it => it.app == :reel and it.launches.all(day => day > 90))
    machine.department == :marketing and machine.last_report <= 14 and has_idle_reel
  })

  expect status(tab) == "{chosen.size} of 240 workstations · saves {total(chosen, 90)} a year"
}
