// Plays whole sessions on the page, and compares its figures with the plain model after each
// choice.
import test_tabs { BrowserTab, css, open_blank_tab, open_tab, wait }
import time
import ./helpers {
  apply_quote, choose, choose_minimum, choose_period, download, moves_line, status, toggle_moves,
  use_list_prices,
}
import ./model/best_advice { Advice, allowed_advice, chosen_advice, saving }
import ./model/price_list { price_of, price_of_all }
import ./model/seat_moves { Move, office_moves, steps_after_moves }
import ./offices/example { example_office }
import ./offices/invent { invent_office }
import ./rules/advice { Verdict }
import ./rules/catalog { App, Price, Prices, Product }
import ./rules/machine { Department, Install, Machine }
import ./rules/steps { Action, Step }

with test_tabs

const first_day = time.Date { year: 2027, month: 3, day: 1 }
const periods = [30, 60, 90, 180, 365]
const band_ends = [0, 3, 7, 14, 30, 60, 90, 120, 180, 270, 365]

type Choice =
  | period(Int)
  | minimum(Int?)
  | quote(Product, Price)
  | list_prices
  | switch
  | invent
  | example
  | reload
  | department(Department)
  | verdict(Verdict)
  | app(App)
  | brush(first_band: Int, last_band: Int)
  | combination(List<App>)
  | clear

data Chosen {
  departments: List<Department> = [],
  verdicts: List<Verdict> = [],
  apps: List<App> = [],
  bands: (Int, Int)? = none,
  combination: List<App>? = none,
}

data Session {
  today: time.Date,
  is_example: Bool = false,
  seed: Int = 1,
  period: Int = 90,
  minimum: Int? = none,
  prices: Prices = Prices {},
  moves_seats: Bool = true,
  chosen: Chosen = Chosen {},
}

fn make_choice(tab: BrowserTab, choice: Choice) {
  match choice {
    :period(days) => choose_period(tab, days)
    :minimum(least) => choose_minimum(tab, least.map(it => money(it)) else "Any")
    :quote(product, price) => apply_quote(tab, product.label, "{price}")
    :list_prices => use_list_prices(tab)
    :switch => toggle_moves(tab)
    :invent => tab.click("Invent another")
    :example => tab.click("Small example")
    :reload => tab.reload()
    :department(department) => choose(tab, department.label)
    :verdict(verdict) => tab.click(css("#departments .legend button:has(.{verdict.name})"))
    :app(app) => choose(tab, app.label)
    :brush(first_band, last_band) => {
      tab.type("Start of range", "{first_band}")
      tab.type("End of range", "{last_band + 1}")
    }
    :combination(apps) =>
      tab.click(css("#combinations [aria-label='{apps.map(app => app.label).join(", ")}']"))
    :clear => tab.click("Clear all")
  }
}

fn Session.follow(edit self, choice: Choice) {
  if choice is :invent | :example | :reload | :clear { @chosen = Chosen {} }
  match choice {
    :period(days) => @period = days
    :minimum(least) => @minimum = least
    :quote(product, price) => @prices.quotes[product] = price
    :list_prices => @prices = Prices {}
    :switch => @moves_seats = not @moves_seats
    :invent => {
      @seed += 1
      @is_example = false
    }
    :example => @is_example = true
    :department(department) => @chosen.departments.push(department)
    :verdict(verdict) => @chosen.verdicts.push(verdict)
    :app(app) => @chosen.apps.push(app)
    :brush(first_band, last_band) => @chosen.bands = (first_band, last_band)
    :combination(apps) => @chosen.combination = apps
    :reload | :clear => {}
  }
}

fn band_of(install: Install) -> Int {
  band_ends.count(end => install.launches.all(day => day > end))
}

fn Chosen.installs(self, plan: Advice) -> List<Install> {
  plan.machine.installs.filter(install => @apps.is_empty() or @apps.has(install.app))
}

fn Chosen.pick(self, plans: [Advice]) -> List<Advice> {
  var left: List<Advice> = plans
  if not @departments.is_empty() {
    left.retain(plan => @departments.has(plan.machine.department))
  }

  if not @verdicts.is_empty() { left.retain(plan => @verdicts.has(plan.verdict)) }
  if not @apps.is_empty() { left.retain(plan => not @installs(plan).is_empty()) }
  if @bands is not none or @combination is not none {
    left.retain(plan => plan.verdict != :unknown)
  }

  if @combination is some(apps) { left.retain(plan => plan.used == apps) }
  if @bands is some((first, last)) {
    left.retain(plan => @installs(plan).any(install => first <= band_of(install) <= last))
  }

  left
}

fn Session.plans(self, period: Int) -> List<Advice> {
  machines = if @is_example { example_office(@today) } else { invent_office(@seed, @today) }
  machines.map(machine => chosen_advice(machine, period, @prices, minimum: @minimum))
}

fn Session.date(self, day: Int) -> time.Date { @today.plus_days(day) else panic("not a date") }

fn action_name(action: Action) -> Text {
  match action {
    :renew => "Renew"
    :cancel => "Cancel"
    :buy => "Buy"
    :move_to(name) => "Move to {name}"
    :move_from(name) => "Move from {name}"
    :stop_paying => "Stop paying"
    :start_paying => "Start paying"
  }
}

fn Session.csv_rows(self, plan: Advice) -> List<Text> {
  whose = "{plan.machine.name},{plan.machine.owner},{plan.machine.department.label}"
  reported = @date(-plan.machine.last_report)
  plan.steps
    .filter(step => step.action != :renew)
    .map(step => {
      change = "{@date(step.day)},{action_name(step.action)},{step.product.label}"
      giver = if step.action is :move_from(name) { name } else { plan.machine.name }
      condition = if step.only_after.is_empty() {
        ""
      } else {
        "{giver} has {names(step.only_after)}"
      }

      "{change},{whose},{saving([step])},{reported},{condition}"
    })
    .sorted()
}

fn Session.written_date(self, day: Int) -> Text {
  date = @date(day)
  month = "Jan Feb Mar Apr May Jun Jul Aug Sep Oct Nov Dec".split(' ').list()[date.month - 1]
  "{month} {date.day}, {date.year}"
}

fn Session.renewal_row(self, day: Int, steps: [Step], made: [Move]) -> Text {
  due = steps.filter(step => step.day == day)
  renewed = paid_for([:renew], due)
  var cells = [
    if day == 0 { "Today" } else { @written_date(day) },
    seats_to(:cancel, due),
    seats_to(:buy, due),
    money(renewed + paid_for([:cancel, :stop_paying], due)),
    money(renewed + paid_for([:buy, :start_paying], due)),
    money(saving(due)),
    money(saving(steps.filter(step => step.day <= day))),
  ].list()

  replaced = made.map(move => move.bought).filter(step => step.day == day)
  if @moves_seats { cells.insert(3, move_cell(replaced, due)) }
  cells.join(" ")
}

fn move_cell(replaced: [Step], due: [Step]) -> Text {
  var starts = List<Text>(), stops = List<Text>()
  for product in Product.all {
    own = due.filter(step => step.product == product)
    net = own.count(it => it.action == :start_paying) - own.count(it => it.action == :stop_paying)
    if net > 0 { starts.push("{net} {product.label}") }
    if net < 0 { stops.push("{-net} {product.label}") }
  }

  var lines = List<Text>()
  if not replaced.is_empty() { lines.push(seats_to(:buy, replaced)) }
  if not starts.is_empty() { lines.push("Start paying for {starts.join(", ")}") }
  if not stops.is_empty() { lines.push("Stop paying for {stops.join(", ")}") }
  if lines.is_empty() { "–" } else { lines.join(" ") }
}

fn paid_for(actions: [Action], steps: [Step]) -> Int {
  steps.filter(step => actions.has(step.action)).sum(step => step.price)
}

fn seats_to(action: Action, steps: [Step]) -> Text {
  parts: List<Text> = Product.all.filter_map(product => {
    seats = steps.count(step => step.action == action and step.product == product)
    if seats > 0 { "{seats} {product.label}" } else { none }
  })

  if parts.is_empty() { "–" } else { parts.join(", ") }
}

fn paid_except(action: Action, steps: [Step]) -> Int {
  steps.filter(step => step.action != action).sum(step => step.price)
}

fn money(amount: Int) -> Text {
  "{if amount < 0 { "−" } else { "" }}${amount.abs().with_commas()}"
}

fn steps_of(plans: [Advice]) -> List<Step> { plans.flat_map(plan => plan.steps) }

fn Session.office_size(self) -> Int {
  if @is_example { 7 } else { 240 }
}

fn Session.file_name(self, selected: Int) -> Text {
  parts: List<Text?> = [
    "seat-plan-{@today}-{@period}-days",
    @minimum.map(least => "minimum-{least}"),
    if @prices.quotes.size > 0 { "quotes" } else { none },
    if @moves_seats { none } else { "no-moves" },
    if selected == @office_size() { none } else { "{selected}-of-{@office_size()}" },
  ]
  "{parts.filter_map(part => part).join("-")}.csv"
}

fn Session.check_download(self, tab: BrowserTab, moved: [Advice]) {
  lines = moved.flat_map(plan => @csv_rows(plan)).sorted()
  expect tab.is_disabled("Download the plan") == lines.is_empty()
  if lines.is_empty() { return }
  file = download(tab)
  expect (file.file_name, file.lines()) == (@file_name(moved.size), lines)
}

fn Session.check_summary(self, tab: BrowserTab, selected: [Advice]) {
  expect status(tab).starts_with("{selected.size} of {@office_size()} ")
  expect tab.texts(css("#figures dd")) == [
    money(paid_except(:buy, steps_of(selected))),
    money(selected.sum(plan => price_of_all(plan.cover, @prices))),
    money(paid_except(:buy, steps_of(selected.filter(plan => plan.verdict == :unknown)))),
  ]
  expect tab.texts(css("#periods small"))
    == periods.map(days => money(saving(steps_of(@chosen.pick(@plans(days))))))
}

fn Session.check_quotes_worth(self, tab: BrowserTab, selected: [Advice]) {
  lines = tab.texts(css("#quotes-worth"))
  if @prices.quotes.is_empty() {
    expect lines == []
    return
  }

  at_list_prices =
    selected.map(plan => allowed_advice(plan.machine, @period, Prices {}, minimum: @minimum)[0])
  quoted = paid_except(:cancel, steps_of(selected))
  listed = paid_except(:cancel, steps_of(at_list_prices))
  words = if quoted == listed {
    "the same as"
  } else {
    "{money((quoted - listed).abs())} {if quoted < listed { "less" } else { "more" }} than"
  }

  expect lines == ["With your quotes, the recommended bill is {words} at list prices."]
}

fn Session.check_moves_line(self, tab: BrowserTab, received: [Move]) {
  put_off = money(received.sum(move => Int(move.bought.price)))
  expect moves_line(tab) == match received.size {
    _ if not @moves_seats => ""
    0 => "Moves replace no purchases."
    1 => "Moves replace 1 purchase and put off {put_off}."
    else => "Moves replace {received.size} purchases and put off {put_off}."
  }
}

fn Session.check_renewals(self, tab: BrowserTab, steps: [Step], made: [Move]) {
  days = Set.of(steps.map(step => step.day)).keys().sorted()
  expect tab.texts(css("#renewals tbody tr")) == days.map(day => @renewal_row(day, steps, made))

  // A narrow stair hides its figure, but each has a tip. The zero line comes before them.
  expect tab.count(css(".stair")) == days.size
  for at, day in days {
    saved = money(saving(steps.filter(step => step.day == day)))
    so_far = money(saving(steps.filter(step => step.day <= day)))
    expect tab.attribute(css(".stair:nth-child({at + 2})"), "data-tip")
      == "{@written_date(day)}: {saved}, making {so_far} so far"
  }
}

fn Session.check_spending(self, tab: BrowserTab, steps: [Step]) {
  expect tab.texts(css("#spending .line small"))
    == Product.all.map(product => money(price_of(product, @prices)))

  var figures = List<Text>()
  for product in Product.all {
    own = steps.filter(step => step.product == product)
    figures.push("{money(paid_except(:buy, own))} → {money(paid_except(:cancel, own))}")
    figures.push("{own.count(it => it.action != :buy)} → {own.count(it => it.action != :cancel)}")
  }

  expect tab.texts(css("#spending .line:not(.chart-head) .figure")) == figures
}

fn names(products: [Product]) -> Text {
  in_order = Product.all.filter(product => products.has(product))
  if products.is_empty() { "No seats" } else { in_order.map(product => product.label).join(" + ") }
}

// The list's first page has the ten largest savings.
fn check_workstations(tab: BrowserTab, selected: [Advice]) {
  rows = selected.sorted_by(plan => -saving(plan.steps)).first_items(10).map(plan => {
    machine = plan.machine
    held = names(machine.seats.map(seat => seat.product))
    cover = if plan.verdict == :unknown {
      "No report for {machine.last_report} days"
    } else {
      names(plan.cheapest)
    }

    "{machine.name} {machine.owner} {machine.department.label} {plan.verdict.label} "
      + "{held} {cover} {money(saving(plan.steps))}"
  })

  expect tab.texts(css("#workstations tbody tr")) == rows
}

// Each chart that selects follows every choice but its own.
fn Chosen.check_usage(self, tab: BrowserTab, plans: [Advice], prices: Prices) {
  reporting = plans.filter(plan => plan.verdict != :unknown)
  installs = Chosen { ..self, bands: none }.pick(reporting).flat_map(plan => @installs(plan))
  expect tab.texts(css(".plot"))
    == List.filled_by(12, band => "{installs.count(install => band_of(install) == band)}")

  expect tab.texts(css("#applications .figure")) == App.all.map(app => {
    holders = Chosen { ..self, apps: [app] }.pick(plans)
    used = holders.count(plan => plan.used.has(app))
    if @bands is none { return "{used} of {holders.size}" }
    counts = ["{used} used", "{holders.size - used} idle"].filter(it => not it.starts_with("0"))
    if counts.is_empty() { "None" } else { counts.join(", ") }
  })

  groups = Chosen { ..self, combination: none }.pick(reporting)
    .group_by(plan => plan.used)
    .values()
    .sorted_by(group => (-group.size, group[0].used.size))
  expect tab.texts(css("#combinations .count")) == groups.map(group => "{group.size}")
  expect tab.texts(css("#combinations .price"))
    == groups.map(group => money(price_of_all(group[0].cheapest, prices)))
}

fn Chosen.check_departments(self, tab: BrowserTab, plans: [Advice]) {
  staffed = Department.all.filter(it => plans.any(plan => plan.machine.department == it))
  expect tab.texts(css("#departments .figure"))
    == staffed.map(it => money(saving(steps_of(Chosen { ..self, departments: [it] }.pick(plans)))))
  expect tab.texts(css("#departments .legend button"))
    == Verdict.all.map(it => "{it.label} {Chosen { ..self, verdicts: [it] }.pick(plans).size}")
}

fn Session.check(self, tab: BrowserTab) {
  plans = @plans(@period)
  selected = @chosen.pick(plans)
  is_selected = Set.of(selected.map(plan => plan.machine.name))
  made: List<Move> = if @moves_seats { office_moves(plans) } else { [] }
  moved = selected.map(plan => Advice { ..plan, steps: steps_after_moves(plan, made) })

  // A session that selected nothing would agree with any model.
  expect not selected.is_empty()
  @check_download(tab, moved)
  @check_summary(tab, selected)
  @check_quotes_worth(tab, selected)
  @check_moves_line(tab, made.filter(it => is_selected.has(it.receiver)))
  involved = made.filter(it => is_selected.has(it.giver) or is_selected.has(it.receiver))
  @check_renewals(tab, steps_of(moved), involved)
  @check_spending(tab, steps_of(selected))
  check_workstations(tab, selected)
  @chosen.check_usage(tab, plans, @prices)
  @chosen.check_departments(tab, plans)
}

fn play(tab: BrowserTab, choices: [Choice], today: time.Date = first_day) {
  var session = Session { today }
  for choice in choices {
    make_choice(tab, choice)
    session.follow(choice)
    session.check(tab)
  }
}

test "each kind of selection agrees with the model, through changes of period and office" {
  set_time_limit(120s)
  play(open_tab("/"), [
    :app(:reel), :app(:gantry), :brush(5, 9), :period(180), :department(:marketing),
    :department(:operations),
    :invent, :verdict(:unknown), :verdict(:unlicensed), :period(30),
    :clear, :combination([:quill, :tally]), :period(365), :reload,
  ])
}

test "quotes that make covers tie agree with the model" {
  set_time_limit(120s)
  play(open_tab("/"), [
    :quote(:office_suite, 200), :quote(:planner_pack, 390), :quote(:press_pack, 540),
    :verdict(:trim), :example, :invent, :period(60), :list_prices,
  ])
}

test "quotes that make bundles overlap, and the lowest and highest, agree with the model" {
  set_time_limit(120s)
  play(open_tab("/"), [
    :quote(:pitch_kit, 60), :quote(:planner_pack, 70), :quote(:press_pack, 80),
    :quote(:office_suite, 9_999), :invent, :reload, :quote(:all_access, 1),
  ])
}

test "the dates agree with the model on a leap day, in a place where March hasn't begun" {
  set_time_limit(120s)
  tab = open_blank_tab()
  tab.set_time_zone("Pacific/Honolulu")
  wait(24h * 366)
  tab.visit("/")
  play(tab, [:period(30), :example], today: time.Date { year: 2028, month: 2, day: 29 })
}

// One machine in the third office used to be told to buy a bundle early at these prices.
test "two new bundles that share an application are bought on the model's days" {
  set_time_limit(120s)
  play(open_tab("/"), [:invent, :invent, :quote(:tally, 100), :quote(:office_suite, 60)])
}

test "the switch agrees with the model, through changes of selection, quotes and office" {
  set_time_limit(120s)
  play(open_tab("/"), [
    :switch, :department(:engineering), :period(30), :switch, :quote(:flowline, 40), :switch,
    :invent, :reload, :switch,
  ])
}

test "each minimum agrees with the model, through changes of selection, quotes and office" {
  set_time_limit(120s)
  play(open_tab("/"), [
    :minimum(25), :quote(:office_suite, 150), :minimum(50), :minimum(100), :verdict(:keep),
    :department(:operations), :period(30), :invent, :switch, :reload, :minimum(none),
  ])
}

fn total(machines: [Machine], period: Int) -> Text {
  saved = machines.sum(machine => saving(allowed_advice(machine, period, Prices {})[0].steps))
  "${saved.with_commas()}"
}

test "the full office shows the model's savings, before and after it's narrowed" {
  machines = invent_office(1, first_day)
  tab = open_tab("/")
  expect tab.texts(css("#periods small"))
    == [30, 60, 90, 180, 365].map(days => total(machines, days))

  choose(tab, "Marketing")
  choose(tab, "Reel")
  tab.type("Start of range", "7")
  chosen = machines.filter(machine => {
    has_idle_reel = machine.installs.any(it => it.app == :reel and it.launches.all(day => day > 90))
    machine.department == :marketing and machine.last_report <= 14 and has_idle_reel
  })

  expect status(tab) == "{chosen.size} of 240 workstations · saves {total(chosen, 90)} a year"
}
