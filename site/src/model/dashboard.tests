// What the model expects each part of the page to say, for any settings and selection.
import time
import ../offices/example { example_office }
import ../offices/invent { invent_office }
import ../rules/advice { Verdict }
import ../rules/catalog { App, Prices, Product }
import ../rules/machine { Department, Machine }
import ../rules/steps { Action, Step }
import ./best_advice { Advice, allowed_advice, chosen_advice, saving }
import ./price_list { price_of, price_of_all }
import ./seat_moves { Move, office_moves, steps_after_moves }
import ./selection { Selection, band_of }
import ./wording { action_name, money, move_cell, names, seats_to, written_date }

pub data Settings {
  today: time.Date,
  is_example: Bool = false,
  seed: Int = 1,
  period: Int = 90,
  minimum: Int? = none,
  prices: Prices = Prices {},
  moves_seats: Bool = true,
}

fn Settings.fleet(self, period: Int) -> List<Advice> {
  machines = if @is_example { example_office(@today) } else { invent_office(@seed, @today) }
  machines.map(machine => chosen_advice(machine, period, @prices, minimum: @minimum))
}

pub fn Settings.office_size(self) -> Int {
  if @is_example { 7 } else { 240 }
}

fn Settings.date(self, day: Int) -> time.Date { @today.plus_days(day) else panic("not a date") }

// `fleet` and `moves` are the whole office's.
pub type Dashboard {
  pub readonly settings: Settings,
  selection: Selection,
  fleet: List<Advice>,
  moves: List<Move>,
  pub readonly selected: List<Advice>,
}

pub fn Dashboard.new(settings: Settings, selection: Selection) -> Dashboard {
  fleet = settings.fleet(settings.period)
  moves: List<Move> = if settings.moves_seats { office_moves(fleet) } else { [] }
  Dashboard { settings, selection, fleet, moves, selected: selection.pick(fleet) }
}

fn Dashboard.is_selected(self, name: Str) -> Bool { @selected.any(it => it.machine.name == name) }

fn steps_of(fleet: [Advice]) -> List<Step> { fleet.flat_map(advice => advice.steps) }

fn paid_for(actions: [Action], steps: [Step]) -> Int {
  steps.filter(step => actions.has(step.action)).sum(step => step.price)
}

fn paid_except(action: Action, steps: [Step]) -> Int {
  steps.filter(step => step.action != action).sum(step => step.price)
}

pub fn Dashboard.summary_figures(self) -> List<Text> {
  [
    money(paid_except(:buy, steps_of(@selected))),
    money(@selected.sum(advice => price_of_all(advice.cover, @settings.prices))),
    money(paid_except(:buy, steps_of(@selected.filter(advice => advice.verdict == :unknown)))),
  ]
}

pub fn Dashboard.period_savings(self) -> List<Text> {
  [30, 60, 90, 180, 365].map(
    days => money(saving(steps_of(@selection.pick(@settings.fleet(days)))))
  )
}

// This is one line, or none without quotes.
pub fn Dashboard.quotes_worth(self) -> List<Text> {
  if @settings.prices.quotes.is_empty() { return [] }
  at_list_prices = @selected.map(
    it => allowed_advice(it.machine, @settings.period, Prices {}, minimum: @settings.minimum)[0]
  )

  quoted = paid_except(:cancel, steps_of(@selected))
  listed = paid_except(:cancel, steps_of(at_list_prices))
  words = if quoted == listed {
    "the same as"
  } else {
    "{money((quoted - listed).abs())} {if quoted < listed { "less" } else { "more" }} than"
  }

  ["With your quotes, the recommended bill is {words} at list prices."]
}

// Each chart that selects follows every choice but its own.
pub fn Dashboard.histogram(self) -> List<Text> {
  installs = Selection { ..@selection, bands: none }.pick(@reporting())
    .flat_map(advice => @selection.installs(advice))
  List.filled_by(12, band => "{installs.count(install => band_of(install) == band)}")
}

fn Dashboard.reporting(self) -> List<Advice> { @fleet.filter(it => it.verdict != :unknown) }

pub fn Dashboard.application_figures(self) -> List<Text> {
  App.all.map(app => {
    holders = Selection { ..@selection, apps: [app] }.pick(@fleet)
    used = holders.count(advice => advice.used.has(app))
    if @selection.bands is none { return "{used} of {holders.size}" }
    counts = ["{used} used", "{holders.size - used} idle"].filter(it => not it.starts_with("0"))
    if counts.is_empty() { "None" } else { counts.join(", ") }
  })
}

pub fn Dashboard.department_savings(self) -> List<Text> {
  Department.all
    .filter(it => @fleet.any(advice => advice.machine.department == it))
    .map(it => money(saving(steps_of(Selection { ..@selection, departments: [it] }.pick(@fleet)))))
}

pub fn Dashboard.verdict_counts(self) -> List<Text> {
  Verdict.all.map(it => "{it.label} {Selection { ..@selection, verdicts: [it] }.pick(@fleet).size}")
}

fn Dashboard.combinations(self) -> List<List<Advice>> {
  Selection { ..@selection, combination: none }.pick(@reporting())
    .group_by(advice => advice.used)
    .values()
    .sorted_by(group => (-group.size, group[0].used.size))
}

pub fn Dashboard.combination_counts(self) -> List<Text> {
  @combinations().map(group => "{group.size}")
}

pub fn Dashboard.combination_prices(self) -> List<Text> {
  @combinations().map(group => money(price_of_all(group[0].cheapest, @settings.prices)))
}

pub fn Dashboard.seat_prices(self) -> List<Text> {
  Product.all.map(product => money(price_of(product, @settings.prices)))
}

// These come from the steps without moves, which mustn't change them.
pub fn Dashboard.spending_figures(self) -> List<Text> {
  steps = steps_of(@selected)
  var figures = List<Text>()
  for product in Product.all {
    own = steps.filter(step => step.product == product)
    figures.push("{money(paid_except(:buy, own))} → {money(paid_except(:cancel, own))}")
    figures.push("{own.count(it => it.action != :buy)} → {own.count(it => it.action != :cancel)}")
  }

  figures
}

pub fn Dashboard.moves_line(self) -> Text {
  received = @moves.filter(move => @is_selected(move.receiver))
  put_off = money(received.sum(move => Int(move.bought.price)))
  match received.size {
    _ if not @settings.moves_seats => ""
    0 => "Moves replace no purchases."
    1 => "Moves replace 1 purchase and put off {put_off}."
    else => "Moves replace {received.size} purchases and put off {put_off}."
  }
}

fn Dashboard.planned_steps(self) -> List<Step> {
  @selected.flat_map(advice => steps_after_moves(advice, @moves))
}

fn days_of(steps: [Step]) -> List<Int> { Set.of(steps.map(step => Int(step.day))).keys().sorted() }

pub fn Dashboard.renewal_rows(self) -> List<Text> {
  steps = @planned_steps()
  involved = @moves.filter(move => @is_selected(move.giver) or @is_selected(move.receiver))
  days_of(steps).map(day => {
    due = steps.filter(step => step.day == day)
    renewed = paid_for([:renew], due)
    var cells = [
      if day == 0 { "Today" } else { written_date(@settings.date(day)) },
      seats_to(:cancel, due),
      seats_to(:buy, due),
      money(renewed + paid_for([:cancel, :stop_paying], due)),
      money(renewed + paid_for([:buy, :start_paying], due)),
      money(saving(due)),
      money(saving(steps.filter(step => step.day <= day))),
    ].list()

    replaced = involved.map(move => move.bought).filter(step => step.day == day)
    if @settings.moves_seats { cells.insert(3, move_cell(replaced, due)) }
    cells.join(" ")
  })
}

pub fn Dashboard.stair_tips(self) -> List<Text> {
  steps = @planned_steps()
  days_of(steps).map(day => {
    saved = money(saving(steps.filter(step => step.day == day)))
    so_far = money(saving(steps.filter(step => step.day <= day)))
    "{written_date(@settings.date(day))}: {saved}, making {so_far} so far"
  })
}

// The list's first page has the ten largest savings.
pub fn Dashboard.workstation_rows(self) -> List<Text> {
  @selected.sorted_by(advice => -saving(advice.steps)).first_items(10).map(advice => {
    machine = advice.machine
    held = names(machine.seats.map(seat => seat.product))
    cover = if advice.verdict == :unknown {
      "No report for {machine.last_report} days"
    } else {
      names(advice.cheapest)
    }

    "{machine.name} {machine.owner} {machine.department.label} {advice.verdict.label} "
      + "{held} {cover} {money(saving(advice.steps))}"
  })
}

pub fn Dashboard.file_name(self) -> Text {
  office_size = @settings.office_size()
  parts: List<Text?> = [
    "seat-plan-{@settings.today}-{@settings.period}-days",
    @settings.minimum.map(least => "minimum-{least}"),
    if @settings.prices.quotes.size > 0 { "quotes" } else { none },
    if @settings.moves_seats { none } else { "no-moves" },
    if @selected.size == office_size { none } else { "{@selected.size}-of-{office_size}" },
  ]
  "{parts.filter_map(part => part).join("-")}.csv"
}

pub fn Dashboard.download_lines(self) -> List<Text> {
  var lines = List<Text>()
  for advice in @selected {
    for step in steps_after_moves(advice, @moves) {
      if step.action != :renew { lines.push(@download_line(advice.machine, step)) }
    }
  }

  lines.sorted()
}

fn Dashboard.download_line(self, machine: Machine, step: Step) -> Text {
  change = "{@settings.date(step.day)},{action_name(step.action)},{step.product.label}"
  whose = "{machine.name},{machine.owner},{machine.department.label}"
  giver = if step.action is :move_from(name) { name } else { machine.name }
  condition = if step.only_after.is_empty() { "" } else { "{giver} has {names(step.only_after)}" }
  "{change},{whose},{saving([step])},{@settings.date(-machine.last_report)},{condition}"
}
