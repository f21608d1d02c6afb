import ./advice { advise }
import ./catalog { App, Prices, Product }
import ./machine { Install, Machine, Seat }

fn machine(name: Str, seats: [(Product, Int)], used: [App], last_report: Int = 0) -> Machine {
  Machine {
    name,
    owner: "Ann",
    department: :sales,
    last_report,
    installs: used.map(app => Install(app, [20])),
    seats: seats.map(((product, renewal)) => Seat { product, renewal }),
  }
}

// Each machine's steps, with their days and savings.
fn planned(machines: [Machine]) -> List<Text> {
  with_moves(machines.map(it => advise(it, 90, Prices {}))).map(plan => {
    plan.steps
      .map(step => "{step.action.label()} {step.product.name} on {step.day}: {step.saving()}")
      .join(", ")
  })
}

// It's canceling a bundle, and needs a seat of Reel from that day.
fn needs_reel(name: Str, day: Int) -> Machine { machine(name, [(:studio_suite, day)], [:reel]) }

fn idle_reel(name: Str, renewal: Int) -> Machine { machine(name, [(:reel, renewal)], []) }

// The workstation from which each machine receives a seat, or a dash.
fn givers(machines: [Machine]) -> Text {
  with_moves(machines.map(it => advise(it, 90, Prices {})))
    .map(plan => plan.steps.filter_map(step => match step.action {
      :move_from(giver) => some(giver)
      else => none
    }))
    .map(names => if names.is_empty() { "-" } else { names.join("+") })
    .join(" ")
}

expect planned([]) == []

test "an idle seat moves in place of a purchase, and changes payer on its renewal day" {
  expect planned([idle_reel("A", 50), machine("B", [], [:reel])]) == [
    "Move to B reel on 0: 0, Stop paying reel on 50: 320",
    "Move from A reel on 0: 0, Start paying reel on 50: -320",
  ]
}

test "a seat is spare through its renewal day, and no longer" {
  (needed, expected) = each((49, "- A"), (50, "- A"), (51, "- -"))
  expect givers([idle_reel("A", 50), needs_reel("B", needed)]) == expected
}

test "a seat that's in use is spare from the day on which its replacement is bought" {
  (needed, expected) = each((29, "- -"), (30, "- A"))
  switching = machine("A", [(:quill, 30), (:tally, 90)], [:quill, :tally])
  expect givers([switching, machine("B", [(:planner_pack, needed)], [:tally])]) == expected
}

test "another seat that's being canceled doesn't make a seat spare" {
  overlapping = machine("A", [(:all_access, 60), (:office_suite, 90)], [:quill])
  expect givers([overlapping, machine("B", [], [:quill, :tally])]) == "- -"
}

test "a seat that's received makes another spare on the same day, whichever name comes first" {
  suite = machine("S", [(:office_suite, 30)], [])
  upgrading = machine("M", [(:quill, 90)], [:quill, :tally])
  expect givers([suite, upgrading, machine(each("A", "Z"), [], [:quill])]) == "- S M"
}

// What each move has to wait for, on the giver's side and then on the receiver's.
fn conditions(giver: Machine, receiver: Machine) -> List<List<Product>> {
  with_moves([giver, receiver].map(it => advise(it, 90, Prices {})))
    .flat_map(plan => plan.steps.filter(step => step.action is :move_to(_) | :move_from(_)))
    .map(step => step.only_after)
}

test "a move waits for each new seat that replaces it, and for no other" {
  giver = machine("A", [(:office_suite, 30)], [:quill, :podium, :reel])
  expect conditions(giver, machine("B", [(:all_access, 30)], [:quill, :tally]))
    == [[:quill, :podium], [:quill, :podium]]
}

test "a move doesn't wait for a new seat if one that's renewed would do" {
  // It renews Office Suite and buys Press Pack today, and both include Quill.
  used: List<App> = [:quill, :tally, :podium, :lumen, :stencil]
  giver = machine("A", [(:office_suite, 30), (:quill, 90)], used)
  expect conditions(giver, machine("B", [], [:quill])) == [[], []]
}

test "purchases are served by date and then by name, and a seat moves only once" {
  expect givers([idle_reel("S", 90), needs_reel("A", 20), needs_reel("B", 10)]) == "- - S"
  expect givers([idle_reel("S", 90), needs_reel("B", 10), needs_reel("A", 10)]) == "- - S"
}

test "of several spare seats, the first name's moves, even if another's lapses sooner" {
  expect givers([idle_reel("T", 20), idle_reel("S", 90), needs_reel("A", 10), needs_reel("B", 50)])
    == "- - S -"
}

test "a spare bundle doesn't move in place of one of its applications" {
  expect givers([machine("A", [(:studio_suite, 50)], []), machine("B", [], [:reel])]) == "- -"
}

test "a second seat of a product moves, and the first is still renewed" {
  expect planned([machine("A", [(:reel, 30), (:reel, 60)], [:reel]), machine("B", [], [:reel])])[0]
    == "Renew reel on 30: 0, Move to B reel on 0: 0, Stop paying reel on 60: 320"
}

test "a late machine receives a seat but gives none, and an unknown one does neither" {
  (last_report, receives) = each((1, "- A"), (14, "- A"), (15, "- -"))
  expect givers([idle_reel("A", 50), machine("B", [], [:reel], last_report: last_report)])
    == receives
  expect givers([machine("A", [(:reel, 50)], [], last_report: last_report), needs_reel("B", 0)])
    == "- -"
}
