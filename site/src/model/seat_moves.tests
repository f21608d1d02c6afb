// The model's moves, for a whole office.
import ../rules/catalog { Product }
import ../rules/steps { Step }
import ./best_advice { Advice }
import ./price_list { apps_in }

pub data Move {
  giver: Text,
  receiver: Text,
  canceled: Step,
  bought: Step,
  only_after: List<Product>,
}

fn spare_from(giver: Advice, canceled: Step) -> Int {
  needed = apps_in(canceled.product).filter(app => giver.used.has(app))
  for day in 0..=canceled.day {
    kept = giver.steps.filter(it => it.action == :renew or (it.action == :buy and it.day <= day))
    if needed.all(app => kept.any(it => apps_in(it.product).has(app))) { return day }
  }

  canceled.day + 1
}

// A seat that's received takes the place of a purchase on the same day, so the purchases are all
// that there is to look at.
fn needed_first(giver: Advice, moved: Product, day: Int) -> List<Product> {
  renewed = giver.steps.filter(it => it.action == :renew).flat_map(it => apps_in(it.product))
  at_risk = apps_in(moved).filter(app => giver.used.has(app) and not renewed.has(app))
  acquired = giver.steps.filter(it => it.action == :buy and it.day <= day).map(it => it.product)
  Product.all.filter(it => acquired.has(it) and apps_in(it).any(app => at_risk.has(app)))
}

// Goes through the calendar with a shelf of spare seats.
pub fn office_moves(fleet: [Advice]) -> List<Move> {
  by_name = fleet.sorted_by(advice => advice.machine.name[..])
  var shelf = List<(Advice, Step, Int)>()
  for advice in by_name.filter(it => it.machine.last_report == 0) {
    for step in advice.steps.filter(it => it.action == :cancel) {
      shelf.push((advice, step, spare_from(advice, step)))
    }
  }

  var moves = List<Move>()
  for day in Set.of(fleet.flat_map(advice => advice.steps.map(step => step.day))).keys().sorted() {
    shelf.retain(((_, canceled, _)) => canceled.day >= day)
    for advice in by_name {
      for bought in advice.steps.filter(it => it.action == :buy and it.day == day) {
        at = shelf.find_where(((_, it, from)) => it.product == bought.product and from <= day)
          else continue
        (giver, canceled, _) = shelf.remove(at)
        moves.push(Move {
          giver: giver.machine.name,
          receiver: advice.machine.name,
          canceled,
          bought,
          only_after: needed_first(giver, bought.product, day),
        })
      }
    }
  }

  moves
}

pub fn steps_after_moves(advice: Advice, moves: [Move]) -> List<Step> {
  var steps = advice.steps
  for move in moves {
    Move { giver, receiver, canceled, bought, only_after } = move
    if giver == advice.machine.name {
      steps.remove(steps.find(canceled) else panic("the seat has gone"))
      steps.push(Step { ..canceled, action: :move_to(receiver), day: bought.day, only_after })
      steps.push(Step { ..canceled, action: :stop_paying })
    }

    if receiver == advice.machine.name {
      steps.remove(steps.find(bought) else panic("the purchase has gone"))
      steps.push(Step { ..bought, action: :move_from(giver), only_after })
      steps.push(Step { ..canceled, action: :start_paying })
    }
  }

  steps
}
