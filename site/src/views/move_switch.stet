// Whether spare seats may move, and what the moves to the selected machines come to.
import ../rules/steps { Step }
import ../state/office
import ./words { dollars }

pub view MoveSwitch(received: List<Step>) {
  <div class="move-switch">
    <label>
      <input
        type="checkbox"
        role="switch"
        checked={office.moves_seats}
        on.change={office.allow_moves(checked)}
      />
      "Move spare seats"
    </label>
    if office.moves_seats { <MovesWorth received={received}/> }
  </div>
}

view MovesWorth(received: List<Step>) {
  <p id="moves-worth" class="muted">
    if received.is_empty() {
      "Moves replace no purchases."
    } else {
      purchases = received.size.with_noun("purchase", "purchases")
      "Moves replace {purchases} and put off {dollars(received.sum(step => Int(step.price)))}."
    }
  </p>
}
