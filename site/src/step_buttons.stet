// The buttons with which a baker moves an order along. A customer is offered none of them.
import calls
import icons { Icon }
import ../../src/kitchen
import ../../src/shown_order { ListedOrder }

pub view StepButtons(listed: ListedOrder) {
  live decision = calls.deciding_on(listed.order)
  live which = "{listed.order.cake_name} for {listed.order.wording.name}"

  if listed.actions.has(:mark_ready) {
    <button
      class="primary"
      aria-label="Mark ready: {@which}"
      on.click={await Server.kitchen.mark_ready(@decision.seen)}
    >
      <Icon name={icons.check}/>"Mark ready"
    </button>
  }
  if listed.actions.has(:mark_picked_up) {
    <button
      aria-label="Mark picked up: {@which}"
      on.click={await Server.kitchen.mark_picked_up(@decision.seen)}
    >
      "Mark picked up"
    </button>
  }
  if listed.actions.has(:undo) {
    <button
      class="ghost"
      aria-label="Undo: {@which}"
      on.click={await Server.kitchen.undo(@decision.seen)}
    >
      "Undo"
    </button>
  }
}
