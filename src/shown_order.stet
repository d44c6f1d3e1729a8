// An order as the page gets it.
import calls
import time { Date }
import ../share/hours { Hours }
import ./access { Mark, OrderAction, Viewer }
import ./cake { Look, Money }
import ./days { Day, date_of }
import ./order { Status }
import ./state { State }
import ./wording { Wording }

// A screen may be out of date, so the page passes this back in place of an id, and the mutation
// refuses if any of it has changed since.
pub data ShownOrder {
  key id: Text,
  cake_name: Text,
  look: Look,
  price: Money,
  currency: Text,
  work: Hours,
  pickup: Date,
  baking_day: Date,
  status: Status,
  wording: Wording,
}

// Fails unless the viewer may see the order.
pub fn ShownOrder.new(db: State, viewer: Viewer, id: Str) -> ShownOrder {
  order = viewer.order(db, id)
  stored = db.wordings.get(id) else panic("an order is saved with its wording")
  ShownOrder {
    id,
    cake_name: order.cake.name,
    look: order.cake.look,
    price: order.cake.price,
    currency: order.currency,
    work: order.cake.work,
    pickup: date_of(order.pickup),
    baking_day: date_of(order.baking_day),
    status: order.status,
    wording: access.read_wording(viewer, stored) else fail calls.not_found(),
  }
}

// An order, what the viewer can do to it today, and the marks that they may see.
pub data ListedOrder { order: ShownOrder, actions: List<OrderAction>, marks: List<Mark> }

pub fn ListedOrder.new(db: State, viewer: Viewer, id: Str, today: Day) -> ListedOrder {
  saved = viewer.order(db, id)
  ListedOrder {
    order: ShownOrder(db, viewer, id),
    actions: OrderAction.all.filter(action => viewer.refusal(saved, action, today) is none),
    marks: viewer.marks(saved),
  }
}
