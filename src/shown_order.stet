// An order as the page gets it.
import calls
import time { Date }
import ../share/hours { Hours }
import ./access { Viewer }
import ./cake { Look, Money }
import ./days { date_of }
import ./order { Status }
import ./state { State }
import ./wording { Wording }

pub data ShownOrder {
  key id: Text,
  cake_name: Text,
  look: Look,
  price: Money,
  currency: Text,
  work: Hours,
  pickup: Date,
  baking_day: Date,
  status: Status,
  wording: Wording,
}

// Fails unless the viewer may see the order.
pub fn ShownOrder.new(db: State, viewer: Viewer, id: Str) -> ShownOrder {
  order = viewer.order(db, id)
  stored = db.wordings.get(id) else panic("an order is saved with its wording")
  ShownOrder {
    id,
    cake_name: order.cake.name,
    look: order.cake.look,
    price: order.cake.price,
    currency: order.currency,
    work: order.cake.work,
    pickup: date_of(order.pickup),
    baking_day: date_of(order.baking_day),
    status: order.status,
    wording: access.read_wording(viewer, stored) else fail calls.not_found(),
  }
}
