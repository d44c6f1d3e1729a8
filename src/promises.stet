// Proves that what a screen promises is what its mutation then does, if nothing changes in between.
// Nothing calls this code. `stet prove` shows that each function returns true for any arguments.
import calls { Seen }
import time { Date }
import server/backend { Tx, User }
import ./orders
import ./shop
import ./state { State }
import ./wording { Wording }

// With no user, this compares what a visitor is offered with what a customer can order.
pub fn date_is_offered_exactly_when_accepted(
  user: User?,
  edit db: State,
  edit tx: Tx,
  cake_id: Text,
  date: Date,
  wording: Wording,
) -> Bool fails nothing {
  claim result

  if (user?.role else 0) != tx.role { return true }
  page = shop.one(user, db, tx.now, cake_id) catch _ {
    return db.menu.get(cake_id)?.is_offered != true
  }

  is_offered = page.pickups.possible.has(date)
  _ = orders.place(edit db, edit tx, Seen.of(page.offer), date, wording) catch _ {
    return not is_offered
  }

  is_offered
}
