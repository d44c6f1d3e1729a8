// When the baker cuts her hours, the cakes that no longer fit are booked again on other days.
import ../share/hours { Hours }
import ./booking
import ./days { Day }
import ./order { Order }
import ./schedule
import ./state { State }

pub data CannotMove { id: Text, order: Order }

// Returns the ids of the orders that it moved. If it fails, `db` is half changed and mustn't be
// kept.
pub fn refit(edit db: State, today: Day) -> List<Text> {
  ids = db.overbooked_days(today).flat_map(day => displaced_from(db, day))

  // They're all taken out first, since one may fit in the hours that another leaves behind.
  var waiting = List<Order>()
  for id in ids { waiting.push(booking.take_out(edit db, id)) }
  for i, order in waiting { book_again(edit db, ids[i], order, today) }

  ids
}

fn book_again(edit db: State, id: Str, order: Order, today: Day) {
  if order.status is not :booked { fail CannotMove { id, order } }
  baking_day = schedule.baking_day(db, order.cake, order.pickup, today)
    else fail CannotMove { id, order }
  booking.put_in(edit db, id, Order { ..order, baking_day })
}

// Returns the orders that don't fit in the day's hours. Cakes that are already baked get those
// hours first, then the ones that keep least long, which are hardest to move, and then the earliest
// orders.
fn displaced_from(db: State, day: Day) -> List<Text> {
  var orders = db.orders.all_with_key(it => it.baking_day, day).to_list()
  orders.sort_by(((_, order)) => (order.status is :booked, order.cake.days_ahead))

  var free: Hours = db.hours_on(day), displaced = List<Text>()
  for (id, order) in orders {
    if order.cake.work <= free { free -= order.cake.work } else { displaced.push(id) }
  }

  displaced
}
