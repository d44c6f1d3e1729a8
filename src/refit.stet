// When the baker cuts her hours, the cakes that no longer fit are booked again on other days.
import ../share/hours { Hours }
import ./booking
import ./days { Day }
import ./order { Order }
import ./schedule
import ./state { State }

pub data CannotMove { id: Text, order: Order }

spec fn is_on_overbooked_day(db: State, id: Str, today: Day) -> Bool {
  db.orders.row(id) is some(order)
    and order.baking_day >= today
    and db.is_overbooked(order.baking_day)
}

// The order is as it was, or it has left an overbooked day, unbaked, for the latest that has room.
spec fn is_kept_or_moved(before: State, after: State, id: Str, today: Day) -> Bool {
  identical(after.orders.row(id), before.orders.row(id))
    or (before.orders.row(id) is some(was)
      and after.orders.row(id) is some(order)
      and order.has_terms_of(was)
      and was.status is :booked
      and order.status is :booked
      and is_on_overbooked_day(before, id, today)
      and order.baking_day >= today
      and 0 <= order.pickup - order.baking_day <= order.cake.days_ahead
      and every day: Day {
        if order.baking_day < day <= order.pickup { not after.has_room(day, order.cake.work) }
      })
}

spec fn only_adds_what_fits(before: State, after: State) -> Bool {
  every day: Day {
    after.booked_on(day) <= before.booked_on(day) or not after.is_overbooked(day)
  }
}

// Returns the ids of the orders that it moved. If it fails, `db` is half changed and mustn't be
// kept.
pub fn refit(edit db: State, today: Day) -> List<Text> {
  ids = db.overbooked_days(today).flat_map(day => displaced_from(db, day))

  // They're all taken out first, since one may fit in the hours that another leaves behind.
  var waiting = Map<Text, Order>()
  for id in ids {
    invariant only_adds_what_fits(old db, db)
    invariant every key: Text {
      if waiting.has(key) {
        db.orders.row(key) is none
          and identical(waiting.get(key), (old db).orders.row(key))
          and is_on_overbooked_day(old db, key, today)
      } else {
        identical(db.orders.row(key), (old db).orders.row(key))
      }
    }

    waiting[id] = booking.take_out(edit db, id)
  }

  for id, order in waiting {
    invariant only_adds_what_fits(old db, db)
    invariant every key: Text { _rest.has(key) or is_kept_or_moved(old db, db, key, today) }

    book_again(edit db, id, order, today)
  }

  // That enough cakes were chosen is checked here, and not proved.
  if not db.overbooked_days(today).is_empty() { panic("too few cakes were displaced") }
  ids
}

fn book_again(edit db: State, id: Str, order: Order, today: Day) {
  if order.status is not :booked { fail CannotMove { id, order } }
  baking_day = schedule.baking_day(db, order.cake, order.pickup, today)
    else fail CannotMove { id, order }
  booking.put_in(edit db, id, Order { ..order, baking_day })
}

// Returns the orders that don't fit in the day's hours. Cakes that are already baked get those
// hours first, then the ones that keep least long, which are hardest to move, and then the earliest
// orders.
fn displaced_from(db: State, day: Day) -> List<Text> {
  claim every id in result { db.orders.row(id)?.baking_day == day }

  var orders = db.orders.all_with_key(it => it.baking_day, day).to_list()
  orders.sort_by(((_, order)) => (order.status is :booked, order.cake.days_ahead))

  var free: Hours = db.hours_on(day), displaced = List<Text>()
  for (id, order) in orders {
    if order.cake.work <= free { free -= order.cake.work } else { displaced.push(id) }
  }

  displaced
}
