// The baker's daily list, and marking the cakes on it.
import calls { Seen }
import time { Date }
import server/backend { Now, Staff, Tx }
import ./access
import ./booking
import ./calendar { DayLoad }
import ./days { Day, date_of }
import ./order { Order }
import ./order_mail
import ./orders { order_to_decide }
import ./shown_order { ListedOrder, ShownOrder }
import ./state { State }

pub data DailyList {
  today: Date,
  load: DayLoad,
  week: List<DayLoad>,
  to_bake: List<ListedOrder>,
  pickups: List<ListedOrder>,
  left_over: List<ListedOrder>,  // These are from earlier days, and are only on today's list.
}

// With no date, this gives today's list.
export query daily_list(staff: Staff, db: State, now: Now, date: Date?) -> DailyList {
  (viewer, today) = (access.baker(staff), db.today(now))
  day = date?.day_number() else today
  to_bake = db.orders.all_with_key(it => it.baking_day, day).keys()
  pickups = db.orders.all_with_key(it => it.pickup, day).keys()
  left_over: List<Text> = if day == today { left_over_ids(db, today) } else { [] }
  DailyList {
    today: date_of(today),
    load: DayLoad(db, day),
    week: week_around(day, today).map(other => DayLoad(db, other)),
    to_bake: by_pickup(db, viewer, to_bake, today),
    pickups: by_pickup(db, viewer, pickups, today),
    left_over: by_pickup(db, viewer, left_over, today),
  }
}

fn by_pickup(db: State, viewer: access.Viewer, ids: [Text], today: Day) -> List<ListedOrder> {
  ids.map(id => ListedOrder(db, viewer, id, today)).sorted_by(listed => listed.order.pickup)
}

fn left_over_ids(db: State, today: Day) -> List<Text> {
  db.orders.all_by(it => it.next_step_due).before(today).keys()
}

// These weeks begin on today's weekday, so the first one shows what's coming and not what's done.
fn week_around(day: Day, today: Day) -> List<Day> {
  first = day - (day - today).floor_mod(7)
  List.filled_by(7, i => first + i).filter_map(other => Day.of(other))
}

// allow(mass-assignment): what was seen is only compared.
export mutation mark_ready(_: Staff, edit db: State, edit tx: Tx, seen: Seen<ShownOrder>) {
  _ = order_to_decide(db, tx, seen, :mark_ready)
  booking.set_ready(edit db, seen.value.id, db.today(tx.now))
  order_mail.queue(edit tx, seen.value.id, :ready)
}

// allow(mass-assignment): what was seen is only compared.
export mutation mark_picked_up(_: Staff, edit db: State, edit tx: Tx, seen: Seen<ShownOrder>) {
  _ = order_to_decide(db, tx, seen, :mark_picked_up)
  booking.set_status(edit db, seen.value.id, :picked_up)
}

// allow(mass-assignment): what was seen is only compared.
export mutation undo(_: Staff, edit db: State, edit tx: Tx, seen: Seen<ShownOrder>) {
  order = order_to_decide(db, tx, seen, :undo)
  if order.status is :picked_up {
    booking.set_status(edit db, seen.value.id, :ready)
  } else {
    access.check_hours_to_undo_ready(db, order, tx.now)
    booking.set_status(edit db, seen.value.id, :booked)
    order_mail.queue_correction(edit tx, seen.value.id, :not_ready)
  }
}

// allow(mass-assignment): what was seen is only compared.
export mutation keep(_: Staff, edit db: State, edit tx: Tx, seen: Seen<ShownOrder>) {
  order = order_to_decide(db, tx, seen, :keep)
  db.orders.put(seen.value.id, Order { ..order, is_kept: true })
}

// allow(mass-assignment): what was seen is only compared.
export mutation let_move(_: Staff, edit db: State, edit tx: Tx, seen: Seen<ShownOrder>) {
  order = order_to_decide(db, tx, seen, :let_move)
  db.orders.put(seen.value.id, Order { ..order, is_kept: false })
}
