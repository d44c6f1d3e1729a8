// What the proofs in refit.stet are written in terms of. None of this runs.
part of refit

spec fn is_on_overbooked_day(db: State, id: Str, today: Day) -> Bool {
  db.orders.row(id) is some(order)
    and order.baking_day >= today
    and db.is_overbooked(order.baking_day)
}

// The order is as it was, or it has left an overbooked day, unbaked, for the latest that has room.
spec fn is_unchanged_or_rebooked(before: State, after: State, id: Str, today: Day) -> Bool {
  identical(after.orders.row(id), before.orders.row(id))
    or (before.orders.row(id) is some(was)
      and after.orders.row(id) is some(order)
      and order == Order { ..was, baking_day: order.baking_day }
      and was.status is :booked
      and not was.is_kept
      and is_on_overbooked_day(before, id, today)
      and order.baking_day >= today
      and 0 <= order.pickup - order.baking_day <= order.cake.days_ahead
      and every day: Day {
        if order.baking_day < day <= order.pickup { not after.has_room(day, order.cake.work) }
      })
}

spec fn only_adds_what_fits(before: State, after: State) -> Bool {
  every day: Day {
    after.booked_on(day) <= before.booked_on(day) or not after.is_overbooked(day)
  }
}

// ## That enough cakes are displaced

spec fn work_of_one(id: Str, db: State, day: Day) -> Int {
  claim result >= 0

  if db.orders.row(id) is some(order) { work_on(order, day) } else { 0 }
}

// How much of the day these orders take up, in hundredths of an hour.
spec fn work_of(ids: [Text], db: State, day: Day) -> Int {
  claim result >= 0

  ids.sum(id => work_of_one(id, db, day))
}

spec fn fits_without(ids: [Text], db: State, day: Day) -> Bool {
  db.booked_on(day).units - work_of(ids, db, day) <= db.hours_on(day).units
}

proof fn total_is_work_of_all(db: State, day: Day) {
  claim db.orders.sum(order => work_on(order, day)) == work_of(db.orders.contents().keys(), db, day)
}

// A list that leaves out none of a day's cakes has all of its work, whatever their order.
proof fn covers_the_work(listed: [Text], ids: [Text], db: State, day: Day) {
  require ids.all_distinct(id => id)
  require every id in ids { work_of_one(id, db, day) == 0 or listed.has(id) }
  claim work_of(ids, db, day) <= work_of(listed, db, day)
  decreases ids.size

  if ids.size > 0 {
    if listed.find(ids[0]) is some(at) {
      covers_the_work(listed.without(at), ids.without(0), db, day)
    } else {
      covers_the_work(listed, ids.without(0), db, day)
    }
  }
}
