// When the baker cuts her hours, the cakes that no longer fit are booked again on other days.
part refit_proofs

import ../share/hours { Hours }
import ./booking
import ./days { Day }
import ./order { Order }
import ./schedule
import ./state { State, work_on }

// Why a cake that no longer fits can't go to another day.
pub type Obstacle = baked | kept | no_room

pub data CannotMove { id: Text, order: Order, obstacle: Obstacle }

// Returns the ids of the orders that it moved. If it fails, `db` is half changed and mustn't be
// kept.
pub fn refit(edit db: State, today: Day) -> List<Text> {
  ids = all_displaced(db, today)

  // They're all taken out first, since one may fit in the hours that another leaves behind.
  var waiting = Map<Text, Order>()
  for at, id in ids {
    invariant every day: Day {
      db.booked_on(day).units == (old db).booked_on(day).units - work_of(ids[..at], old db, day)
    }

    invariant only_adds_what_fits(old db, db)
    invariant every key: Text {
      if waiting.has(key) {
        ids.has(key)
          and db.orders.row(key) is none
          and identical(waiting.get(key), (old db).orders.row(key))
          and is_on_overbooked_day(old db, key, today)
      } else {
        identical(db.orders.row(key), (old db).orders.row(key))
      }
    }

    waiting[id] = booking.take_out(edit db, id)
  }

  for id, order in waiting {
    invariant if (old db).totals_are_right() {
      every day: Day { day < today or not db.is_overbooked(day) }
    }

    invariant only_adds_what_fits(old db, db)
    invariant every key: Text {
      _rest.has(key) or is_unchanged_or_rebooked(old db, db, key, today)
    }

    invariant every key: Text {
      ids.has(key) or identical(db.orders.row(key), (old db).orders.row(key))
    }

    book_again(edit db, id, order, today)
  }

  if not db.overbooked_days(today).is_empty() {
    too_few_moved(proof_only((old db).totals_are_right()))
  }

  ids
}

pub data Refitted { db: State, moved: List<Text> }

pub spec fn Refitted.lists_all_changes(self, before: State) -> Bool {
  every id: Text {
    @moved.has(id) or identical(@db.orders.row(id), before.orders.row(id))
  }
}

// Returns what `refit` would do.
pub fn dry_run(db: State, today: Day) -> Refitted {
  claim if succeeds { result.lists_all_changes(db) }

  var trial = copy db
  moved = refit(edit trial, today)
  Refitted { db: trial, moved }
}

// The proof shows that this is only reached from wrong totals, which no change can save.
fn too_few_moved(totals_were_right: ProofOnly<Bool>) -> never {
  proved require not totals_were_right

  panic("too few cakes were displaced")
}

fn book_again(edit db: State, id: Str, order: Order, today: Day) {
  // Baked comes first, since letting a baked cake move wouldn't help.
  if order.status is not :booked { fail CannotMove { id, order, obstacle: :baked } }
  if order.is_kept { fail CannotMove { id, order, obstacle: :kept } }
  baking_day = schedule.baking_day(db, order.cake, order.pickup, today)
    else fail CannotMove { id, order, obstacle: :no_room }
  booking.put_in(edit db, id, Order { ..order, baking_day })
}

fn all_displaced(db: State, today: Day) -> List<Text> {
  claim every id in result { is_on_overbooked_day(db, id, today) }
  claim every day: Day {
    if day >= today and db.totals_are_right() { fits_without(result, db, day) }
  }

  days = db.overbooked_days(today)
  var ids = List<Text>()
  for at, day in days {
    invariant every done in days[..at] {
      if db.totals_are_right() { fits_without(ids, db, done) }
    }

    ids.append(displaced_from(db, day))
  }

  ids
}

// Returns the orders that don't fit in the day's hours. Cakes that are already baked get those
// hours first, then those that the baker has kept there, then the ones that keep least long, which
// are hardest to move, and then the earliest orders. One that was baked early needs none.
fn displaced_from(db: State, day: Day) -> List<Text> {
  claim every id in result { db.orders.row(id)?.baking_day == day }
  claim if db.totals_are_right() { fits_without(result, db, day) }

  var orders = db.orders.all_with_key(it => it.baking_day, day).to_list()
  spec listed = orders.map(row => row.0)
  proof covers_the_work(listed, db.orders.contents().keys(), db, day)
  proof total_is_work_of_all(db, day)
  prove work_of(listed, db, day) == orders.sum(row => work_on(row.1, day))
  orders.sort_by(((_, order)) => {
    is_unbaked = order.status is :booked
    (is_unbaked, is_unbaked and not order.is_kept, order.cake.days_ahead)
  })

  var free: Hours = db.hours_on(day), displaced = List<Text>()
  for at, (id, order) in orders {
    invariant free >= 0
    invariant db.hours_on(day).units - free.units + work_of(displaced, db, day)
      == orders[..at].sum(row => work_on(row.1, day))

    held = order.hours_held()
    prove held.units == work_on(order, day) and held.units == work_of_one(id, db, day)
    if held <= free { free -= held } else { displaced.push(id) }
  }

  displaced
}
