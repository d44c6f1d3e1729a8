// Proves that what a screen promises is what its mutation then does.
// Nothing calls this code. `stet prove` shows that each function returns true for any arguments.
import calls { Edit, Seen }
import time { Date }
import server/backend { Staff, Tx, User }
import ./access
import ./calendar { Preview }
import ./days { Day, DayHours, Week }
import ./kitchen
import ./orders
import ./roles
import ./shop
import ./shown_order { ShownOrder }
import ./state { State }
import ./wording { Wording }

// With no user, this compares what a visitor is offered with what a customer can order. The answer
// to "Order another?" is yes.
pub fn date_is_offered_exactly_when_accepted(
  user: User?,
  edit db: State,
  edit tx: Tx,
  cake_id: Text,
  date: Date,
  wording: Wording,
) -> Bool fails nothing {
  claim result

  if (user?.role else 0) != tx.role { return true }
  if not roles.is_baker(tx.role) and db.is_at_order_limit(tx.user_id, tx.now) { return true }
  page = shop.one(user, db, tx.now, cake_id) catch _ {
    return db.menu.get(cake_id)?.is_offered != true
  }

  is_offered = page.pickups.possible.has(date)
  shown_ids = Set.of(access.writer(tx).repeated_ids(db, cake_id, date.day_number(), wording.name))
  _ = orders.place(
    edit db,
    edit tx,
    Seen.of(page.offer),
    date,
    wording,
    shown_ids: shown_ids,
  ) catch _ {
    return not is_offered
  }

  is_offered
}

// New hours are refused exactly when their preview shows a cake that's stuck, and otherwise
// make just the moves that it shows. These two say nothing if the preview itself is refused.
pub fn usual_week_is_saved_as_shown(
  staff: Staff,
  edit db: State,
  edit tx: Tx,
  week: Week,
) -> ProofOnly<Bool> {
  claim if succeeds { result }

  preview = calendar.preview_usual_week(staff, db, tx.now, week)
  change = Edit.of(db.usual_week, week)
  _ = calendar.set_usual_week(staff, edit db, edit tx, Seen.of(preview), change) catch _ {
    return proof_only(preview is :stuck(_))
  }

  proof_only(preview.has_just_the_moves(old db, db))
}

pub fn own_hours_are_saved_as_shown(
  staff: Staff,
  edit db: State,
  edit tx: Tx,
  date: Date,
  hours: DayHours?,
) -> ProofOnly<Bool> {
  claim if succeeds { result }

  day = date.day_number()
  if day < db.today(tx.now) { return proof_only(true) }
  preview = calendar.preview_own_hours(staff, db, tx.now, date, hours)
  change = Edit.of(db.own_hours.get(day), hours)
  _ = calendar.set_own_hours(staff, edit db, edit tx, Seen.of(preview), date, change) catch _ {
    return proof_only(preview is :stuck(_))
  }

  proof_only(preview.has_just_the_moves(old db, db))
}

// However old the preview that's sent with new hours, they make no move that it didn't show.
pub fn usual_week_moves_nothing_unseen(
  staff: Staff,
  edit db: State,
  edit tx: Tx,
  seen: Seen<Preview>,
  change: Edit<Week>,
) -> ProofOnly<Bool> {
  claim if succeeds { result }

  _ = calendar.set_usual_week(staff, edit db, edit tx, seen, change)
  proof_only(seen.value.has_just_the_moves(old db, db))
}

pub fn own_hours_move_nothing_unseen(
  staff: Staff,
  edit db: State,
  edit tx: Tx,
  seen: Seen<Preview>,
  date: Date,
  change: Edit<DayHours?>,
) -> ProofOnly<Bool> {
  claim if succeeds { result }

  _ = calendar.set_own_hours(staff, edit db, edit tx, seen, date, change)
  proof_only(seen.value.has_just_the_moves(old db, db))
}

// Whenever a cake is marked ready and then canceled, its day gets back its work just once, and no
// other day gains or loses any hours.
pub fn hours_come_back_once(
  staff: Staff,
  edit db: State,
  edit marking: Tx,
  edit canceling: Tx,
  as_booked: Seen<ShownOrder>,
  as_ready: Seen<ShownOrder>,
  day: Day,
) -> Bool {
  claim if succeeds { result }

  order = db.orders.get(as_booked.value.id) else return true
  if as_ready.value.id != as_booked.value.id { return true }
  booked = db.booked_on(day).units
  work = if day == order.baking_day { order.cake.work.units } else { 0 }
  is_early = db.today(marking.now) < order.baking_day

  kitchen.mark_ready(staff, edit db, edit marking, as_booked)
  back_at_once = booked - db.booked_on(day).units
  orders.cancel(edit db, edit canceling, as_ready)
  back_in_all = booked - db.booked_on(day).units
  back_in_all == work and back_at_once == if is_early { work } else { 0 }
}

// From a screen that's up to date, a baker's undo is only refused if a ready cake has given back
// its hours, and its day no longer has them. That day hasn't passed, so she can add hours to it.
pub fn undo_is_only_refused_for_lack_of_hours(
  staff: Staff,
  edit db: State,
  edit tx: Tx,
  id: Text,
) -> Bool {
  claim if succeeds { result }

  order = db.orders.get(id) else return true
  if not roles.is_baker(tx.role) or order.status is not :ready | :picked_up { return true }
  lacks_hours = order.status is :ready
    and order.hours_held() == 0
    and order.baking_day >= db.today(tx.now)
    and db.booked_on(order.baking_day) + order.cake.work > db.hours_on(order.baking_day)
  seen = Seen.of(ShownOrder(db, access.writer(tx), id))
  kitchen.undo(staff, edit db, edit tx, seen) catch _ { return lacks_hours }
  not lacks_hours
}
