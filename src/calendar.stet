// The baker's hours: her usual week, and the dates that differ from it.
import calls { Edit, Seen }
import time { Date }
import server/backend { Now, Staff, Tx }
import ../share/hours { Hours }
import ./access { Viewer }
import ./days { Day, DayHours, Week, date_of, day_text }
import ./order { Order }
import ./order_mail
import ./refit { CannotMove, Refitted, dry_run, refit }
import ./shown_order { ShownOrder }
import ./state { State }

pub data DayLoad {
  key date: Date,
  hours: Hours,
  booked: Hours,
  cake_count: Int,
  usual_hours: Hours,
  own_hours: DayHours?,
}

pub fn DayLoad.new(db: State, day: Day) -> DayLoad {
  DayLoad {
    date: date_of(day),
    hours: db.hours_on(day),
    booked: db.booked_on(day),
    cake_count: db.orders.count_by(it => it.baking_day, day),
    usual_hours: db.usual_week.hours_on(day),
    own_hours: db.own_hours.get(day),
  }
}

pub data Month { today: Date, first: Date, days: List<DayLoad>, usual_week: Week }

// Gives the month that has this date in it, or else the present one.
export query month(_: Staff, db: State, now: Now, around: Date?) -> Month {
  today = date_of(db.today(now))
  shown = (around else today).year_month()
  days = shown.first_day().through(shown.last_day()).map(date => DayLoad(db, date.day_number()))
  Month { today, first: shown.first_day(), days, usual_week: db.usual_week }
}

// allow(mass-assignment): a baker may set all of the week, and what was seen is only compared.
export mutation set_usual_week(
  staff: Staff,
  edit db: State,
  edit tx: Tx,
  seen: Seen<Preview>,
  change: Edit<Week>,
) -> Week {
  week = change.over(db.usual_week)
  db.usual_week = week
  refit_as_previewed(edit db, edit tx, seen, access.baker(staff), db.today(tx.now))
  week
}

// With none, the date goes back to its weekday's usual hours.
// allow(mass-assignment): what was seen is only compared.
export mutation set_own_hours(
  staff: Staff,
  edit db: State,
  edit tx: Tx,
  seen: Seen<Preview>,
  date: Date,
  change: Edit<DayHours?>,
) -> DayHours? {
  (day, today) = (date.day_number(), db.today(tx.now))
  if day < today { fail calls.invalid("That day has passed.") }

  own_hours = change.over(db.own_hours.get(day))
  put_own_hours(edit db, day, own_hours)
  refit_as_previewed(edit db, edit tx, seen, access.baker(staff), today)
  own_hours
}

fn put_own_hours(edit db: State, day: Day, own_hours: DayHours?) {
  if own_hours is some(hours) { db.own_hours.put(day, hours) } else { db.own_hours.remove(day) }
}

// Moves the cakes that no longer fit, and tells their customers. Fails unless those are the moves
// that the baker saw.
fn refit_as_previewed(
  edit db: State,
  edit tx: Tx,
  seen: Seen<Preview>,
  viewer: Viewer,
  today: Day,
) {
  before = copy db
  moved = refit(edit db, today) catch stuck { fail calls.invalid(refusal_text(stuck)) }
  made = show_moves(before, Refitted { db: copy db, moved }, viewer)
  seen.check_unchanged(made, message: "Check which cakes would move, and save again.")
  for id in moved {
    order = db.orders.get(id) else panic("an order is never lost")
    order_mail.queue_correction(edit tx, id, :moved_to(order.baking_day))
  }
}

fn cake_on_its_day(order: Order) -> Text { "{order.cake.name} on {day_text(order.baking_day)}" }

fn refusal_text(stuck: CannotMove) -> Text {
  cake = cake_on_its_day(stuck.order)
  match stuck.obstacle {
    :baked => "{cake} is already baked, so its hours have to stay."
    :kept => "{cake} is kept on that day. Let it move first."
    :no_room => "{cake} would no longer fit, and no other day that keeps it fresh has room. Add hours to one, or cancel that order."
  }
}

// ## Showing what new hours would do, before they're saved

pub data ShownMove { order: ShownOrder, to: Date }

// Each obstacle comes with what the dialog's sentence is made from. A preview that changes stops
// her next save, so a kept cake, whose sentence names no customer, leaves out its wording.
pub type StuckCake = baked(ShownOrder) | kept(order_id: Text, cake: Text) | no_room(ShownOrder)

pub type Preview = moves(List<ShownMove>) | stuck(StuckCake)

// allow(mass-assignment): nothing is saved.
export query preview_usual_week(staff: Staff, db: State, now: Now, week: Week) -> Preview {
  var trial = copy db
  trial.usual_week = week
  preview(trial, access.baker(staff), db.today(now))
}

export query preview_own_hours(
  staff: Staff,
  db: State,
  now: Now,
  date: Date,
  hours: DayHours?,
) -> Preview {
  var trial = copy db

  // allow(lost-edit): this is a dry run.
  put_own_hours(edit trial, date.day_number(), hours)
  preview(trial, access.baker(staff), db.today(now))
}

// `trial` has the new hours, and its cakes haven't moved yet.
fn preview(trial: State, viewer: Viewer, today: Day) -> Preview {
  after = dry_run(trial, today) catch stuck { return :stuck(show_stuck(trial, stuck, viewer)) }
  show_moves(trial, after, viewer)
}

fn show_stuck(db: State, stuck: CannotMove, viewer: Viewer) -> StuckCake {
  match stuck.obstacle {
    :baked => :baked(ShownOrder(db, viewer, stuck.id))
    :kept => :kept(stuck.id, cake_on_its_day(stuck.order))
    :no_room => :no_room(ShownOrder(db, viewer, stuck.id))
  }
}

fn show_moves(before: State, after: Refitted, viewer: Viewer) -> Preview {
  claim if succeeds and after.lists_all_changes(before) {
    result.has_just_the_moves(before, after.db)
  }

  var moves = List<ShownMove>()
  for at, id in after.moved {
    invariant moves.size == at and every i in 0..at { moves[i].order.id == after.moved[i] }
    invariant every move in moves { move.is_made_in(after.db) }

    to = date_of(viewer.order(after.db, id).baking_day)
    moves.push(ShownMove { order: ShownOrder(before, viewer, id), to })
  }

  :moves(moves)
}

spec fn ShownMove.is_made_in(self, db: State) -> Bool {
  db.orders.row(@order.id) is some(saved) and date_of(saved.baking_day) == @to
}

// Each cake that's shown is on the day that's shown, and no other has changed.
pub spec fn Preview.has_just_the_moves(self, before: State, after: State) -> Bool {
  opaque

  :moves(moves) = self else return false
  (every move in moves { move.is_made_in(after) }) and every id: Text {
    identical(after.orders.row(id), before.orders.row(id))
      or any move in moves { move.order.id == id }
  }
}
