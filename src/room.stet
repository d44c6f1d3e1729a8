// Finds room for an order that doesn't fit, where moving one booked cake to another day would do.
import ../share/hours { Hours }
import ./cake { Cake, DaysAhead }
import ./days { Day }
import ./order { Order }
import ./state { State }

// One cake's move. `leaves` is how many free hours the day that it's taken from would then have.
pub data Move { id: Text, from: Day, to: Day, leaves: Hours, days_ahead: Int }

// Returns the move that makes room for the cake on the latest day that any does. Of several, that's
// of the cake that keeps longest, and then of the latest order.
pub fn find_move(db: State, cake: Cake, pickup: Day, today: Day) -> Move? {
  if not db.bakery.moves_cakes { return none }
  free = FreeHours(db, today, pickup)
  for day in reverse max(free.first, pickup - cake.days_ahead)..=pickup {
    enough = free.moves_from(db, day).filter(move => cake.work <= move.leaves)
    if enough.max_by(move => (move.days_ahead, move.id[..])) is some(best) { return best }
  }

  none
}

// The most free hours that moving one cake could leave on a day.
pub data Opening { day: Day, hours: Hours }

// These are the same for any new cake, so the shop works them out once for all of its dates.
pub fn openings(db: State, today: Day, last: Day) -> List<Opening> {
  if not db.bakery.moves_cakes { return [] }
  free = FreeHours(db, today, last)
  var found = List<Opening>()
  for day in free.first..=last {
    if free.moves_from(db, day).max_by(move => move.leaves) is some(best) {
      found.push(Opening { day, hours: best.leaves })
    }
  }

  found
}

pub fn Opening.suits(self, cake: Cake, pickup: Day) -> Bool {
  cake.work <= @hours and 0 <= pickup - @day <= cake.days_ahead
}

// Each day's free hours, from the first that a cake may leave or move to. Every cake in a full book
// tries up to 91 days, which would be slow if each were looked up in the tables.
type FreeHours { first: Day, hours: List<Hours> }

const max_days_ahead = 90
claim every days: DaysAhead { days <= max_days_ahead }

// Covers any day that a cake could move to, if it's baked by `last`.
fn FreeHours.new(db: State, today: Day, last: Day) -> FreeHours {
  // A customer whose cake moves has all of tomorrow to reword or cancel it.
  first: Day = today + max(2, db.bakery.notice_days)
  var hours = List<Hours>()
  for day in first..=last + max_days_ahead { hours.push(db.hours_on(day) - db.booked_on(day)) }
  FreeHours { first, hours }
}

fn FreeHours.on(self, day: Day) -> Hours { @hours[day - @first] }

// Returns a move for each of the day's cakes that may make one.
fn FreeHours.moves_from(self, db: State, day: Day) -> List<Move> {
  var moves = List<Move>()
  for (id, order) in db.orders.all_with_key(it => it.baking_day, day).to_list() {
    if order.status is not :booked or order.is_kept or order.has_made_room { continue }
    to = @latest_other_day(order) else continue
    leaves = @on(day) + order.cake.work
    moves.push(Move { id, from: day, to, leaves, days_ahead: order.cake.days_ahead })
  }

  moves
}

fn FreeHours.latest_other_day(self, order: Order) -> Day? {
  for day in reverse max(@first, order.pickup - order.cake.days_ahead)..=order.pickup {
    if day != order.baking_day and order.cake.work <= @on(day) { return day }
  }

  none
}
