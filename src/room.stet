// Finds room for an order that doesn't fit, where moving one booked cake to another day would do.
import ../share/hours { Hours }
import ./cake { Cake, DaysAhead }
import ./days { Day }
import ./order { Order }
import ./schedule
import ./state { State }

// The baker's words for when a cake may make room, and where it may go.
pub spec fn may_move(db: State, order: Order, to: Day, today: Day) -> Bool {
  db.bakery.moves_cakes
    and order.status is :booked
    and not order.is_kept
    and not order.has_made_room
    and to != order.baking_day
    and schedule.suits(db, order.cake, order.pickup, to)
    and is_far_enough(db, order.baking_day, today)
    and is_far_enough(db, to, today)
}

spec fn is_far_enough(db: State, day: Day, today: Day) -> Bool {
  day > today + 1 and day >= today + db.bakery.notice_days
}

// Moving just this order would leave the cake enough hours, on a day when it may be baked.
pub spec fn would_make_room(db: State, order: Order, cake: Cake, pickup: Day, today: Day) -> Bool {
  0 <= pickup - order.baking_day <= cake.days_ahead
    and cake.work.units <= hours_without(db, order)
    and any to: Day { may_move(db, order, to, today) }
}

pub spec fn can_make_room(db: State, cake: Cake, pickup: Day, today: Day) -> Bool {
  any id: Text {
    db.orders.row(id) is some(order) and would_make_room(db, order, cake, pickup, today)
  }
}

// Of the orders that would do, this is on the latest day, then keeps longest, and then is the
// latest.
pub spec fn is_first_choice(db: State, id: Str, cake: Cake, pickup: Day, today: Day) -> Bool {
  db.orders.row(id) is some(chosen)
    and would_make_room(db, chosen, cake, pickup, today)
    and every other_id: Text {
      if db.orders.row(other_id) is some(other)
          and would_make_room(db, other, cake, pickup, today) {
        (other.baking_day, other.cake.days_ahead, other_id[..])
          <= (chosen.baking_day, chosen.cake.days_ahead, id)
      }
    }
}

// In hundredths of an hour.
spec fn hours_without(db: State, order: Order) -> Int {
  db.hours_on(order.baking_day).units - db.booked_on(order.baking_day).units + order.cake.work.units
}

// One cake's move. `leaves` is how many free hours the day that it's taken from would then have.
pub data Move { id: Text, from: Day, to: Day, leaves: Hours, days_ahead: Int }

// It describes a saved order, and takes it to the latest day that it may move to.
pub spec fn Move.is_right(self, db: State, today: Day) -> Bool {
  db.orders.row(@id) is some(order)
    and @from == order.baking_day
    and @leaves.units == hours_without(db, order)
    and @days_ahead == order.cake.days_ahead
    and may_move(db, order, @to, today)
    and every day: Day { day <= @to or not may_move(db, order, day, today) }
}

// Returns the move that makes room for the cake on the latest day that any does. Of several, that's
// of the cake that keeps longest, and then of the latest order.
pub fn find_move(db: State, cake: Cake, pickup: Day, today: Day) -> Move? {
  claim (result is not none) == can_make_room(db, cake, pickup, today)
  claim if result is some(move) {
    move.is_right(db, today) and is_first_choice(db, move.id, cake, pickup, today)
  }

  if not db.bakery.moves_cakes { return none }
  free = FreeHours(db, today, pickup)
  for day in reverse max(free.first, pickup - cake.days_ahead)..=pickup {
    enough = free.moves_from(db, day).filter(move => cake.work <= move.leaves)
    if enough.max_by(move => (move.days_ahead, move.id[..])) is some(best) { return best }
  }

  none
}

// The most free hours that moving one cake could leave on a day.
pub data Opening { day: Day, hours: Hours }

// These are the same for any new cake, so the shop works them out once for all of its dates.
pub fn openings(db: State, today: Day, last: Day) -> List<Opening> {
  claim every cake: Cake, pickup: Day {
    if pickup <= last {
      result.any(opening => opening.suits(cake, pickup)) == can_make_room(db, cake, pickup, today)
    }
  }

  if not db.bakery.moves_cakes { return [] }
  free = FreeHours(db, today, last)
  var found = List<Opening>()
  for day in free.first..=last {
    invariant every opening in found { opening.is_real(db, today) }
    invariant every id: Text, to: Day {
      if db.orders.row(id) is some(order)
          and order.baking_day < day
          and may_move(db, order, to, today) {
        any opening in found {
          opening.day == order.baking_day and opening.hours.units >= hours_without(db, order)
        }
      }
    }

    if free.moves_from(db, day).max_by(move => move.leaves) is some(best) {
      found.push(Opening { day, hours: best.leaves })
    }
  }

  found
}

spec fn Opening.is_real(self, db: State, today: Day) -> Bool {
  any move: Move {
    move.is_right(db, today) and move.from == @day and move.leaves == @hours
  }
}

pub fn Opening.suits(self, cake: Cake, pickup: Day) -> Bool {
  cake.work <= @hours and 0 <= pickup - @day <= cake.days_ahead
}

// Each day's free hours, from the first that a cake may leave or move to. Every cake in a full book
// tries up to 91 days, which would be slow if each were looked up in the tables.
type FreeHours { today: Day, first: Day, hours: List<Hours> }

spec fn FreeHours.is_of(self, db: State) -> Bool {
  db.bakery.moves_cakes and @first == @today + max(2, db.bakery.notice_days) and every day: Day {
    if 0 <= day - @first < @hours.size {
      @hours[day - @first].units == db.hours_on(day).units - db.booked_on(day).units
    }
  }
}

const max_days_ahead = 90
claim every days: DaysAhead { days <= max_days_ahead }

// Covers any day that a cake could move to, if it's baked by `last`.
fn FreeHours.new(db: State, today: Day, last: Day) -> FreeHours {
  claim result.today == today and if db.bakery.moves_cakes { result.is_of(db) }

  // A customer whose cake moves has all of tomorrow to reword or cancel it.
  first: Day = today + max(2, db.bakery.notice_days)
  var hours = List<Hours>()
  for day in first..=last + max_days_ahead { hours.push(db.hours_on(day) - db.booked_on(day)) }
  FreeHours { today, first, hours }
}

fn FreeHours.on(self, day: Day) -> Hours { @hours[day - @first] }

// Returns a move for each of the day's cakes that may make one.
fn FreeHours.moves_from(self, db: State, day: Day) -> List<Move> {
  proved require @is_of(db) and day >= @first
  claim every move in result { move.from == day and move.is_right(db, @today) }
  claim every id: Text, to: Day {
    if db.orders.row(id) is some(order)
        and order.baking_day == day
        and may_move(db, order, to, @today) {
      any move in result { move.id == id }
    }
  }

  orders = db.orders.all_with_key(it => it.baking_day, day).to_list()
  var moves = List<Move>()
  for at, (id, order) in orders {
    invariant every move in moves { move.from == day and move.is_right(db, @today) }
    invariant every i in 0..at {
      every to: Day {
        if may_move(db, orders[i].1, to, @today) {
          any move in moves { move.id == orders[i].0 }
        }
      }
    }

    if order.status is not :booked or order.is_kept or order.has_made_room { continue }
    to = @latest_other_day(order) else continue
    leaves = @on(day) + order.cake.work
    moves.push(Move { id, from: day, to, leaves, days_ahead: order.cake.days_ahead })
  }

  moves
}

spec fn FreeHours.could_take(self, order: Order, day: Day) -> Bool {
  day != order.baking_day
    and 0 <= order.pickup - day <= order.cake.days_ahead
    and day >= @first
    and (day - @first >= @hours.size or order.cake.work <= @hours[day - @first])
}

fn FreeHours.latest_other_day(self, order: Order) -> Day? {
  claim if result is some(day) { @could_take(order, day) and day - @first < @hours.size }
  claim every day: Day {
    if @could_take(order, day) { result is some(latest) and latest >= day }
  }

  for day in reverse max(@first, order.pickup - order.cake.days_ahead)..=order.pickup {
    if day != order.baking_day and order.cake.work <= @on(day) { return day }
  }

  none
}
