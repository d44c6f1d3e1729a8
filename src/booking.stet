// Finds a place for an order, and keeps each day's booked hours in step with its orders.
import ./cake { Cake }
import ./days { Day }
import ./order { Order, Status }
import ./room { Move, Opening }
import ./schedule
import ./state { State }

// The days that a new order may use, for its baking and for its pickup.
pub data OpenDays { today: Day, first: Day, last: Day }

pub fn OpenDays.new(db: State, now: Moment, notice_days: Int) -> OpenDays {
  today = db.today(now)
  OpenDays { today, first: today + notice_days, last: today + db.bakery.open_days }
}

// The day for a new order, and the move that has to come first if it doesn't fit as things stand.
pub data Place { baking_day: Day, move: Move? = none }

pub fn OpenDays.place_for(self, db: State, cake: Cake, pickup: Day) -> Place? {
  if pickup > @last { return none }
  if schedule.baking_day(db, cake, pickup, @first) is some(baking_day) {
    return Place { baking_day }
  }

  move = try room.find_move(db, cake, pickup, @today)
  Place { baking_day: move.from, move }
}

pub fn OpenDays.openings(self, db: State) -> List<Opening> { room.openings(db, @today, @last) }

// promises.stet proves that these are the dates for which an order finds a place.
pub fn OpenDays.possible_pickups(self, db: State, cake: Cake, openings: [Opening]) -> List<Day> {
  claim every pickup: Day {
    result.has(pickup) == (@first <= pickup <= @last and @is_possible(db, cake, pickup, openings))
  }

  var pickups = List<Day>()
  for pickup in @first..=@last {
    if @is_possible(db, cake, pickup, openings) { pickups.push(pickup) }
  }

  pickups
}

fn OpenDays.is_possible(self, db: State, cake: Cake, pickup: Day, openings: [Opening]) -> Bool {
  schedule.baking_day(db, cake, pickup, @first) is not none
    or openings.any(opening => opening.suits(cake, pickup))
}

// Saves an order that isn't in the book, and takes its hours from its baking day.
pub fn put_in(edit db: State, id: Str, order: Order) {
  db.booked.put(order.baking_day, db.booked_on(order.baking_day) + order.hours_held())
  db.orders.insert(id, order)
}

// Removes an order from the book and gives back its hours, so that it can be put in again, changed.
pub fn take_out(edit db: State, id: Str) -> Order {
  order = db.orders.get(id) else panic("only an order that's in the book is taken out")
  db.booked.put(order.baking_day, db.booked_on(order.baking_day) - order.hours_held())
  db.orders.remove(id)
  order
}

pub fn set_status(edit db: State, id: Str, status: Status) {
  order = take_out(edit db, id)
  put_in(edit db, id, Order { ..order, status })
}

pub fn set_ready(edit db: State, id: Str, today: Day) {
  order = take_out(edit db, id)
  put_in(edit db, id, Order { ..order, status: :ready, was_ready_early: today < order.baking_day })
}

pub fn move_aside(edit db: State, move: Move) {
  order = take_out(edit db, move.id)
  put_in(edit db, move.id, Order { ..order, baking_day: move.to, has_made_room: true })
}
