// Finds a place for an order, and keeps each day's booked hours in step with its orders.
import ./cake { Cake }
import ./days { Day }
import ./order { Order, Status }
import ./schedule
import ./state { State }

// The days that a new order may use, for its baking and for its pickup.
pub data OpenDays { first: Day, last: Day }

pub fn OpenDays.new(db: State, now: Moment, notice_days: Int) -> OpenDays {
  today = db.today(now)
  OpenDays { first: today + notice_days, last: today + db.bakery.open_days }
}

// The calendar that a customer sees and the order that they place both ask this, so they agree.
pub fn OpenDays.baking_day(self, db: State, cake: Cake, pickup: Day) -> Day? {
  if pickup > @last { none } else { schedule.baking_day(db, cake, pickup, @first) }
}

pub fn OpenDays.possible_pickups(self, db: State, cake: Cake) -> List<Day> {
  claim every pickup: Day {
    result.has(pickup) == (@baking_day(db, cake, pickup) is not none)
  }

  var pickups = List<Day>()
  for pickup in @first..=@last {
    if @baking_day(db, cake, pickup) is not none { pickups.push(pickup) }
  }

  pickups
}

// Saves an order that isn't in the book, and takes its hours from its baking day.
pub fn put_in(edit db: State, id: Str, order: Order) {
  db.booked.put(order.baking_day, db.booked_on(order.baking_day) + order.hours_held())
  db.orders.insert(id, order)
}

// Removes an order from the book and gives back its hours, so that it can be put in again, changed.
pub fn take_out(edit db: State, id: Str) -> Order {
  order = db.orders.get(id) else panic("only an order that's in the book is taken out")
  db.booked.put(order.baking_day, db.booked_on(order.baking_day) - order.hours_held())
  db.orders.remove(id)
  order
}

pub fn set_status(edit db: State, id: Str, status: Status) {
  order = take_out(edit db, id)
  put_in(edit db, id, Order { ..order, status })
}
