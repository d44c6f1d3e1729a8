// An order as it's saved.
import ../share/hours { Hours }
import ./cake { Cake }
import ./days { Day }

pub type Status = booked | ready | picked_up | canceled

// The customer of an order that a baker takes by phone. It's no account's id, so only bakers can
// see such an order, whoever they are at the time.
pub const phone_customer = "phone"

// An order has its own copy of the cake, so a change to the menu doesn't change what was agreed.
pub data Order {
  customer_id: Text,
  taken_by: Text? = none,  // The id of the baker who took it by phone.
  placed_at: Moment,
  cake_id: Text,
  cake: Cake,
  currency: Text,
  pickup: Day,
  baking_day: Day,
  status: Status = :booked,
  is_kept: Bool = false,        // The baker has kept it on its baking day.
  has_made_room: Bool = false,  // It has moved for another order, which it may only do once.
  // When it was last marked ready, its baking day was still to come. This stays true after an undo
  // or a canceling, so to know whether it's baked early now, ask `is_baked_early`.
  was_ready_early: Bool = false,
  reworded_on: Day? = none,  // When its customer last changed its inscription or its note.
}

// Whether the two are the same in all but their baking day, their status and their marks.
pub fn Order.has_terms_of(self, other: Order) -> Bool {
  // This also covers a field that's added later.
  claim result
    == (self == Order {
      ..other,
      baking_day: @baking_day,
      status: @status,
      is_kept: @is_kept,
      has_made_room: @has_made_room,
      was_ready_early: @was_ready_early,
      reworded_on: @reworded_on,
    })

  @customer_id == other.customer_id
    and @taken_by == other.taken_by
    and @placed_at == other.placed_at
    and @cake_id == other.cake_id
    and @cake == other.cake
    and @currency == other.currency
    and @pickup == other.pickup
}

// Whether it was baked in spare time, and so has given back its hours.
pub fn Order.is_baked_early(self) -> Bool { @was_ready_early and @status is :ready | :picked_up }

// How much of its baking day the order takes up.
pub fn Order.hours_held(self) -> Hours {
  // The rules and the code both call this, so only these claims would notice a mistake in it.
  claim (result == 0) == (@status is :canceled or (@status is not :booked and @was_ready_early))
  claim if result != 0 { result == @cake.work }

  if @status is :canceled or @is_baked_early() { 0 } else { @cake.work }
}

// Whether the baker can't have started on it, as far as the order book knows.
pub fn Order.is_unstarted(self, today: Day) -> Bool { @status is :booked and today < @baking_day }

// Whether a cake that's made on this day would still be fresh at pickup.
pub fn Order.stays_fresh_from(self, day: Day) -> Bool { @pickup - day <= @cake.days_ahead }

pub table Status.can_become(self, next: Status) -> Bool {
  :booked    | :ready or :canceled                => true
  :ready     | :booked or :picked_up or :canceled => true
  :picked_up | :ready                             => true
  _          | _                                  => false
}

// Only the rules use that table, so no other proof would notice if it allowed too much.
pub proof fn steps_are_single(status: Status, next: Status) {
  claim if status is :canceled {
    not status.can_become(next)
  } else if next is :canceled {
    status.can_become(next) == (status is not :picked_up)
  } else {
    status.can_become(next) == ((Int(next) - Int(status)).abs() == 1)
  }
}
