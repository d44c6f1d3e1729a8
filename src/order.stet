// An order as it's saved.
import ../share/hours { Hours }
import ./cake { Cake }
import ./days { Day }

pub type Status = booked | ready | picked_up | canceled

// An order has its own copy of the cake, so a change to the menu doesn't change what was agreed.
pub data Order {
  customer_id: Text,
  placed_at: Moment,
  cake_id: Text,
  cake: Cake,
  currency: Text,
  pickup: Day,
  baking_day: Day,
  status: Status = :booked,
}
  // No cake is baked after its pickup, or further ahead than it stays fresh.
  where @pickup - @cake.days_ahead <= @baking_day <= @pickup

// Whether the two are the same in all but their baking day and their status.
pub fn Order.has_terms_of(self, other: Order) -> Bool {
  @customer_id == other.customer_id
    and @placed_at == other.placed_at
    and @cake_id == other.cake_id
    and @cake == other.cake
    and @currency == other.currency
    and @pickup == other.pickup
}

// How much of its baking day the order takes up.
pub fn Order.hours_held(self) -> Hours {
  if @status is :canceled { 0 } else { @cake.work }
}

// Whether the baker can't have started on it, as far as the order book knows.
pub fn Order.is_unstarted(self, today: Day) -> Bool { @status is :booked and today < @baking_day }

// Whether a cake that's made on this day would still be fresh at pickup.
pub fn Order.stays_fresh_from(self, day: Day) -> Bool { @pickup - day <= @cake.days_ahead }

pub table Status.can_become(self, next: Status) -> Bool {
  :booked    | :ready or :canceled                => true
  :ready     | :booked or :picked_up or :canceled => true
  :picked_up | :ready                             => true
  _          | _                                  => false
}
