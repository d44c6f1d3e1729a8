// What the server saves. Rows are held in memory, and each change is synced to a log on disk before
// the reply is sent. rules.stet has the rules that every change follows.
part rules

import time
import tzdata
import server/members
import server/private_rows { Private }
import server/saved_state { Tx }
import server/store
import ../share/hours { Hours }
import ./access
import ./bakery_details { Bakery }
import ./cake { Cake, Work }
import ./days { Day, DayHours, Week }
import ./order { Order, phone_customer }
import ./roles { Role }
import ./schedule
import ./wording { Wording }

// A form shows the message that follows each `where`.
pub type UserName = Text
  where not it.is_blank() and it.char_count() <= 100, "Enter a name of up to 100 characters."

// A cake that isn't offered is hidden from customers, as when it's out of season.
pub data MenuEntry { cake: Cake, is_offered: Bool = true }

// A day's total has no upper limit, since undoing "ready" can add to one that has passed.
pub type BookedHours = Hours where it >= 0

// A canceled order is only in the first of these.
pub data OrderIndexes {
  customer: store.Index<Text>,
  baking_day: store.Index<Day>,
  pickup: store.Index<Day>,
  next_step_due: store.Index<Day>,
}

pub OrderIndexes is store.Indexes<Text, Order> {
  fn add_keys(edit self, _id: Text, order: Order) {
    @customer.add(order.customer_id)
    if order.status is :canceled { return }
    @baking_day.add(order.baking_day)
    @pickup.add(order.pickup)
    if order.status is :booked { @next_step_due.add(order.baking_day) }
    if order.status is :ready { @next_step_due.add(order.pickup) }
  }
}

pub type State {
  // By user id. Show these to others, and not email addresses.
  pub names: store.Table<Text, UserName> = store.Table(),
  pub bakery: Bakery = Bakery {},
  pub menu: store.Table<Text, MenuEntry> = store.Table(),  // by cake id
  pub usual_week: Week = Week {},
  pub own_hours: store.Table<Day, DayHours> = store.Table(),  // These replace the usual week's.
  // The work that each day has been given.
  pub booked: store.Table<Day, BookedHours> = store.Table(),

  // These two are by order id. The schedule needs everyone's orders, so what's personal is kept
  // apart, where only access.stet can read it.
  pub orders: store.Table<Text, Order, store.InMemory, OrderIndexes> = store.Table(),
  pub wordings: store.Table<Text, Private<Wording>> = store.Table(),
}

pub State is store.Tables

pub const database = saved_state.Database<State>.new()

// Users sign in with an email address that they've shown is theirs. Their session is in a cookie.
pub const store_options: saved_state.Options = saved_state.Options {
  members: members.Options {
    token_transport: :cookie,
    names: :confirmed_emails,
    // So that an admin who leaves can be removed by another. Any admin can then demote or disable
    // the rest, so say that in your README.
    top_role: Role.admin.rank(),
  },
}

// Returns the date at the bakery. If a later release were to drop its time zone, that's UTC's.
pub fn State.today(self, now: Moment) -> Day { day_in(@bakery.time_zone, now) }

fn day_in(time_zone: Str, now: Moment) -> Day {
  (tzdata.load(time_zone)?.to_local(now).date else time.date(now)).day_number()
}

// Canceled orders are kept and take no hours, so without this one account could fill the server.
pub const daily_order_limit = 100

pub fn State.is_at_order_limit(self, customer_id: Str, now: Moment) -> Bool {
  newest = @orders.all_with_key(it => it.customer, customer_id).reversed().limit(daily_order_limit)
  newest.values().count(order => now - order.placed_at < 24h) == daily_order_limit
}

// ## A day's hours
// The rules and the code both call these, so only their own claims would notice a mistake in one.

pub fn State.hours_on(self, day: Day) -> DayHours {
  claim if @own_hours.get(day) is some(own) {
    result == own
  } else {
    result == @usual_week.hours_on(day)
  }

  @own_hours.get(day) else @usual_week.hours_on(day)
}

pub fn State.booked_on(self, day: Day) -> BookedHours {
  claim if @booked.get(day) is some(total) { result == total } else { result == 0 }

  @booked.get(day) else 0
}

pub fn State.has_room(self, day: Day, work: Work) -> Bool {
  claim result == (work.units <= @hours_on(day).units - @booked_on(day).units)
  claim never panics  // The rules call this outside any request, where a panic ends the server.

  // A day's total has no upper limit, so adding to it could overflow.
  @booked_on(day) <= @hours_on(day) - work
}

pub fn State.is_overbooked(self, day: Day) -> Bool {
  claim result == (@hours_on(day).units - @booked_on(day).units < 0)

  @booked_on(day) > @hours_on(day)
}

pub fn State.overbooked_days(self, today: Day) -> List<Day> {
  claim every day: Day {
    result.has(day) == (day >= today and @booked_on(day) > @hours_on(day))
  }

  @booked.all().from(today).keys().filter(day => @is_overbooked(day))
}
