// These tests break each rule on purpose. The mutations never do, so nothing else would notice if
// one were weakened or removed. They're in the order of rules.stet. A change that breaks several
// rules is stopped by the first.
import ./bakery_details { NoticeDays }
import ./booking
import ./order { Status }
import ./samples { lemon }

// Day 0 is a Thursday. Every Wednesday and Thursday has 6 hours, and Ann's order has 3 of day 7's.
fn sample_state() -> State {
  var db = State { usual_week: Week { wednesday: 6, thursday: 6 } }
  db.menu.put("lemon", MenuEntry { cake: lemon })
  db.menu.put("hidden", MenuEntry { cake: lemon, is_offered: false })
  force(edit db, "ann's", order_by("ann"))
  db
}

fn order_by(user_id: Str, status: Status = :booked) -> Order {
  Order {
    customer_id: if user_id == "baker" { phone_customer } else { user_id },
    taken_by: if user_id == "baker" { user_id } else { none },
    placed_at: Moment.epoch(),
    cake_id: "lemon",
    cake: lemon,
    currency: "USD",
    pickup: 7,
    baking_day: 7,
    status,
  }
}

fn placed_on(day: Day, user_id: Str) -> Order {
  Order { ..order_by(user_id), placed_at: Moment.epoch() + 24h * day }
}

// Saves an order with no checks, but keeps the days' totals right, and gives a new one a wording.
fn force(edit db: State, id: Str, order: Order) {
  if db.orders.get(id) is some(previous) {
    db.booked.put(previous.baking_day, db.booked_on(previous.baking_day) - previous.hours_held())
  } else {
    word(edit db, id, order.customer_id, "Hello")
  }

  db.booked.put(order.baking_day, db.booked_on(order.baking_day) + order.hours_held())
  db.orders.put(id, order)
}

fn word(edit db: State, id: Str, owner: Str, inscription: Str) {
  db.wordings.put(id, Private(owner, Wording { inscription, name: owner }))
}

// Returns the rule that stops this edit, or "". The user "baker" is one, and the rest are
// customers.
fn broken_rule(
  user_id: Str,
  today: Day = 0,
  start: State? = none,
  make_edit: fn(edit State),
) -> Text {
  role = if user_id == "baker" { Role.baker } else { Role.customer }
  before = copy start else sample_state()
  var after = copy before
  var tx = saved_state.fake_tx(user_id, Moment.epoch() + 24h * today, role.rank())
  make_edit(edit after)
  saved_state.run_rules(before, after, edit tx)
  if tx.broken_rule is some(rule) { "{rule.text()}" } else { "" }
}

fn baked_early(user_id: Str, status: Status = :ready) -> Order {
  Order { ..order_by(user_id, status), was_ready_early: true }
}

// Ann's cake and one like it fill day 7, which Bo needs for a cake that's made on the day.
const torte = Cake { ..lemon, days_ahead: 0 }

fn full_day() -> State {
  var db = sample_state()
  db.bakery.moves_cakes = true
  db.menu.put("torte", MenuEntry { cake: torte })
  force(edit db, "cy's", order_by("cy"))
  db
}

fn moved_aside(user_id: Str) -> Order {
  Order { ..order_by(user_id), baking_day: 6, has_made_room: true }
}

// Saves Bo's new order, and makes this of Ann's.
fn rule_against_room(
  anns: Order = moved_aside("ann"),
  start: State? = none,
  today: Day = 0,
) -> Text {
  broken_rule("bo", today: today, start: copy start else full_day(), db => {
    force(edit db, "ann's", anns)
    force(edit db, "new", Order { ..placed_on(today, "bo"), cake_id: "torte", cake: torte })
  })
}

// ## Names, and how the bakery is set up

test "only a baker can set someone else's name" {
  expect broken_rule(each("ann", "baker"), db => db.names.put("ann", "Ann")) == ""
  expect broken_rule("bo", db => db.names.put("ann", "Ann")).contains("else's name")
}

test "only a baker changes the settings, the menu or the hours" {
  user = each("ann", "baker")
  rules = [
    broken_rule(user, db => db.menu.put("new", MenuEntry { cake: lemon })),
    broken_rule(user, db => { db.bakery.notice_days = 0 }),
    broken_rule(user, db => db.own_hours.put(5, 8)),
    broken_rule(user, db => { db.usual_week.monday = 8 }),
  ]
  expect rules.all(rule => rule.is_empty() == (user == "baker"))
}

// ## Placing an order, and what may change about it

test "a baker's order is in nobody's account, and says who took it" {
  expect broken_rule("baker", db => force(edit db, "new", order_by("baker"))) == ""
  order = each(
    Order { ..order_by("baker"), customer_id: "baker" },
    Order { ..order_by("baker"), customer_id: "ann" },
    Order { ..order_by("baker"), taken_by: none },
  )
  expect broken_rule("baker", db => force(edit db, "new", order)).contains("a new order")
}

test "a customer's new order is their own, for a cake that's offered" {
  expect broken_rule("bo", db => force(edit db, "new", order_by("bo"))) == ""
  order = each(
    order_by("ann"),
    Order { ..order_by("baker"), taken_by: "bo" },
    order_by("bo", :ready),
    Order { ..order_by("bo"), cake_id: "hidden" },
    Order { ..order_by("bo"), cake: Cake { ..lemon, price: 1 } },
    Order { ..order_by("bo"), currency: "EUR" },
  )
  expect broken_rule("bo", db => force(edit db, "new", order)).contains("a new order")
}

test "a customer who is at the daily limit places no order" {
  var start = sample_state()
  (user, count) = (each("bo", "baker"), each(99, 100))
  for i in 0..count { force(edit start, "{i}", order_by(user, :canceled)) }
  rule = broken_rule(user, start: start, db => force(edit db, "new", order_by(user)))
  expect if user == "bo" and count == 100 { rule.contains("daily limit") } else { rule == "" }

  backdated = Order { ..order_by("bo"), placed_at: Moment.epoch() - 24h }
  expect broken_rule("bo", db => force(edit db, "new", backdated)).contains("daily limit")
}

test "a customer only cancels their own order, before it's started, and doesn't just move it" {
  (canceled, moved) = (order_by("ann", :canceled), Order { ..order_by("ann"), baking_day: 6 })
  expect broken_rule("ann", today: 6, db => force(edit db, "ann's", canceled)) == ""
  expect broken_rule("ann", today: 7, db => force(edit db, "ann's", canceled)).contains("cancel")
  expect broken_rule("bo", db => force(edit db, "ann's", canceled)).contains("cancel")
  expect broken_rule("ann", db => force(edit db, "ann's", moved)).contains("cancel")
}

test "a customer's order may move someone else's cake, and change nothing else about it" {
  expect rule_against_room() == ""
  changed = each(
    Order { ..moved_aside("ann"), status: :canceled },
    Order { ..moved_aside("ann"), is_kept: true },
    Order { ..moved_aside("ann"), has_made_room: false },
  )
  expect rule_against_room(anns: changed).contains("only cancels")
}

test "an order is never lost, and keeps its cake, price and pickup date" {
  changed = each(
    order_by("bo"),
    Order { ..order_by("ann"), pickup: 8 },
    Order { ..order_by("ann"), currency: "EUR" },
    Order { ..order_by("ann"), cake: Cake { ..lemon, price: 99 } },
  )
  expect broken_rule("baker", db => force(edit db, "ann's", changed)).contains("never lost")
  expect broken_rule("baker", db => db.orders.remove("ann's")).contains("never lost")
}

// ## Wordings

test "a customer can only reword their own order, before it's started" {
  expect broken_rule("baker", db => word(edit db, "ann's", "ann", "Hi")) == ""
  expect broken_rule("ann", db => {
    word(edit db, "ann's", "ann", "Hi")
    force(edit db, "ann's", Order { ..order_by("ann"), reworded_on: 0 })
  }) == ""

  expect broken_rule("ann", today: 7, db => word(edit db, "ann's", "ann", "Hi")).contains("reword")
  expect broken_rule("ann", db => word(edit db, "ann's", "bo", "Hi")).contains("reword")
  expect broken_rule("bo", db => word(edit db, "ann's", each("ann", "bo"), "Hi")).contains("reword")
}

test "an inscription only changes while its cake is booked" {
  var start = sample_state()
  (status, inscription) = (each(Status.booked, :ready, :picked_up), each("Hello", "Hi"))
  force(edit start, "ann's", order_by("ann", status))
  rule = broken_rule("baker", start: start, db => {
    db.wordings.put("ann's", Private("ann", Wording { inscription, name: "Annie" }))
  })

  expect if status is :booked or inscription == "Hello" {
    rule == ""
  } else {
    rule.contains("inscription")
  }
}

test "an inscription doesn't change as its cake is marked ready" {
  rule = broken_rule("baker", today: 7, db => {
    word(edit db, "ann's", "ann", "Hi")
    force(edit db, "ann's", order_by("ann", :ready))
  })

  expect rule.contains("inscription")
}

test "an order has the date on which its customer last changed its inscription or its note" {
  (wording, has_new_words) = each(
    (Wording { inscription: "Hi", name: "ann" }, true),
    (Wording { inscription: "Hello", name: "ann", note: "No nuts" }, true),
    (Wording { inscription: "Hello", name: "Annie", phone: "555 0100" }, false),
    (Wording { inscription: "Hello", name: "ann" }, false),
  )
  user = each("ann", "baker")
  reworded_on: Day? = each(none, some(1), some(2), some(3))
  var start = sample_state()
  force(edit start, "ann's", Order { ..order_by("ann"), reworded_on: 1 })
  rule = broken_rule(user, today: 2, start: start, db => {
    db.wordings.put("ann's", Private("ann", wording))
    force(edit db, "ann's", Order { ..order_by("ann"), reworded_on })
  })

  right_date = if user == "ann" and has_new_words { 2 } else { 1 }
  expect if reworded_on == right_date { rule == "" } else { rule.contains("last changed") }
}

test "a new order hasn't been reworded" {
  order = Order { ..order_by("bo"), reworded_on: 0 }
  expect broken_rule("bo", db => force(edit db, "new", order)).contains("last changed")
}

test "each order has its wording, saved under its customer" {
  rules = [
    broken_rule("baker", db => db.wordings.remove("ann's")),
    broken_rule("baker", db => word(edit db, "ann's", each("baker", "bo"), "Hi")),
    broken_rule("bo", db => word(edit db, "no order's", "bo", "Hi")),
    broken_rule("bo", db => {
      force(edit db, "new", order_by("bo"))
      db.wordings.remove("new")
    }),
    broken_rule("baker", db => {
      force(edit db, "new", order_by("baker"))
      word(edit db, "new", "bo", "Hi")
    }),
  ]
  expect rules.all(rule => rule.contains("has its wording"))
}

// ## An order's status, and baking early

test "a status moves one step at a time, and no cake is ready too early" {
  (ready, picked_up) = (baked_early("ann"), order_by("ann", :picked_up))
  expect broken_rule("baker", today: 5, db => force(edit db, "ann's", ready)) == ""
  expect broken_rule("baker", today: 4, db => force(edit db, "ann's", ready)).contains("early")
  expect broken_rule("baker", today: 7, db => force(edit db, "ann's", picked_up)).contains("step")
}

test "a cake is baked early exactly when it's marked ready before its baking day" {
  (today, was_ready_early) = (each(6, 7, 8), each(false, true))
  ready = Order { ..order_by("ann", :ready), was_ready_early }
  rule = broken_rule("baker", today: today, db => force(edit db, "ann's", ready))
  expect if was_ready_early == (today == 6) { rule == "" } else { rule.contains("baked early") }
}

test "no later step changes whether a cake was baked early" {
  (was, changed) = each(
    (baked_early("ann"), order_by("ann", :picked_up)),
    (baked_early("ann", :picked_up), order_by("ann", :ready)),
    (order_by("ann", :picked_up), baked_early("ann")),
    (order_by("ann", :ready), baked_early("ann")),
  )
  var start = sample_state()
  force(edit start, "ann's", was)
  expect broken_rule("baker", today: 6, start: start, db => force(edit db, "ann's", changed))
    .contains("baked early")
}

// An earlier release saved no `was_ready_early`, so its orders are read with the default.
test "a cake that was ready before hours were given back keeps them, until it's marked again" {
  var db = sample_state()
  force(edit db, "ann's", order_by("ann", :ready))
  force(edit db, "bo's", order_by("bo"))
  baker = access.writer(saved_state.fake_tx("baker", Moment.epoch(), Role.baker.rank()))
  expect db.booked_on(7) == 6 and baker.marks(baker.order(db, "ann's")).is_empty()
  booking.set_status(edit db, "ann's", :booked)
  expect db.booked_on(7) == 6
  booking.set_ready(edit db, "ann's", 5)
  expect db.booked_on(7) == 3 and baker.marks(baker.order(db, "ann's")) == [:baked_early]
}

test "marking a cake ready changes no other order" {
  changes_wording = each(false, true)
  rule = broken_rule("baker", today: 6, start: full_day(), db => {
    force(edit db, "ann's", baked_early("ann"))
    if changes_wording {
      word(edit db, "cy's", "cy", "Hi")
    } else {
      force(edit db, "cy's", order_by("cy", :canceled))
    }
  })

  expect rule.contains("no other order")
}

// ## Moving a cake, and keeping it on its day

// Ann's cake moves to day 8, and the 3 hours that it had on day 7 are cut to these.
fn rule_against_move(status: Status, hours_left: DayHours, today: Day) -> Text {
  order = Order { ..order_by("ann", status), pickup: 8 }
  var start = sample_state()
  force(edit start, "ann's", order)
  broken_rule("baker", today: today, start: start, db => {
    db.own_hours.put(7, hours_left)
    db.own_hours.put(8, 3)
    force(edit db, "ann's", Order { ..order, baking_day: 8 })
  })
}

test "a cake only moves before it's baked, when its day no longer has the hours" {
  expect rule_against_move(:booked, hours_left: 2.99, today: 7) == ""
  expect rule_against_move(:booked, hours_left: 3, today: 7).contains("only moves")
  expect rule_against_move(:booked, hours_left: 0, today: 8).contains("only moves")
  status = each(Status.ready, :picked_up, :canceled)
  expect rule_against_move(status, hours_left: 0, today: 7).contains("only moves")
}

test "a cake only makes room if the baker allows that, and with notice" {
  (moves_cakes, notice_days, today, is_allowed): (Bool, NoticeDays, Day, Bool) = each(
    (false, 1, 0, false),
    (true, 0, 4, true),
    (true, 0, 5, false),
    (true, 6, 0, true),
    (true, 7, 0, false),
  )
  var start = full_day()
  start.bakery = Bakery { moves_cakes, notice_days }
  rule = rule_against_room(start: start, today: today)
  expect if is_allowed { rule == "" } else { rule.contains("with notice") }
}

test "a cake makes room at most once, and only such a move marks it" {
  marked = Order { ..order_by("ann"), has_made_room: true }
  var start = full_day()
  force(edit start, "ann's", marked)
  expect broken_rule("baker", start: copy start, db => force(edit db, "ann's", moved_aside("ann")))
    .contains("only moves")

  rules = [
    broken_rule("baker", start: start, db => force(edit db, "ann's", order_by("ann"))),
    broken_rule("baker", start: full_day(), db => force(edit db, "ann's", marked)),
    broken_rule("ann", db => force(edit db, "new", marked)),
  ]
  expect rules.all(rule => rule.contains("at most once"))
}

test "a cake only makes room by itself, for a new order that fits no other way" {
  needy = Order { ..order_by("bo"), cake_id: "torte", cake: torte }
  (new_orders, movers): (List<Order>, List<Text>) = each(
    ([], ["ann"]),
    ([order_by("bo")], ["ann"]),  // This one would have fitted on day 6.
    ([Order { ..needy, pickup: 8, baking_day: 8 }], ["ann"]),
    ([needy], ["ann", "cy"]),
  )
  rule = broken_rule("bo", start: full_day(), db => {
    for name in movers { force(edit db, "{name}'s", moved_aside(name)) }
    for order in new_orders { force(edit db, "new", order) }
  })

  expect rule.contains("by itself")
}

test "only a baker keeps a cake or lets it move, while it's booked" {
  (status, was_kept) = (each(Status.booked, :ready), each(false, true))
  order = Order { ..order_by("ann", status), is_kept: was_kept }
  var start = sample_state()
  force(edit start, "ann's", order)
  changed = Order { ..order, is_kept: not was_kept }
  rule = broken_rule("baker", start: start, db => force(edit db, "ann's", changed))
  expect if status is :booked { rule == "" } else { rule.contains("keeps a cake") }

  kept_at_once = Order { ..order_by("bo"), is_kept: true }
  expect broken_rule("bo", db => force(edit db, "new", kept_at_once)).contains("keeps a cake")
}

test "a kept cake never moves" {
  (was_kept, is_kept) = each((true, true), (true, false), (false, true))
  var start = sample_state()
  force(edit start, "ann's", Order { ..order_by("ann"), is_kept: was_kept })
  rule = broken_rule("baker", start: start, db => {
    db.own_hours.put(7, 0)
    force(edit db, "ann's", Order { ..order_by("ann"), baking_day: 6, is_kept })
  })

  expect rule.contains("never moves")
}

// ## Which day a cake gets, and that day's hours

test "no cake is booked on a day that has passed" {
  var start = sample_state()
  start.bakery.notice_days = 0
  (user, today) = (each("bo", "baker"), each(7, 8))
  rule = broken_rule(
    user,
    today: today,
    start: start,
    db => force(edit db, "new", placed_on(today, user)),
  )
  expect if today == 8 { rule.contains("passed") } else { rule == "" }
}

test "a new order is for an open date" {
  (user, days_off) = (each("bo", "baker"), each(90, 91))
  today = 7 - days_off
  rule = broken_rule(user, today: today, db => force(edit db, "new", placed_on(today, user)))
  expect if days_off == 91 { rule.contains("open date") } else { rule == "" }
}

test "a customer's new order gives notice" {
  var start = sample_state()
  start.bakery.notice_days = 3
  (user, today) = (each("bo", "baker"), each(4, 5))
  rule = broken_rule(
    user,
    today: today,
    start: start,
    db => force(edit db, "new", placed_on(today, user)),
  )
  expect if user == "bo" and today == 5 { rule.contains("notice") } else { rule == "" }
}

test "a cake takes the latest day that has room" {
  too_soon = Order { ..order_by("bo"), baking_day: 6 }
  expect broken_rule("bo", db => force(edit db, "new", too_soon)).contains("latest day")
}

test "neither today nor a later day is booked for more hours than it has" {
  rules = [
    broken_rule("bo", db => {
      for id in ["one", "two"] { force(edit db, id, order_by("bo")) }
    }),
    broken_rule("baker", db => db.own_hours.put(7, 2.99)),
    broken_rule("baker", today: 7, db => { db.usual_week.thursday = 2 }),
  ]
  expect rules.all(rule => rule.contains("more hours"))
  expect broken_rule("baker", db => db.own_hours.put(7, 3)) == ""
  expect broken_rule("baker", today: 8, db => { db.usual_week.thursday = 2 }) == ""
}

test "undoing ready doesn't book a day for more hours than it has, unless that has passed" {
  var start = sample_state()
  force(edit start, "ann's", baked_early("ann"))
  start.own_hours.put(7, 2.99)
  today = each(6, 7, 8)
  rule = broken_rule("baker", today: today, start: start, db => {
    booking.set_status(edit db, "ann's", :booked)
  })

  expect if today == 8 { rule == "" } else { rule.contains("more hours") }
}

test "a new time zone doesn't bring back a day that has more work than hours" {
  var start = sample_state()
  start.usual_week.thursday = 2
  today = each(8, 9)
  rule = broken_rule("baker", today: today, start: start, db => {
    db.bakery.time_zone = "Pacific/Honolulu"
  })

  expect if today == 8 { rule.contains("more hours") } else { rule == "" }
}

test "a day's booked hours are the work of its cakes" {
  expect broken_rule("baker", db => db.booked.put(7, each(0, 4))).contains("work of its cakes")
}

test "a cake is baked by its pickup, and no earlier than it stays fresh" {
  pickup = each(6, 7, 9, 10)
  rule = broken_rule("bo", db => force(edit db, "new", Order { ..order_by("bo"), pickup }))
  expect if pickup is 7 | 9 { rule == "" } else { rule.contains("stays fresh") }
}

// ## What the rules and the code share

test "a day with the largest total that can be saved has no room" {
  var db = sample_state()
  db.booked.put(7, Hours.units(Int.max_value()))
  expect not db.has_room(7, 24)
}

// The rules and the code both take today's date from this, and it has no claim.
test "a day ends at midnight in the bakery's time zone, in winter and in summer" {
  (time_zone, midnight, next_date) = each(
    ("UTC", "2027-03-02T00:00:00Z", "2027-03-02"),
    ("America/New_York", "2027-03-14T05:00:00Z", "2027-03-14"),
    ("America/New_York", "2027-03-15T04:00:00Z", "2027-03-15"),
    ("Asia/Kolkata", "2027-12-31T18:30:00Z", "2028-01-01"),
  )
  db = State { bakery: Bakery { time_zone } }
  now = time.parse(midnight) else never
  next_day = time.Date.parse(next_date)?.day_number() else never
  expect db.today(now) == next_day and db.today(now - 1ms) == next_day - 1
}
