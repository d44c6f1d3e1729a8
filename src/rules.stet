// The rules that every change has to follow, whichever mutation, job or sign-up makes it. If one is
// broken, nothing is saved. A `proved require` has `stet prove` show that no change can break it.
// Each section below lists its rules, and then has their functions in the same order, as does
// state.tests.
part of state

pub State is saved_state.Stored {
  keeps_members = true
  keeps_jobs = true
  staff_role = Role.baker.rank()  // The lowest rank for an export that takes `Staff`.

  fn rules(before: State, after: State, edit tx: Tx) {
    // A new table won't compile until it's listed here. Give it a rule below, if it needs one.
    State {
      names: _,
      orders: _,
      bakery: _,
      menu: _,
      usual_week: _,
      own_hours: _,
      booked: _,
      wordings: _,
    } = after

    (is_baker, today) = (roles.is_baker(tx.role), before.today(tx.now))
    setup_rules(before, after, edit tx, is_baker)
    order_rules(before, after, edit tx, is_baker, today)
    wording_rules(before, after, edit tx, is_baker, today)
    status_rules(before, after, edit tx, today)
    moving_rules(before, after, edit tx, is_baker, today)
    day_rules(before, after, edit tx, is_baker, today)

    // This says of the whole book what an invariant checks. refit.stet's proof rests on it.
    if not tx.skips_proof {
      proved require if before.totals_are_right() { after.totals_are_right() }
    }
  }

  // A release also tests these on the rows that it starts with. They're only proved of each change
  // if they're listed right here, but their functions are in the sections below.
  fn invariants(before: State, after: State, edit checks: saved_state.Checks) {
    wordings = checks.keeps_rule(
      "each order has its wording, saved under its customer",
      have_their_wordings(before, after),
    )
    proved require wordings

    adds_up = after.orders.totals_match(
      before.orders,
      key: order => order.baking_day,
      amount: order => order.hours_held().units,
      totals: after.booked,
      totals_before: before.booked,
      total: hours => hours.units,
    )
    totals = checks.keeps_rule("a day's booked hours are the work of its cakes", adds_up)
    proved require totals

    freshness = checks.keeps_rule(
      "a cake is baked by its pickup, and no earlier than it stays fresh",
      are_fresh(before, after),
    )
    proved require freshness
  }
}

// ## Names, and how the bakery is set up

fn setup_rules(before: State, after: State, edit tx: Tx, is_baker: Bool) {
  only_own_name =
    after.names.all_changes(before.names, (member_id, _, _) => member_id == tx.user_id)
  tx.guard_rule("only a baker can set someone else's name", only_own_name or is_baker)

  setup = tx.keeps_rule(
    "only a baker changes the settings, the menu or the hours",
    is_baker or has_same_setup(before, after),
  )
  proved require setup
}

fn has_same_setup(before: State, after: State) -> Bool {
  after.bakery == before.bakery
    and after.usual_week == before.usual_week
    and after.menu.all_changes(before.menu, (_, _, _) => false)
    and after.own_hours.all_changes(before.own_hours, (_, _, _) => false)
}

// ## Placing an order, and what may change about it

fn order_rules(before: State, after: State, edit tx: Tx, is_baker: Bool, today: Day) {
  placing = tx.keeps_rule(
    "a new order is the customer's own or a baker's by phone, for a cake that's offered",
    are_placed_properly(before, after, tx.user_id, is_baker),
  )
  proved require placing

  limit = tx.keeps_rule(
    "a customer who is at the daily limit places no order",
    is_baker or keeps_to_order_limit(before, after, tx.user_id, tx.now),
  )
  proved require limit

  changing = tx.keeps_rule(
    "a customer only cancels or dates new words on their own unstarted order, or makes room",
    is_baker or changes_orders_as_customer(before, after, tx.user_id, today),
  )
  proved require changing

  terms = tx.keeps_rule(
    "an order is never lost, and keeps its cake, price and pickup date",
    keep_their_terms(before, after),
  )
  proved require terms
}

fn are_placed_properly(before: State, after: State, user_id: Str, is_baker: Bool) -> Bool {
  after.orders.all_changes(before.orders, (_, old_order, new_order) => {
    (none, some(order)) = (old_order, new_order) else return true
    has_right_parties = if is_baker {
      order.customer_id == phone_customer and order.taken_by == user_id
    } else {
      order.customer_id == user_id and order.taken_by is none
    }

    has_right_parties
      and order.status is :booked
      and before.menu.get(order.cake_id) is some(entry)
      and entry.is_offered
      and entry.cake == order.cake
      and order.currency == before.bakery.currency
  })
}

// An order only counts toward the limit if it has the right time.
fn keeps_to_order_limit(before: State, after: State, user_id: Str, now: Moment) -> Bool {
  after.orders.all_changes(before.orders, (_, old_order, new_order) => {
    (none, some(order)) = (old_order, new_order) else return true
    order.placed_at == now and not before.is_at_order_limit(user_id, now)
  })
}

// A customer may cancel their own order or set its `reworded_on`, and may move anyone's cake to
// make room. `date_new_words`, `make_room_once` and `make_needed_room` say when those last two are
// right.
fn changes_orders_as_customer(before: State, after: State, user_id: Str, today: Day) -> Bool {
  after.orders.all_changes(before.orders, (_, old_order, new_order) => {
    order = old_order else return true
    changed = new_order else return false
    if changed.has_made_room and not order.has_made_room {
      return changed == Order { ..order, baking_day: changed.baking_day, has_made_room: true }
    }

    order.customer_id == user_id
      and order.is_unstarted(today)
      and (changed.status is :canceled
        or changed == Order { ..order, reworded_on: changed.reworded_on })
  })
}

fn keep_their_terms(before: State, after: State) -> Bool {
  after.orders.all_changes(before.orders, (_, old_order, new_order) => {
    agreed = old_order else return true
    new_order is some(order) and order.has_terms_of(agreed)
  })
}

// ## Wordings
// `State.invariants` adds that each order has one.

fn wording_rules(before: State, after: State, edit tx: Tx, is_baker: Bool, today: Day) {
  rewording = tx.keeps_rule(
    "a customer can only reword their own order, before it's started",
    is_baker or only_words_own(before, after, tx.user_id, today),
  )
  proved require rewording

  icing = tx.keeps_rule(
    "an inscription only changes while its cake is booked",
    only_inscribes_booked(before, after, access.writer(tx)),
  )
  proved require icing

  new_words = tx.keeps_rule(
    "an order has the date on which its customer last changed its inscription or its note",
    date_new_words(before, after, access.writer(tx), is_baker, today),
  )
  proved require new_words
}

fn only_words_own(before: State, after: State, user_id: Str, today: Day) -> Bool {
  after.wordings.all_changes(before.wordings, (id, _, wording) => {
    if wording?.owner != user_id { return false }
    order = before.orders.get(id) else return true
    order.customer_id == user_id and order.is_unstarted(today)
  })
}

// This sees only what the writer may read, and counts a wording that they can't as changed.
fn only_inscribes_booked(before: State, after: State, writer: access.Viewer) -> Bool {
  after.wordings.all_changes(before.wordings, (id, old_wording, new_wording) => {
    (some(was), some(wording)) = (old_wording, new_wording) else return true
    if before.orders.get(id)?.status == :booked and after.orders.get(id)?.status == :booked {
      return true
    }

    iced = access.read_wording(writer, was) else return false
    access.read_wording(writer, wording)?.inscription == iced.inscription
  })
}

// A customer's new words set the date, and nothing else changes it.
fn date_new_words(
  before: State,
  after: State,
  writer: access.Viewer,
  is_baker: Bool,
  today: Day,
) -> Bool {
  after.wordings.all_changes(before.wordings, (id, _, _) => {
    is_baker
      or not has_new_words(before, after, id, writer)
      or after.orders.get(id)?.reworded_on == today
  })
    and after.orders.all_changes(before.orders, (id, old_order, new_order) => {
      order = new_order else return true
      order.reworded_on == old_order?.reworded_on
        or (not is_baker
          and order.reworded_on == today
          and has_new_words(before, after, id, writer))
    })
}

// `only_words_own` keeps a customer from changing a wording that they can't read.
fn has_new_words(before: State, after: State, id: Str, writer: access.Viewer) -> Bool {
  (some(old_row), some(new_row)) =
    (before.wordings.get(id), after.wordings.get(id)) else return false
  was = access.read_wording(writer, old_row) else return false
  wording = access.read_wording(writer, new_row) else return false
  wording.inscription != was.inscription or wording.note != was.note
}

fn have_their_wordings(before: State, after: State) -> Bool {
  after.orders.all_changes(before.orders, (id, old_order, order) => {
    old_order?.customer_id == order?.customer_id
      or after.wordings.get(id)?.owner == order?.customer_id
  })
    and after.wordings.all_changes(before.wordings, (id, _, wording) => {
      wording?.owner == after.orders.get(id)?.customer_id
    })
}

// ## An order's status, and baking early

fn status_rules(before: State, after: State, edit tx: Tx, today: Day) {
  steps = tx.keeps_rule(
    "a status moves one step at a time, and no cake is ready too early",
    change_status_by_steps(before, after, today),
  )
  proved require steps

  early = tx.keeps_rule(
    "a cake is baked early exactly when it's marked ready before its baking day",
    are_early_by_date(before, after, today),
  )
  proved require early

  alone = tx.keeps_rule(
    "marking a cake ready changes no other order",
    is_marked_ready_alone(before, after),
  )
  proved require alone
}

fn change_status_by_steps(before: State, after: State, today: Day) -> Bool {
  after.orders.all_changes(before.orders, (_, old_order, new_order) => {
    (some(order), some(next)) = (old_order, new_order?.status) else return true
    if order.status is :booked and next is :ready { return order.stays_fresh_from(today) }
    next == order.status or order.status.can_become(next)
  })
}

// Nothing else changes that, so it lasts, and a cake that was ready before this rule isn't early.
fn are_early_by_date(before: State, after: State, today: Day) -> Bool {
  after.orders.all_changes(before.orders, (_, old_order, new_order) => {
    (some(was), some(order)) = (old_order, new_order) else return true
    is_marked = was.status is :booked and order.status is :ready
    order.was_ready_early == if is_marked { today < was.baking_day } else { was.was_ready_early }
  })
}

fn is_marked_ready_alone(before: State, after: State) -> Bool {
  after.orders.all_changes(before.orders, (marked_id, old_order, new_order) => {
    if old_order?.status != :booked or new_order?.status != :ready { return true }
    after.orders.all_changes(before.orders, (id, _, _) => id == marked_id)
      and after.wordings.all_changes(before.wordings, (id, _, _) => id == marked_id)
  })
}

// ## Moving a cake, and keeping it on its day

fn moving_rules(before: State, after: State, edit tx: Tx, is_baker: Bool, today: Day) {
  moves = tx.keeps_rule(
    "a cake only moves before it's baked, when its day no longer has the hours or to make room",
    move_only_with_reason(before, after, today),
  )
  proved require moves

  once = tx.keeps_rule(
    "a cake makes room at most once, with notice, and only if the baker allows that",
    make_room_once(before, after, today),
  )
  proved require once

  need = tx.keeps_rule(
    "a cake only makes room by itself, for a new order that fits no other way",
    make_needed_room(
      before,
      after,
      if is_baker { today } else { today + before.bakery.notice_days },
    ),
  )
  proved require need

  keeping = tx.keeps_rule(
    "only a baker keeps a cake or lets it move, while it's booked",
    are_kept_by_baker(before, after, is_baker),
  )
  proved require keeping

  staying = tx.keeps_rule("a kept cake never moves", kept_cakes_stay(before, after))
  proved require staying
}

fn move_only_with_reason(before: State, after: State, today: Day) -> Bool {
  after.orders.all_changes(before.orders, (_, old_order, new_order) => {
    (some(was), some(order)) = (old_order, new_order) else return true
    if order.baking_day == was.baking_day { return true }
    is_cut = after.hours_on(was.baking_day) < before.booked_on(was.baking_day)
    was.status is :booked
      and order.status is :booked
      and was.baking_day >= today
      and (is_cut or (order.has_made_room and not was.has_made_room))
  })
}

// The mark is only set by such a move, and is never taken off.
fn make_room_once(before: State, after: State, today: Day) -> Bool {
  after.orders.all_changes(before.orders, (_, old_order, new_order) => {
    order = new_order else return true
    was = old_order else return not order.has_made_room
    if order.has_made_room == was.has_made_room { return true }
    days_off = min(was.baking_day, order.baking_day) - today
    order.has_made_room
      and order.baking_day != was.baking_day
      and before.bakery.moves_cakes
      and days_off >= 2
      and days_off >= before.bakery.notice_days
  })
}

// The only other order that changes is a new one, which takes the day that the cake has left.
fn make_needed_room(before: State, after: State, earliest: Int) -> Bool {
  after.orders.all_changes(before.orders, (moved_id, old_order, new_order) => {
    was = old_order else return true
    if new_order?.has_made_room == was.has_made_room { return true }
    after.orders.size() == before.orders.size() + 1
      and after.orders.all_changes(before.orders, (id, old_other, other) => {
        if id == moved_id { return true }
        (none, some(placed)) = (old_other, other) else return false
        placed.baking_day == was.baking_day
          and schedule.baking_day(before, placed.cake, placed.pickup, earliest) is none
      })
  })
}

fn are_kept_by_baker(before: State, after: State, is_baker: Bool) -> Bool {
  after.orders.all_changes(before.orders, (_, old_order, new_order) => {
    order = new_order else return true
    was = old_order else return not order.is_kept
    order.is_kept == was.is_kept or (is_baker and was.status is :booked and order.status is :booked)
  })
}

fn kept_cakes_stay(before: State, after: State) -> Bool {
  after.orders.all_changes(before.orders, (_, old_order, new_order) => {
    (some(was), some(order)) = (old_order, new_order) else return true
    order.baking_day == was.baking_day or not (was.is_kept or order.is_kept)
  })
}

// ## Which day a cake gets, and that day's hours
// `State.invariants` adds that each day's total is right, and that each cake is fresh.

fn day_rules(before: State, after: State, edit tx: Tx, is_baker: Bool, today: Day) {
  is_not_past =
    after.orders.all_new_values(before.orders, order => order.baking_day, day => day >= today)
  not_past = tx.keeps_rule("no cake is booked on a day that has passed", is_not_past)
  proved require not_past

  dates = tx.keeps_rule(
    "a new order is for an open date, and a customer's gives notice",
    are_for_open_days(before, after, is_baker, today),
  )
  proved require dates

  latest =
    tx.keeps_rule("a cake takes the latest day that has room", take_latest_days(before, after))
  proved require latest

  capacity = tx.keeps_rule(
    "neither today nor a later day is booked for more hours than it has",
    fits_the_hours(before, after, tx.now),
  )
  proved require capacity
}

fn are_for_open_days(before: State, after: State, is_baker: Bool, today: Day) -> Bool {
  after.orders.all_changes(before.orders, (_, old_order, new_order) => {
    (none, some(order)) = (old_order, new_order) else return true
    order.pickup - today <= before.bakery.open_days
      and (is_baker or order.baking_day - today >= before.bakery.notice_days)
  })
}

fn take_latest_days(before: State, after: State) -> Bool {
  after.orders.all_changes(before.orders, (_, old_order, new_order) => {
    order = new_order else return true
    old_order?.baking_day == order.baking_day or after.has_no_later_day(order)
  })
}

pub fn State.has_no_later_day(self, order: Order) -> Bool {
  claim result == every day: Day {
    if order.baking_day < day <= order.pickup { not @has_room(day, order.cake.work) }
  }

  for day in order.baking_day + 1..=order.pickup {
    if @has_room(day, order.cake.work) { return false }
  }

  true
}

// A day can be overbooked by more work, by fewer hours of its own, or by a shorter usual week. A
// day that has passed may be, after an undo or a new usual week, and a new time zone may bring one
// back.
fn fits_the_hours(before: State, after: State, now: Moment) -> Bool {
  today = after.today(now)
  has_same_calendar =
    after.usual_week == before.usual_week and after.bakery.time_zone == before.bakery.time_zone
  after.booked.all_changes(before.booked, (day, _, _) => {
    day < today or after.booked_on(day) <= before.booked_on(day) or not after.is_overbooked(day)
  })
    and after.own_hours.all_changes(before.own_hours, (day, _, _) => not after.is_overbooked(day))
    and (has_same_calendar or after.overbooked_days(today).is_empty())
}

// In hundredths of an hour.
pub spec fn work_on(order: Order, day: Day) -> Int {
  takes_hours = order.status is not :canceled and not order.is_baked_early()
  if order.baking_day == day and takes_hours { order.cake.work.units } else { 0 }
}

pub spec fn State.totals_are_right(self) -> Bool {
  every day: Day {
    @booked_on(day).units == @orders.sum(order => work_on(order, day))
  }
}

pub proof fn totals_start_right() { claim State {}.totals_are_right() }

// A `where` on Order would panic before this rule saw a bad one, and leave its proof saying
// nothing.
fn are_fresh(before: State, after: State) -> Bool {
  after.orders.all_new_values(
    before.orders,
    order => (order.baking_day, order.pickup, order.cake.days_ahead),
    ((baking_day, pickup, days_ahead)) => 0 <= pickup - baking_day <= days_ahead,
  )
}
