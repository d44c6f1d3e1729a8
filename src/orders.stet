// Placing an order, and what its customer can do with it afterward.
import calls { Edit, Seen }
import time { Date }
import server/backend { Now, Tx, User }
import server/private_rows { Private }
import ./access { OrderAction }
import ./booking { OpenDays, Place }
import ./cake { Cake }
import ./days { Day, day_text }
import ./order { Order }
import ./order_mail
import ./roles
import ./room { Move }
import ./schedule
import ./shop { Offer }
import ./shown_order { ListedOrder, ShownOrder }
import ./state { State }
import ./wording { Wording }

// The pickup date is open, and some day suits the cake after the notice that the caller has to
// give, or would once another cake had moved.
spec fn fits(db: State, tx: Tx, cake: Cake, pickup: Day) -> Bool {
  today = db.today(tx.now)
  notice_days = if roles.is_baker(tx.role) { 0 } else { db.bakery.notice_days }
  pickup - today <= db.bakery.open_days
    and (room.can_make_room(db, cake, pickup, today) or any day: Day {
      day - today >= notice_days and schedule.suits(db, cake, pickup, day)
    })
}

// The order would repeat one that the caller hasn't been shown.
spec fn repeats_unseen(
  db: State,
  tx: Tx,
  offer: Offer,
  pickup: Date,
  name: Str,
  shown_ids: Set<Text>,
) -> Bool {
  any id: Text {
    access.writer(tx).would_repeat(db, id, offer.id, pickup.day_number(), name)
      and not shown_ids.has(id)
  }
}

// Returns the new order's id. Changes are made one at a time, so of two customers who go for the
// last hours, the second finds them taken. `shown_ids` has the orders that the caller was shown
// when they said yes to "Order another?".
// allow(mass-assignment): all of a wording is its customer's to write.
export mutation place(
  edit db: State,
  edit tx: Tx,
  seen: Seen<Offer>,
  pickup_date: Date,
  wording: Wording,
  shown_ids: Set<Text> = Set(),
) -> Text {
  // The rules would let this refuse everyone, order a cake twice with no yes, or save another order
  // than the one that was asked for.
  claim succeeds
    == ((old db).menu.row(seen.value.id) is some(entry)
      and entry.is_offered
      and seen.value == Offer(seen.value.id, entry.cake, (old db).bakery.currency)
      and (roles.is_baker(tx.role) or not (old db).is_at_order_limit(tx.user_id, tx.now))
      and not repeats_unseen(old db, old tx, seen.value, pickup_date, wording.name, shown_ids)
      and fits(old db, old tx, entry.cake, pickup_date.day_number()))
  claim if succeeds {
    db.orders.row(result) is some(saved)
      and saved.cake_id == seen.value.id
      and saved.cake.price == seen.value.price
      and saved.currency == seen.value.currency
      and saved.pickup == pickup_date.day_number()
      and identical(db.wordings.row(result), some(Private(saved.customer_id, wording)))
  }

  // Nor do the rules say which cake makes room.
  claim if succeeds {
    every id: Text {
      id == result
        or identical(db.orders.row(id), (old db).orders.row(id))
        or (db.orders.row(result) is some(saved)
          and room.is_first_choice(old db, id, saved.cake, saved.pickup, (old db).today(tx.now)))
    }
  }

  // The question comes before any other refusal. If the first order took the last hours, "Choose
  // another date" would lead to a second cake.
  (viewer, pickup) = (access.writer(tx), pickup_date.day_number())
  viewer.check_repeats_were_shown(db, seen.value.id, pickup, wording.name, shown_ids)
  viewer.check_order_limit(db, tx.now)
  (order, move) = plan_order(db, tx, seen, pickup)

  id = tx.new_id()
  if move is some(aside) { move_and_mail(edit db, edit tx, aside) }
  save_and_mail(edit db, edit tx, id, order, wording)
  id
}

// Returns the order to save, and any move that has to come first. Fails if the cake isn't offered
// as it was seen, or doesn't fit.
fn plan_order(db: State, tx: Tx, seen: Seen<Offer>, pickup: Day) -> (Order, Move?) {
  (cake_id, currency) = (seen.value.id, db.bakery.currency)
  cake = access.offered_cake(db, cake_id)
  seen.check_unchanged(Offer(cake_id, cake, currency))

  open_days = OpenDays(db, tx.now, access.notice_days(db, tx.role))
  Place { baking_day, move } =
    open_days.place_for(db, cake, pickup) else fail calls.invalid(why_not(open_days, pickup))

  (customer_id, taken_by) = access.writer(tx).new_order_parties()
  order = Order {
    customer_id,
    taken_by,
    placed_at: tx.now,
    cake_id,
    cake,
    currency,
    pickup,
    baking_day,
  }

  (order, move)
}

fn why_not(open_days: OpenDays, pickup: Day) -> Text {
  if pickup < open_days.first {
    return "It's too late to order for {day_text(pickup)}. Choose a later date."
  }

  if pickup > open_days.last {
    return "Orders are only open up to {day_text(open_days.last)}."
  }

  "There isn't enough baking time left for {day_text(pickup)}. Choose another date."
}

fn move_and_mail(edit db: State, edit tx: Tx, move: Move) {
  booking.move_aside(edit db, move)
  order_mail.queue_correction(edit tx, move.id, :moved_to(move.to))
}

fn save_and_mail(edit db: State, edit tx: Tx, id: Str, order: Order, wording: Wording) {
  booking.put_in(edit db, id, order)
  db.wordings.insert(id, Private(order.customer_id, wording))
  order_mail.queue(edit tx, id, :booked)
}

// The orders to show with "Order another?"
export query repeated(
  user: User,
  db: State,
  cake_id: Text,
  pickup: Date,
  name: Text,
) -> List<ShownOrder> {
  viewer = access.viewer(user)
  viewer.repeated_ids(db, cake_id, pickup.day_number(), name).map(id => ShownOrder(db, viewer, id))
}

// The soonest pickup comes first.
export query mine(user: User, db: State) -> List<ShownOrder> {
  viewer = access.viewer(user)
  viewer.own_order_ids(db).map(id => ShownOrder(db, viewer, id)).sorted_by(order => order.pickup)
}

pub data OrderPage { listed: ListedOrder, directions: Text }

export query one(user: User, db: State, now: Now, id: Text) -> OrderPage {
  viewer = access.viewer(user)
  listed = ListedOrder(db, viewer, id, db.today(now))
  OrderPage { listed, directions: viewer.directions(db, viewer.order(db, id)) }
}

// allow(mass-assignment): all of a wording is its customer's to write.
export mutation reword(edit db: State, edit tx: Tx, id: Text, change: Edit<Wording>) -> Wording {
  (viewer, today) = (access.writer(tx), db.today(tx.now))
  order = viewer.order_to_change(db, id, :reword, today)
  saved = ShownOrder(db, viewer, id).wording
  wording = change.over(saved)
  access.check_new_wording(order, saved, wording)
  db.wordings.put(id, Private(order.customer_id, wording))

  // The rules read a wording as its writer.
  prove db.wordings.row(id) is some(stored) and access.read_wording(viewer, stored) == wording

  if viewer.updates_reworded_on(saved, wording) {
    db.orders.put(id, Order { ..order, reworded_on: today })
  }

  wording
}

// allow(mass-assignment): what was seen is only compared.
export mutation cancel(edit db: State, edit tx: Tx, seen: Seen<ShownOrder>) {
  _ = order_to_decide(db, tx, seen, :cancel)
  booking.set_status(edit db, seen.value.id, :canceled)
  order_mail.queue(edit tx, seen.value.id, :canceled)
}

// Returns the order if the caller may do this to it, and it's still as they saw it.
pub fn order_to_decide(db: State, tx: Tx, seen: Seen<ShownOrder>, action: OrderAction) -> Order {
  (viewer, id) = (access.writer(tx), seen.value.id)
  order = viewer.order_to_change(db, id, action, db.today(tx.now))
  seen.check_unchanged(ShownOrder(db, viewer, id))
  order
}
