// Who may see and do what. Queries and mutations get their rows from these functions, and don't
// test the user themselves. An export that's only for bakers takes `Staff` as well.
import calls
import time { Date }
import server/backend { Staff, Tx, User }
import server/members { Member }
import server/private_rows { Private }
import ../share/refusals { already_ordered }
import ./bakery_details { NoticeDays }
import ./cake { Cake }
import ./days { Day, date_of, day_text }
import ./order { Order, Status, phone_customer }
import ./roles
import ./state { State, daily_order_limit, work_on }
import ./wording { Wording }

// Who is asking. Only this module can make one, so an export can't ask as someone else.
pub check Viewer { id: Text, is_baker: Bool }

pub fn viewer(user: User) -> Viewer { Viewer { id: user.id, is_baker: roles.is_baker(user.role) } }

pub fn baker(staff: Staff) -> Viewer {
  Viewer { id: staff.id, is_baker: roles.is_baker(staff.role) }
}

// A mutation asks as whoever its change is for, since that's who the rules are about.
pub fn writer(tx: Tx) -> Viewer { Viewer { id: tx.user_id, is_baker: roles.is_baker(tx.role) } }

// ## The shop

// The cakes that anyone may see and order, with their ids.
pub fn offered_cakes(db: State) -> List<(Text, Cake)> {
  offered = db.menu.all().to_list().filter(((_, entry)) => entry.is_offered)
  offered.map(((id, entry)) => (id, entry.cake))
}

pub fn offered_cake(db: State, id: Str) -> Cake {
  if db.menu.get(id) is some(entry) and entry.is_offered { return entry.cake }
  fail calls.not_found("That cake isn't on the menu any more.")
}

// A baker who takes an order by phone knows how much of today is left, so she needs no notice.
// A visitor has no rank, and is shown what a customer would be.
pub fn notice_days(db: State, rank: Int?) -> NoticeDays {
  if roles.is_baker(rank else 0) { 0 } else { db.bakery.notice_days }
}

// ## Whose order it is

// Someone else's order gets the same answer as one that doesn't exist.
pub fn Viewer.order(self, db: State, id: Str) -> Order {
  claim if succeeds { @is_baker or result.customer_id == @id }

  if db.orders.get(id) is some(order) and (@is_baker or order.customer_id == @id) { return order }
  fail calls.not_found("We can't find that order.")
}

pub fn Viewer.own_order_ids(self, db: State) -> List<Text> {
  db.orders.all_with_key(it => it.customer, @id).keys()
}

pub fn read_wording(reader: Viewer, stored: Private<Wording>) -> Wording? {
  claim (result is not none) == (reader.is_baker or stored.owner == reader.id)

  stored.read(private_rows.read_as(if reader.is_baker { stored.owner } else { reader.id }))
}

// Returns a new order's `customer_id` and `taken_by`. A baker orders for someone who phones.
pub fn Viewer.new_order_parties(self) -> (Text, Text?) {
  if @is_baker { (phone_customer, @id) } else { (@id, none) }
}

// ## The daily limit

pub fn Viewer.check_order_limit(self, db: State, now: Moment) {
  if @is_baker or not db.is_at_order_limit(@id, now) { return }
  fail calls.forbidden(
    "You've placed {daily_order_limit} orders in 24 hours. Ask the baker if you need more."
  )
}

// ## "Order another?"

// The baker's words for when to ask "Order another?" about the order with this id.
pub spec fn Viewer.would_repeat(
  self,
  db: State,
  id: Str,
  cake_id: Str,
  pickup: Day,
  name: Str,
) -> Bool {
  db.orders.row(id) is some(order)
    and order.cake_id == cake_id
    and order.pickup == pickup
    and order.status is not :canceled
    and if @is_baker {
      order.customer_id == phone_customer
        and db.wordings.row(id) is some(stored)
        and read_wording(self, stored)?.name == name
    } else {
      order.customer_id == @id
    }
}

pub fn Viewer.repeated_ids(self, db: State, cake_id: Str, pickup: Day, name: Str) -> List<Text> {
  claim every id: Text {
    result.has(id) == @would_repeat(db, id, cake_id, pickup, name)
  }

  (customer_id, _) = @new_order_parties()
  db.orders.all_with_key(it => it.pickup, pickup).keys().filter(id => {
    db.orders.get(id) is some(order)
      and order.customer_id == customer_id
      and order.cake_id == cake_id
      and (not @is_baker
        or (db.wordings.get(id) is some(stored) and read_wording(self, stored)?.name == name))
  })
}

// The page answers this refusal by asking the question.
pub fn Viewer.check_repeats_were_shown(
  self,
  db: State,
  cake_id: Str,
  pickup: Day,
  name: Str,
  shown_ids: Set<Text>,
) {
  if @repeated_ids(db, cake_id, pickup, name).any(id => not shown_ids.has(id)) {
    fail calls.invalid("That cake was already ordered for that date.").with_code(already_ordered)
  }
}

// ## The pickup directions

// A baker sees the pickup directions on every order.
pub fn Viewer.directions(self, db: State, order: Order) -> Text {
  if @is_baker { db.bakery.directions } else { customer_directions(db, order) }
}

// Someone who is disabled can't open their order, but is still mailed about it.
pub fn mailed_directions(db: State, customer: Member, order: Order) -> Text {
  if customer.disabled { "" } else { customer_directions(db, order) }
}

// They may be the baker's home address, so they're blank unless there's a cake to pick up.
fn customer_directions(db: State, order: Order) -> Text {
  if order.status is :booked | :ready { db.bakery.directions } else { "" }
}

// ## An order's marks

pub type Mark = kept | made_room | baked_early | reworded(Date)

// These are for the baker's own use, so a customer gets none.
pub fn Viewer.marks(self, order: Order) -> List<Mark> {
  claim if not @is_baker { identical(result, List<Mark>()) }
  claim result.has(:baked_early)
    == (@is_baker and order.status is :ready | :picked_up and order.hours_held() == 0)
  claim if result.has(:baked_early) {
    every day: Day { work_on(order, day) == 0 }
  }

  claim every date: Date {
    result.has(:reworded(date))
      == (@is_baker
        and order.status is :booked | :ready
        and order.reworded_on is some(day)
        and date == date_of(day))
  }

  if not @is_baker { return [] }
  var marks = List<Mark>()
  if order.is_baked_early() { marks.push(:baked_early) }
  if order.status is :booked and order.is_kept { marks.push(:kept) }
  if order.status is :booked and order.has_made_room { marks.push(:made_room) }
  if order.status is :booked | :ready and order.reworded_on is some(day) {
    marks.push(:reworded(date_of(day)))
  }

  marks
}

// A baker may already have baked from the old words, unless she changed them herself.
pub fn Viewer.updates_reworded_on(self, was: Wording, wording: Wording) -> Bool {
  not @is_baker and (wording.inscription != was.inscription or wording.note != was.note)
}

// ## What may be done to an order

pub type OrderAction = reword | cancel | mark_ready | mark_picked_up | undo | keep | let_move

pub fn Viewer.order_to_change(self, db: State, id: Str, action: OrderAction, today: Day) -> Order {
  order = @order(db, id)
  if @refusal(order, action, today) is some(reason) { fail calls.forbidden(reason) }
  order
}

// Returns why the viewer can't do this to an order that they can see, or none if they can. The
// screens ask this too, and offer only what it allows. Two refusals need more than the order, and
// only come once she has pressed: `check_new_wording` and `check_hours_to_undo_ready`, below.
pub fn Viewer.refusal(self, order: Order, action: OrderAction, today: Day) -> Str? {
  // These spell out what `is_unstarted` and `stays_fresh_from` mean, since the rules use those too.
  claim if not @is_baker {
    (result is none)
      == (action is :reword | :cancel and order.status is :booked and today < order.baking_day)
  }

  claim if @is_baker and action is :mark_ready {
    (result is none) == (order.status is :booked and today + order.cake.days_ahead >= order.pickup)
  }

  if order.status is :canceled { return "That order has been canceled." }
  if @is_baker {
    return baker_refusal(action, order.status, order.stays_fresh_from(today), order.is_kept)
  }

  if action is not :reword | :cancel { return "Only the baker can do that." }
  if order.is_unstarted(today) { return none }
  "Your cake may already have been started. Ask the baker if you need a change."
}

// The first row that matches wins.
table baker_refusal(
  action: OrderAction,
  status: Status,
  would_be_fresh: Bool,
  is_kept: Bool,
) -> Str? {
  :undo                             | :booked    | _     | _     => "That cake isn't marked ready."
  :undo                             | _          | _     | _     => none
  _                                 | :picked_up | _     | _     => "That cake has already been picked up."
  :mark_ready or :keep or :let_move | :ready     | _     | _     => "That cake is already marked ready."
  :mark_ready                       | _          | false | _     => "A cake that's made today wouldn't be fresh at that pickup."
  :mark_picked_up                   | :booked    | _     | _     => "Mark that cake ready first."
  :keep                             | _          | _     | true  => "That cake is already kept on its day."
  :let_move                         | _          | _     | false => "That cake isn't kept on its day."
  _                                 | _          | _     | _     => none
}

// A ready cake's name, phone and note may still change, so the screens offer to edit it.
pub fn check_new_wording(order: Order, was: Wording, wording: Wording) {
  if order.status is :ready and wording.inscription != was.inscription {
    fail calls.forbidden("That cake is marked ready. Undo that first to change its inscription.")
  }
}

// The hours that a ready cake gave back may have been sold or cut. The screens offer "Undo" even
// so, since this is how the baker learns what to do about that. She can do nothing about a day that
// has passed, so that may go over its hours.
pub fn check_hours_to_undo_ready(db: State, order: Order, now: Moment) {
  day = order.baking_day
  if order.is_baked_early() and day >= db.today(now) and not db.has_room(day, order.cake.work) {
    fail calls.invalid(
      "That cake was baked early, and {day_text(day)} no longer has the hours for it. Free or add hours there first."
    )
  }
}
