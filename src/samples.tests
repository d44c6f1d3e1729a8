// What the tests share. A scene starts on Monday, March 1, 2027, just after 09:00 UTC.
import calls { Edit, ExportCall, Seen }
import time { Date }
import server/scenarios { Checkpoint, OutgoingCall, TestClient, wait }
import ../share/hours { hours_number }
import ./access { Mark }
import ./account { joined, signed_in }
import ./bakery
import ./bakery_details { Bakery }
import ./cake { Cake }
import ./calendar { Preview }
import ./days { DayHours, Week }
import ./kitchen
import ./menu
import ./orders
import ./shop { Offer }
import ./shown_order { ShownOrder }
import ./wording { Wording }

pub const lemon = Cake { name: "Lemon", look: :lemon, price: 30, work: 3, days_ahead: 2 }
pub const cream = Cake { name: "Cream", price: 24.50, work: 1.5, days_ahead: 0 }

pub const usual_week = Week { wednesday: 2, thursday: 3, friday: 4, saturday: 6 }

// The 1st is a Monday, so the 6th is the first Saturday.
pub fn march(day: Int) -> Date { Date.of(2027, 3, day) else panic("March has no such day") }

// ## Where scenes start

// Puts the cakes on the menu, enters the usual week, and returns the baker.
pub fn open_bakery(cakes: [Cake] = [lemon, cream]) -> TestClient {
  baker = signed_in("admin")
  for cake in cakes { _ = baker.send(Server.menu.add(cake)) }
  set_week(baker, usual_week)
  baker
}

// The bakery is at 12 Elm Street, and Ann has been told that her Lemon is booked for Saturday the
// 6th. Returns the baker, Ann and the order's id.
pub fn with_anns_order() -> (TestClient, TestClient, Text) {
  (baker, ann) = (open_bakery(), joined("ann"))
  change_settings(baker, it => { it.directions = "12 Elm Street" })
  wording = Wording { inscription: "Happy 40th", name: "Ann" }
  id = ann.send(Server.orders.place(Seen.of(offer_of(ann, lemon)), march(6), wording))
  wait(1m)
  (baker, ann, id)
}

// Ann and then Bo have each ordered a Lemon for Saturday the 6th, which fills that day.
pub data FullSaturday { baker: TestClient, ann: TestClient, bo: TestClient, anns: Text, bos: Text }

pub fn full_saturday(cakes: [Cake] = [lemon, cream]) -> FullSaturday {
  (baker, ann, bo) = (open_bakery(cakes: cakes), joined("ann"), joined("bo"))
  (anns, bos) = (place_order(ann, lemon, 6), place_order(bo, lemon, 6, "Bo"))
  wait(1m)
  FullSaturday { baker, ann, bo, anns, bos }
}

// ## Settings and hours

// The call that makes this change to the settings as they are now, and leaves the rest alone.
pub fn changing_settings(baker: TestClient, change: fn(edit Bakery)) -> ExportCall<Bakery> {
  was = baker.send(Server.bakery.details())
  var wanted = copy was
  change(edit wanted)
  Server.bakery.update(Edit.of(was, wanted))
}

pub fn change_settings(baker: TestClient, change: fn(edit Bakery)) {
  _ = baker.send(changing_settings(baker, change))
}

pub fn no_moves_seen() -> Seen<Preview> { Seen.of(Preview.moves([])) }

pub fn set_week(baker: TestClient, week: Week) {
  was = baker.send(Server.calendar.month(none)).usual_week
  seen = Seen.of(baker.send(Server.calendar.preview_usual_week(week)))
  _ = baker.send(Server.calendar.set_usual_week(seen, Edit.of(was, week)))
}

pub fn set_hours(baker: TestClient, date: Date, hours: DayHours?) {
  was = baker.send(Server.calendar.month(date)).days[date.day - 1].own_hours
  seen = Seen.of(baker.send(Server.calendar.preview_own_hours(date, hours)))
  _ = baker.send(Server.calendar.set_own_hours(seen, date, Edit.of(was, hours)))
}

// Returns the booked hours and all the hours of a day in March, as in "3/6".
pub fn load(baker: TestClient, day: Int) -> Text {
  found = baker.send(Server.kitchen.daily_list(march(day))).load
  "{hours_number(found.booked)}/{hours_number(found.hours)}"
}

// ## Ordering

pub fn offer_of(customer: TestClient, cake: Cake) -> Offer {
  offers = customer.send(Server.shop.cakes()).map(listed => listed.offer)
  offers.first_where(offer => offer.name == cake.name) else panic("it isn't in the shop")
}

pub fn is_offered(buyer: TestClient, cake: Cake, pickup: Int) -> Bool {
  buyer.send(Server.shop.one(offer_of(buyer, cake).id)).pickups.possible.has(march(pickup))
}

pub fn ordering(
  offer: Offer,
  pickup: Date,
  name: Str = "Ann",
  shown_ids: [Text] = [],
) -> ExportCall<Text> {
  wording = Wording { inscription: "For {name}", name }
  Server.orders.place(Seen.of(offer), pickup, wording, shown_ids: Set.of(shown_ids))
}

// The order that's sent once they've said yes to any "Order another?"
pub fn ordering_another(
  customer: TestClient,
  offer: Offer,
  pickup: Date,
  name: Str = "Ann",
) -> ExportCall<Text> {
  repeated = customer.send(Server.orders.repeated(offer.id, pickup, name))
  ordering(offer, pickup, name, shown_ids: repeated.map(order => order.id))
}

// Orders a cake for a day in March, even if they have one already, and returns the order's id.
pub fn place_order(customer: TestClient, cake: Cake, pickup: Int, name: Str = "Ann") -> Text {
  customer.send(ordering_another(customer, offer_of(customer, cake), march(pickup), name))
}

// ## An order

pub fn shown(viewer: TestClient, id: Str) -> ShownOrder {
  viewer.send(Server.orders.one(id)).listed.order
}

pub fn marks(viewer: TestClient, id: Str) -> List<Mark> {
  viewer.send(Server.orders.one(id)).listed.marks
}

pub fn seen_by(viewer: TestClient, id: Str) -> Seen<ShownOrder> { Seen.of(shown(viewer, id)) }

pub type Button = mark_ready | mark_picked_up | undo | cancel | keep | let_move

// Presses one of an order's buttons, on a screen that's up to date.
pub fn press(viewer: TestClient, id: Str, button: Button) {
  seen = seen_by(viewer, id)
  viewer.send(match button {
    :mark_ready => Server.kitchen.mark_ready(seen)
    :mark_picked_up => Server.kitchen.mark_picked_up(seen)
    :undo => Server.kitchen.undo(seen)
    :cancel => Server.orders.cancel(seen)
    :keep => Server.kitchen.keep(seen)
    :let_move => Server.kitchen.let_move(seen)
  })
}

// Returns the day of the month on which each is baked.
pub fn baking_days(viewer: TestClient, ids: [Text]) -> List<Int> {
  ids.map(id => Int(shown(viewer, id).baking_day.day))
}

// ## Mail
// These give what has reached the relay so far, so wait first.

// Leaves out the code that they joined with.
pub fn mails_to(name: Str, since: Checkpoint) -> List<OutgoingCall> {
  mails = since.outgoing_calls("MAIL {name}@example.com")
  mails.filter(sent => sent.header("subject") != "Your code to join")
}

pub fn first_lines_to(name: Str, since: Checkpoint) -> List<Text> {
  mails_to(name, since).map(sent => Text(sent.body.lines()[0]))
}

pub fn subjects_to(name: Str, since: Checkpoint) -> List<Text> {
  mails_to(name, since).map(sent => sent.header("subject"))
}
