// Proves that what's written on someone else's order makes no difference to the reply, when a
// customer opens, rewords or cancels any order. access.tests tests that of every other call.
// It proves the same of the directions, when they open any order that isn't booked or ready, and
// of an order's marks, when they open it. Nor do the directions affect a mail that isn't due them.
// Nothing calls this code. `stet prove` shows that each function returns true for any arguments.
import calls { Edit, Seen }
import server/backend { Now, Tx, User }
import server/members { Member }
import server/private_rows { Private }
import ./bakery_details { Directions }
import ./days { Day }
import ./order { Order }
import ./order_mail { Update }
import ./orders
import ./roles { Role }
import ./shown_order { ShownOrder }
import ./state { State }
import ./wording { Wording }

// A refusal could give a secret away too.
type Outcome<T, E> = replied(T) | refused(E)

fn outcome<T, E>(call: fn() -> T fails E) -> Outcome<T, E> {
  :replied(call() catch refusal { return :refused(refusal) })
}

// Something else that an order might have said.
pub data Secret { order_id: Text, wording: Wording }

// Returns the book with that wording, or none unless the viewer is a customer and it's not theirs.
fn other_world(db: State, secret: Secret, viewer_id: Str, rank: Int) -> State? {
  stored = try db.wordings.get(secret.order_id)
  if stored.owner == viewer_id or rank != Role.customer.rank() { return none }
  var other = copy db
  other.wordings.put(secret.order_id, Private(stored.owner, secret.wording))
  other
}

pub fn an_order_tells_nothing(
  user: User,
  db: State,
  now: Now,
  secret: Secret,
  id: Text,
) -> ProofOnly<Bool> fails nothing {
  claim result

  other = other_world(db, secret, user.id, user.role) else return proof_only(true)
  here = outcome(() => orders.one(user, db, now, id))
  there = outcome(() => orders.one(user, other, now, id))
  proof_only(identical(here, there))
}

// These two compare what the caller sends with what's saved, so they could confirm a guess.
pub fn rewording_tells_nothing(
  edit db: State,
  edit tx: Tx,
  secret: Secret,
  id: Text,
  change: Edit<Wording>,
) -> ProofOnly<Bool> fails nothing {
  claim result

  var other = other_world(db, secret, tx.user_id, tx.role) else return proof_only(true)
  var other_tx = copy tx
  here = outcome(() => orders.reword(edit db, edit tx, id, change))

  // allow(lost-edit): only the reply is compared.
  there = outcome(() => orders.reword(edit other, edit other_tx, id, change))
  proof_only(identical(here, there))
}

pub fn canceling_tells_nothing(
  edit db: State,
  edit tx: Tx,
  secret: Secret,
  seen: Seen<ShownOrder>,
) -> ProofOnly<Bool> fails nothing {
  claim result

  var other = other_world(db, secret, tx.user_id, tx.role) else return proof_only(true)
  var other_tx = copy tx
  here = outcome(() => orders.cancel(edit db, edit tx, seen))

  // allow(lost-edit): only the reply is compared.
  there = outcome(() => orders.cancel(edit other, edit other_tx, seen))
  proof_only(identical(here, there))
}

// The directions may be the baker's home address.
pub fn a_past_order_tells_no_directions(
  user: User,
  db: State,
  now: Now,
  directions: Directions,
  id: Text,
) -> ProofOnly<Bool> fails nothing {
  claim result

  is_awaited = db.orders.get(id) is some(order)
    and order.customer_id == user.id
    and order.status is :booked | :ready
  if is_awaited or user.role != Role.customer.rank() { return proof_only(true) }
  var other = copy db
  other.bakery.directions = directions
  here = outcome(() => orders.one(user, db, now, id))
  there = outcome(() => orders.one(user, other, now, id))
  proof_only(identical(here, there))
}

// Of an order's mail, only the body is made from the bakery's details.
pub fn a_mail_tells_no_directions_unless_due(
  db: State,
  directions: Directions,
  customer: Member,
  update: Update,
  order: Order,
  link: Href,
  now: Moment,
) -> Bool {
  claim result

  if not customer.disabled and order.status is :booked | :ready { return true }
  var other = copy db
  other.bakery.directions = directions
  order_mail.body(db, customer, update, order, link, now)
    == order_mail.body(other, customer, update, order, link, now)
}

pub fn an_order_tells_no_marks(
  user: User,
  db: State,
  now: Now,
  is_kept: Bool,
  has_made_room: Bool,
  was_ready_early: Bool,
  reworded_on: Day?,
  id: Text,
) -> ProofOnly<Bool> fails nothing {
  claim result

  order = db.orders.get(id) else return proof_only(true)
  if user.role != Role.customer.rank() { return proof_only(true) }
  var other = copy db

  // allow(lost-edit): only the reply is compared.
  other.orders.put(id, Order { ..order, is_kept, has_made_room, was_ready_early, reworded_on })
  here = outcome(() => orders.one(user, db, now, id))
  there = outcome(() => orders.one(user, other, now, id))
  proof_only(identical(here, there))
}
