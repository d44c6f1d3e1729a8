// Who may see and do what. Queries and mutations get their rows from these functions, and don't
// test the user themselves. An export that's only for bakers takes `Staff` as well.
import calls
import server/backend { Staff, Tx, User }
import server/private_rows { Private }
import ./bakery_details { NoticeDays }
import ./cake { Cake }
import ./order { Order }
import ./roles
import ./state { State }
import ./wording { Wording }

// Who is asking. Only this module can make one, so an export can't ask as someone else.
pub check Viewer { id: Text, is_baker: Bool }

pub fn viewer(user: User) -> Viewer { Viewer { id: user.id, is_baker: roles.is_baker(user.role) } }

pub fn baker(staff: Staff) -> Viewer {
  Viewer { id: staff.id, is_baker: roles.is_baker(staff.role) }
}

// A mutation asks as whoever its change is for, since that's who the rules are about.
pub fn writer(tx: Tx) -> Viewer { Viewer { id: tx.user_id, is_baker: roles.is_baker(tx.role) } }

// ## The shop

// The cakes that anyone may see and order, with their ids.
pub fn offered_cakes(db: State) -> List<(Text, Cake)> {
  offered = db.menu.all().to_list().filter(((_, entry)) => entry.is_offered)
  offered.map(((id, entry)) => (id, entry.cake))
}

pub fn offered_cake(db: State, id: Str) -> Cake {
  if db.menu.get(id) is some(entry) and entry.is_offered { return entry.cake }
  fail calls.not_found("That cake isn't on the menu any more.")
}

// A baker who takes an order by phone knows how much of today is left, so she needs no notice.
pub fn notice_days(db: State, user: User?) -> NoticeDays {
  if roles.is_baker(user?.role else 0) { 0 } else { db.bakery.notice_days }
}

// ## Orders

// Someone else's order gets the same answer as one that doesn't exist.
pub fn Viewer.order(self, db: State, id: Str) -> Order {
  claim if succeeds { @is_baker or result.customer_id == @id }

  if db.orders.get(id) is some(order) and (@is_baker or order.customer_id == @id) { return order }
  fail calls.not_found("We can't find that order.")
}

pub fn Viewer.own_order_ids(self, db: State) -> List<Text> {
  db.orders.all_with_key(it => it.customer, @id).keys()
}

pub fn read_wording(reader: Viewer, stored: Private<Wording>) -> Wording? {
  claim (result is not none) == (reader.is_baker or stored.owner == reader.id)

  stored.read(private_rows.read_as(if reader.is_baker { stored.owner } else { reader.id }))
}
