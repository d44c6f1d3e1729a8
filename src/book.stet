// The baker's record of every order, to search and sort.
import text_search
import extra/data_table { Query, ServerPage }
import server/backend { Staff }
import ./access { Viewer }
import ./shown_order { ShownOrder }
import ./state { database, State }

pub data BookEntry { order: ShownOrder, placed_at: Moment }

fn BookEntry.new(db: State, viewer: Viewer, id: Str) -> BookEntry {
  BookEntry { order: ShownOrder(db, viewer, id), placed_at: viewer.order(db, id).placed_at }
}

export query search(staff: Staff, db: State, query: Query) -> ServerPage<BookEntry> {
  find_page(db, access.baker(staff), query)
}

// Orders are never deleted, so this holds only an id and a key for each that isn't on the page.
fn find_page(db: State, viewer: Viewer, query: Query) -> ServerPage<BookEntry> {
  (words, statuses) = (query.search_words(), query.filter_values("status"))
  sort = query.order("-placed_at")
  var found = List<(SortKey, Text)>()
  for row in db.orders.all() {
    if not statuses.is_empty() and not statuses.has(row.value().status.name) { continue }
    entry = BookEntry(db, viewer, row.key())
    if words.all(word => mentions(entry.order, word)) {
      found.push((entry.sort_key(sort.field), entry.order.id))
    }
  }

  found.sort()
  if sort.is_descending { found.reverse() }
  page = query.page_of(found)
  rows = page.rows.map(((_, id)) => BookEntry(db, viewer, id))
  ServerPage { rows, total: page.total, query: page.query }
}

fn mentions(order: ShownOrder, word: Str) -> Bool {
  wording = order.wording
  text_search.contains(
    "{order.cake_name} {wording.name} {wording.inscription} {wording.phone}",
    word,
  )
}

// A column sorts by a number or by a text, and leaves the other blank.
type SortKey = (Int, Text)

fn BookEntry.sort_key(self, field: Str) -> SortKey {
  match field {
    "name" => (0, text_search.fold(@order.wording.name))
    "cake" => (0, text_search.fold(@order.cake_name))
    "pickup" => (@order.pickup.day_number(), "")
    "price" => (@order.price.units, "")
    "status" => (Int(@order.status), "")
    else => (@placed_at.ms(), "")
  }
}

// The name on an order is whatever was typed, so this is how the baker finds whose account it is.
export query customer_email(staff: Staff, order_id: Text) -> Text? {
  order = access.baker(staff).order(database.state(), order_id)
  database.members().get(order.taken_by else order.customer_id)?.name
}
