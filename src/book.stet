// The baker's record of every order, to search and sort.
import text_search
import extra/data_table { Query, ServerPage }
import server/backend { Staff }
import ./access { Viewer }
import ./shown_order { ShownOrder }
import ./state { database, State }

pub data BookEntry { order: ShownOrder, placed_at: Moment }

export query search(staff: Staff, db: State, query: Query) -> ServerPage<BookEntry> {
  find_page(db, access.baker(staff), query)
}

fn find_page(db: State, viewer: Viewer, query: Query) -> ServerPage<BookEntry> {
  (words, statuses) = (query.search_words(), query.filter_values("status"))
  var found = db.orders.all().keys().map(id => BookEntry {
    order: ShownOrder(db, viewer, id),
    placed_at: viewer.order(db, id).placed_at,
  })

  found.retain(entry => statuses.is_empty() or statuses.has(entry.order.status.name))
  found.retain(entry => words.all(word => mentions(entry.order, word)))
  sort(edit found, query.order("-placed_at"))
  query.page_of(found)
}

fn mentions(order: ShownOrder, word: Str) -> Bool {
  wording = order.wording
  text_search.contains(
    "{order.cake_name} {wording.name} {wording.inscription} {wording.phone}",
    word,
  )
}

fn sort(edit entries: List<BookEntry>, by: data_table.Sort) {
  match by.field {
    "name" => entries.sort_by(entry => text_search.fold(entry.order.wording.name))
    "cake" => entries.sort_by(entry => text_search.fold(entry.order.cake_name))
    "pickup" => entries.sort_by(entry => entry.order.pickup)
    "price" => entries.sort_by(entry => entry.order.price)
    "status" => entries.sort_by(entry => Int(entry.order.status))
    else => entries.sort_by(entry => entry.placed_at)
  }

  if by.is_descending { entries.reverse() }
}

// The name on an order is whatever was typed, so this is how the baker finds whose account it is.
export query customer_email(staff: Staff, order_id: Text) -> Text? {
  order = access.baker(staff).order(database.state(), order_id)
  database.members().get(order.taken_by else order.customer_id)?.name
}
