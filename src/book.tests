import tasks
import server/private_rows { Private }
import server/saved_state
import ./order { Order }
import ./roles { Role }
import ./samples { lemon }
import ./wording { Wording }

// Returns 1,000 canceled orders that differ only in their ids, and have the longest notes.
fn flooded_book() -> State {
  wording = Wording { name: "Eve", inscription: "🎂".repeat(50), note: "🎂".repeat(500) }
  var db = State {}
  for i in 0..1000 {
    db.wordings.insert(i.zero_pad(3), Private("eve", wording))
    db.orders.insert(i.zero_pad(3), Order {
      customer_id: "eve",
      placed_at: Moment.epoch(),
      cake_id: "lemon",
      cake: lemon,
      currency: "USD",
      pickup: 7,
      baking_day: 7,
      status: :canceled,
    })
  }

  db
}

// A request has 256 MiB, so a thousandth of that stands for a book of a million orders.
fn search_flooded_book(query: Query) -> ServerPage<BookEntry> {
  db = flooded_book()
  baker = access.writer(saved_state.fake_tx("baker", Moment.epoch(), Role.baker.rank()))
  tasks.isolated(limits: tasks.Limits { memory: 256 << 10 }, () => find_page(db, baker, query))
}

test "the book still opens after a flood of canceled orders" {
  page = search_flooded_book(Query {})
  expect page.total == 1000 and page.rows[0].order.id == "999"
}

test "no sort, search or page of a flooded book holds all of its notes at once" {
  field = each("name", "cake", "pickup", "price", "status", "placed_at")
  (sign, first_id) = each(("", "975"), ("-", "024"))
  (search, filter) = each(("", ""), ("eve lemon", "status:canceled"))
  page = search_flooded_book(Query { search, filter, sort: "{sign}{field}", page: each(40, 41) })
  expect page.total == 1000 and page.rows.size == 25 and page.rows[0].order.id == first_id
}
