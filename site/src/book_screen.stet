// Every order, in a table that the server searches, sorts and pages.
import fields
import locale
import extra/data_table { DataTable, FilterOption, Query, column }
import ../../src/book { BookEntry }
import ../../src/order { Status }
import ./layout { Shell }
import ./order_parts { StatusBadge, status_text }

// An entry, with the text for each of its cells.
data Row {
  id: Text,
  name: Text,
  cake: Text,
  inscription: Text,
  pickup: Text,
  placed_at: Text,
  price: Text,
  status: Status,
}

Row is fields.Fields

fn Row.new(entry: BookEntry) -> Row {
  order = entry.order
  Row {
    id: order.id,
    name: order.wording.name,
    cake: order.cake_name,
    inscription: order.wording.inscription,
    pickup: locale.date(order.pickup),
    placed_at: locale.moment_date(entry.placed_at),
    price: locale.money(order.price, order.currency),
    status: order.status,
  }
}

view BookScreen(
  edit search: Text = "",
  edit filter: Text = "",
  edit sort: Text = "",
  edit page: Int = 1,
  edit page_size: Int = 25,
) at "/book" in Shell {
  live found = await Server.book.search(Query {
    search: @search,
    filter: @filter,
    sort: @sort,
    page: @page,
    page_size: @page_size,
  })

  live query = Query {
    search: @search,
    filter: @filter,
    sort: @sort,
    page: @page,
    page_size: @page_size,
  }

  live statuses =
    Status.all.map(status => FilterOption { value: status.name, label: status_text(status) })
  live columns = [
    column("name", "Name"),
    column("cake", "Cake"),
    column("inscription", "Inscription", sortable: false),
    column("pickup", "Pickup"),
    column("placed_at", "Ordered"),
    column("price", "Price", numeric: true),
    column("status", "Status", filter: true, options: @statuses),
  ]
  live table = data_table.table(
    @found.rows.map(entry => Row(entry)),
    row => row.id,
    @columns,
    @query,
    default_sort: "-placed_at",
    server_total: @found.total,
    is_loading: @found.query != @query,
    on.query: (@search, @filter, @sort, @page, @page_size) = value.parts(),
  )

  <title>"Orders"</title>
  <main class="flow">
    <header>
      <hgroup>
        <h1>"Orders"</h1><p>"If someone phones, order from the shop in their name."</p>
      </hgroup>
      <a class="button" href="/">"Take an order"</a>
    </header>
    <DataTable table={@table} label="Orders" empty="Nobody has ordered yet.">
      view cell(row, field) {
        match field {
          "name" => <a class="row-link" href="/orders/{row.id}"><bdi>{row.name}</bdi></a>
          "inscription" => <bdi>{row.inscription}</bdi>
          "status" => <StatusBadge status={row.status}/>
          else => "{@table.cell_text(row, field)}"
        }
      }
    </DataTable>
  </main>
}
