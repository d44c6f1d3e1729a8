// A customer's own orders.
import ../../src/orders
import ../../src/shown_order { ShownOrder }
import ./layout { Shell }
import ./order_parts { OrderTicket, StatusBadge }
import ./words { long_date }

view MyOrdersScreen() at "/orders" in Shell {
  live mine = await Server.orders.mine()
  live coming = @mine.filter(order => order.status is :booked | :ready)
  live finished = @mine.filter(order => order.status is :picked_up | :canceled).reversed()

  <title>"My orders"</title>
  <main class="flow narrow">
    <h1>"My orders"</h1>
    if @coming.is_empty() {
      <div class="empty">
        <p>"You have no cakes on the way."</p>
        <a class="button primary" href="/">"Choose a cake"</a>
      </div>
    }
    <OrderList orders={@coming}/>
    if not @finished.is_empty() {
      <h2>"Past orders"</h2>
      <OrderList orders={@finished}/>
    }
  </main>
}

view OrderList(orders: [ShownOrder]) {
  <ul class="tickets">
    for order in orders {
      <OrderTicket order={order}>
        view details() { <p class="muted">"For {long_date(order.pickup)}"</p> }
        view buttons() { <StatusBadge status={order.status}/> }
      </OrderTicket>
    }
  </ul>
}
