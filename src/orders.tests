// These scenes call the server directly, as anyone could.
import calls { ExportCall }
import tasks
import server/scenarios { anonymous, checkpoint, kill, start, wait }
import ../share/refusals { already_ordered }
import ./account { joined }
import ./bakery_details { Horizon, NoticeDays }
import ./cake { Cake }
import ./main { play }
import ./people { invited }
import ./samples {
  change_settings, cream, lemon, march, offer_of, open_bakery, ordering, ordering_another,
  place_order, press, seen_by, set_hours, shown,
}
import ./menu
import ./book

with scenarios

test "orders for a Saturday reach back a day at a time, until no fresh day has room" {
  play(() => {
    (_, ann) = (open_bakery(), joined("ann"))
    ids = List.filled_by(4, _ => place_order(ann, lemon, 6))
    expect ids.map(id => shown(ann, id).baking_day) == [6, 6, 5, 4].map(march)
    expect place_order(ann, lemon, 6) fails e
      and e.message
        == "There isn't enough baking time left for Saturday, March 6. Choose another date."
  })
}

test "of four customers who go for the last hours at once, exactly one gets them" {
  play(() => {
    call = ordering(offer_of(open_bakery(), lemon), march(4))
    customers = ["ann", "bo", "cy", "di"].map(name => joined(name))
    replies = simulate(only: [], () => tasks.map_index(4, i => customers[i].post_call(call)))
    expect replies.count(reply => reply.status() == 200) == 1
    expect replies.count(reply => reply.contains("enough baking time")) == 3
    expect customers.sum(customer => customer.send(Server.orders.mine()).size) == 1
  })
}

test "of one customer's four presses at once, one places an order, whether or not she has said yes" {
  earlier_count = each(0, 1)
  play(() => {
    (_, ann) = (open_bakery(), joined("ann"))
    for _ in 0..earlier_count { _ = place_order(ann, cream, 6) }
    call = ordering_another(ann, offer_of(ann, cream), march(6))
    replies = simulate(only: [], () => tasks.map_index(4, _ => ann.post_call(call)))
    expect replies.count(reply => reply.contains(already_ordered)) == 3
    expect ann.send(Server.orders.mine()).size == earlier_count + 1
  })
}

test "another customer, cake or date isn't asked about, and nor is a canceled order" {
  (is_bo, cake, pickup, is_canceled) = each(
    (true, lemon, 6, false),
    (false, cream, 6, false),
    (false, lemon, 7, false),
    (false, lemon, 6, true),
  )
  play(() => {
    (_, ann) = (open_bakery(), joined("ann"))
    first = place_order(ann, lemon, 6)
    if is_canceled { press(ann, first, :cancel) }
    buyer = if is_bo { joined("bo") } else { ann }
    expect buyer.post_call(ordering(offer_of(buyer, cake), march(pickup), "Ann")).status() == 200
  })
}

test "any baker is asked about a phone order, by the name that it has now" {
  play(() => {
    (admin, (bea, _)) = (open_bakery(), invited("bea", :baker))
    first = shown(admin, place_order(admin, lemon, 6, "Sy"))
    _ = admin.send(Server.orders.reword(first.id, Edit.of(first.wording, Wording { name: "Cy" })))
    offer = offer_of(bea, lemon)
    expect bea.send(ordering(offer, march(6), "Cy")) fails e and e.code == already_ordered
    expect bea.post_call(ordering(offer, march(6), "Sy")).status() == 200
  })
}

test "a date is offered exactly when an order for it is accepted" {
  play(() => {
    (_, ann) = (open_bakery(), joined("ann"))
    for cake in [lemon, cream, lemon] {
      offer = offer_of(ann, cake)
      for date in march(1).through(march(10)) {
        is_offered = ann.send(Server.shop.one(offer.id)).pickups.possible.has(date)
        expect ann.post_call(ordering_another(ann, offer, date)).status()
          == if is_offered { 200 } else { 400 }
      }
    }
  })
}

test "a customer has to give notice, but the baker can use today" {
  play(() => {
    (baker, ann) = (open_bakery(), joined("ann"))
    set_hours(baker, march(1), 8)
    expect place_order(ann, lemon, 1) fails e and e.message.contains("too late to order")
    expect place_order(ann, lemon, 2) fails e and e.message.contains("enough baking time")
    expect shown(baker, place_order(baker, lemon, 2)).baking_day == march(1)

    change_settings(baker, it => { it.notice_days = 0 })
    expect shown(ann, place_order(ann, lemon, 1)).baking_day == march(1)
  })
}

test "a date that has passed, or is too far off, is refused" {
  play(() => {
    (baker, ann) = (open_bakery(), joined("ann"))
    offer = offer_of(ann, lemon)
    _ = ann.send(ordering(offer, Date { year: 2027, month: 5, day: 30 }))
    for date in [Date { year: 2027, month: 5, day: 31 }, Date { year: 9999, month: 12, day: 31 }] {
      expect ann.send(ordering(offer, date)) fails e
        and e.message == "Orders are only open up to Sunday, May 30."
    }

    wait(24h * 4)
    for date in [march(4), Date { year: 0, month: 1, day: 1 }] {
      expect baker.send(ordering(offer, date)) fails e and e.message.contains("too late to order")
    }
  })
}

test "several days' notice keeps a customer's cake off each of those days" {
  // Thursday the 4th and Friday each have room for one lemon cake, and Saturday for two.
  (notice_days, baking_days): (NoticeDays, List<Int>) =
    each((3, [6, 6, 5, 4]), (4, [6, 6, 5]), (5, [6, 6]), (6, []))
  play(() => {
    (baker, ann) = (open_bakery(), joined("ann"))
    change_settings(baker, it => { it.notice_days = notice_days })
    for customer in [copy ann, anonymous()] {
      expect customer.send(Server.shop.cakes())[0].earliest_pickup
        == march(baking_days.last() else 11)
    }

    expect baker.send(Server.shop.cakes())[0].earliest_pickup == march(4)
    for day in baking_days {
      expect shown(ann, place_order(ann, lemon, 6)).baking_day == march(day)
    }

    expect place_order(ann, lemon, 6) fails e and e.kind is :invalid
  })
}

test "orders are open for as many days as the baker says, and one more date opens each day" {
  (open_days, last): (Horizon, Date) =
    each((30, march(31)), (365, Date { year: 2028, month: 2, day: 29 }))
  next = last.plus_days(1) else never
  fruit = Cake { ..lemon, name: "Fruit", days_ahead: 7 }
  play(() => {
    (baker, ann) = (open_bakery(cakes: [fruit]), joined("ann"))
    change_settings(baker, it => { (it.open_days, it.notice_days) = (open_days, 3) })
    offer = offer_of(ann, fruit)
    for buyer in [copy ann, baker] {
      pickups = buyer.send(Server.shop.one(offer.id)).pickups
      expect pickups.last_open == last and pickups.possible.last() == last
      _ = buyer.send(ordering(offer, last))
      expect buyer.send(ordering(offer, next)) fails e and e.message.contains("only open up to")
    }

    wait(24h)
    _ = ann.send(ordering(offer, next))
  })
}

test "new settings stop an order from an old screen, and leave earlier orders alone" {
  play(() => {
    (baker, ann) = (open_bakery(), joined("ann"))
    in_dollars = offer_of(ann, lemon)
    agreed = shown(ann, ann.send(ordering(in_dollars, Date { year: 2027, month: 5, day: 1 })))
    change_settings(baker, it => { (it.currency, it.open_days) = ("EUR", 30) })
    expect ann.send(ordering(in_dollars, march(6))) fails e and e.code == "changed_elsewhere"
    expect shown(ann, place_order(ann, lemon, 6)).currency == "EUR"
    expect shown(ann, agreed.id) == agreed and agreed.currency == "USD"
    ann.send(Server.orders.cancel(Seen.of(agreed)))
  })
}

test "a change to the menu stops an order from an old screen, and leaves earlier orders alone" {
  play(() => {
    (baker, ann) = (open_bakery(), joined("ann"))
    offer = offer_of(ann, lemon)
    agreed = shown(ann, place_order(ann, lemon, 6))
    _ = baker.send(Server.menu.update(offer.id, Edit.of(lemon, Cake {
      ..lemon,
      price: 45,
      work: 1,
    })))

    expect ann.send(ordering_another(ann, offer, march(6))) fails e
      and e.code == "changed_elsewhere"

    dearer = offer_of(ann, lemon)
    baker.send(Server.menu.set_offered(offer.id, false))
    expect ann.send(ordering_another(ann, dearer, march(6))) fails e
      and e.message == "That cake isn't on the menu any more."
    expect shown(ann, agreed.id) == agreed
  })
}

test "a visitor can't order, and a customer sees only their own orders" {
  play(() => {
    (_, ann, bo) = (open_bakery(), joined("ann"), joined("bo"))
    expect place_order(anonymous(), lemon, 6) fails e and e.kind is :signed_out
    id = place_order(ann, lemon, 6)
    expect shown(bo, id) fails e and e.kind is :not_found
    expect bo.send(Server.orders.mine()).is_empty()
  })
}

test "an order is saved once, and keeps its hours, through crashes and a failing disk" {
  play(() => {
    (_, ann) = (open_bakery(), joined("ann"))
    call = ordering(offer_of(ann, lemon), march(4))
    same_call = ann.with_header("idempotency-key", "first-order")
    _ = simulate(() => same_call.post_call(call))
    id = same_call.send(call)
    kill()
    start([])
    expect same_call.send(call) == id and ann.send(Server.orders.mine()).size == 1
    expect place_order(ann, lemon, 4) fails e and e.message.contains("enough baking time")
  })
}

test "canceling gives the hours back, and only once" {
  play(() => {
    (_, ann, bo) = (open_bakery(), joined("ann"), joined("bo"))
    canceling = Server.orders.cancel(seen_by(ann, place_order(ann, lemon, 4)))
    ann.send(canceling)
    _ = place_order(bo, lemon, 4)
    expect ann.send(canceling) fails e and e.message == "That order has been canceled."
    expect place_order(ann, lemon, 4) fails e and e.message.contains("enough baking time")
  })
}

test "a customer can place 100 orders in 24 hours, and canceling them allows no more" {
  set_time_limit(2m)
  bun = Cake { name: "Bun", price: 1, work: 0.01, days_ahead: 0 }
  play(() => {
    (baker, ann) = (open_bakery(cakes: [bun]), joined("ann"))
    _ = place_order(ann, bun, 5)
    call = ordering(offer_of(ann, bun), march(6))
    wait(2h)
    for _ in 1..100 { press(ann, ann.send(call), :cancel) }
    wait(21h + 50m)
    expect ann.send(call) fails e and e.message.contains("100 orders in 24 hours")

    // That holds up nobody else, and a baker has no limit.
    _ = joined("bo").send(call)
    for i in 0..101 { _ = place_order(baker, bun, 6, "Caller {i}") }

    // By now only her first order is a day old.
    wait(10m)
    _ = ann.send(call)
    expect place_order(ann, bun, 6) fails e and e.message.contains("100 orders in 24 hours")
  })
}

fn rewording(order: ShownOrder) -> ExportCall<Wording> {
  Server.orders.reword(order.id, Edit.of(order.wording, Wording {
    ..order.wording,
    inscription: "Hooray",
  }))
}

test "a stranger can't cancel or reword an order, even knowing all about it" {
  play(() => {
    (_, ann, bo) = (open_bakery(), joined("ann"), joined("bo"))
    order = shown(ann, place_order(ann, lemon, 6))
    expect bo.send(Server.orders.cancel(Seen.of(order))) fails e and e.kind is :not_found
    expect bo.send(rewording(order)) fails e and e.kind is :not_found
  })
}

test "a baker who is demoted keeps her own order, but not one that she took by phone" {
  play(() => {
    (admin, (bea, bea_id)) = (open_bakery(), invited("bea"))
    own = place_order(bea, lemon, 6, "Bea")
    admin.send(Server.people.set_role(bea_id, :baker))
    phoned = shown(bea, place_order(bea, lemon, 6, "Ann"))
    admin.send(Server.people.set_role(bea_id, :customer))

    expect bea.send(Server.orders.mine()).map(order => order.id) == [own]
    expect shown(bea, phoned.id) fails e and e.kind is :not_found
    expect bea.send(rewording(phoned)) fails e and e.kind is :not_found
    expect bea.send(Server.orders.cancel(Seen.of(phoned))) fails e and e.kind is :not_found
    expect admin.send(Server.book.customer_email(phoned.id)) == "bea@example.com"

    wait(1m)
    since = checkpoint()
    admin.send(Server.orders.cancel(Seen.of(phoned)))
    wait(1m)
    expect since.outgoing_calls("MAIL bea@example.com").is_empty()
  })
}

test "once its baking day begins, only the baker can cancel or reword an order" {
  play(() => {
    (baker, ann) = (open_bakery(), joined("ann"))
    order = shown(ann, place_order(ann, lemon, 7))
    wait(24h * 4 + 14h)
    expect ann.send(Server.orders.one(order.id)).listed.actions == [:reword, :cancel]
    wait(1h)
    expect ann.send(Server.orders.one(order.id)).listed.actions.is_empty()
    expect ann.send(Server.orders.cancel(Seen.of(order))) fails e and e.message.contains("started")
    expect ann.send(rewording(order)) fails e and e.message.contains("started")

    _ = baker.send(rewording(order))
    press(baker, order.id, :cancel)
    changed = shown(ann, order.id)
    expect changed.wording.inscription == "Hooray" and changed.status is :canceled
  })
}
