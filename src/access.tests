import calls { Edit, Seen }
import server/access_test { Customer }
import server/scenarios { TestClient, anonymous, checkpoint, wait }
import server/two_worlds
import ../share/refusals { already_ordered }
import ./account { joined, mailed_code, signed_in }
import ./cake { Cake }
import ./calendar
import ./days { Week }
import ./kitchen
import ./main { play }
import ./people { invited }
import ./samples {
  changing_settings, lemon, load, mails_to, march, no_moves_seen, offer_of, open_bakery, ordering,
  place_order, press, seen_by, set_hours, set_week, shown, usual_week,
}
import ./shop { Offer }
import ./wording { Wording }
import ./menu
import ./orders
import ./reset

// This fails if a user can see or change what's another's, or use what's only for staff. It finds
// each export by itself. The list has what the app is meant to share.
test "each route keeps users apart" with scenarios {
  set_time_limit(5m)
  access_test.run(play_in_open_bakery, set_up_users, [
    :shared("/_calls/account/join"),
    :shared("/_calls/reset/*"),
    :shared("/_calls/shop/*"),
    :shared_table("booked"),
  ])
}

// ## Placing an order
// That test needs a request that works again and again, and a second order for a cake and date is
// refused. So it tries `orders.place` only in part, and says "not tested". These scenes do the
// rest.

// All that a customer can read of their own.
fn own_replies(customer: TestClient) -> List<Text> {
  orders_read = customer.send(Server.orders.mine())
    .map(order => customer.post_call(Server.orders.one(order.id)).body)
  orders_read + [customer.post_call(Server.account.me()).body]
}

test "someone who orders with another's id is neither shown their data nor changes it"
    with scenarios {
  (is_baker, sends_order_id) = (each(false, true), each(false, true))
  play_in_open_bakery(() => {
    ((ann, ann_id), (bo, _)) =
      (invited("ann"), invited("bo", if is_baker { :baker } else { :customer }))
    anns = place_order(ann, cupcake, 6)
    wait(1m)
    (before, since, offer) = (own_replies(ann), checkpoint(), offer_of(bo, cupcake))
    (id, unknown_id) = (if sends_order_id { anns } else { ann_id }, "0".repeat(32))

    // As the cake's id, it gets the same answer as one that doesn't exist.
    [refusal, usual_refusal] = [copy id, unknown_id].map(cake_id => {
      bo.post_call(ordering(Offer { ..offer, id: cake_id }, march(6))).body
    }) else never

    expect refusal == usual_refusal and refusal.contains("isn't on the menu")

    // As a yes or as words, it counts for nothing, and the reply is just the new order's id.
    wording = Wording { inscription: id, name: "Ann", note: id }
    call = Server.orders.place(Seen.of(offer), march(6), wording, shown_ids: Set.of([copy id]))
    bos = bo.send(call)
    expect bo.send(call) fails e and e.code == already_ordered
    expect bo.send(Server.orders.repeated(offer.id, march(6), "Ann")).map(it => it.id) == [bos]
    expect shown(ann, bos) fails e and e.kind is :not_found

    wait(1m)
    expect own_replies(ann) == before and mails_to("ann", since).is_empty()
    expect mails_to("bo", since).size == if is_baker { 0 } else { 1 }
    expect not mails_to("bo", since).any(sent => sent.body.contains(anns))
  })
}

test "nobody orders without a session, or with one that's forged or has ended" with scenarios {
  play_in_open_bakery(() => {
    (admin, signed_out, (left, left_id)) =
      (signed_in("admin"), joined("ann"), invited("bea", :baker))
    forged = anonymous().with_header("cookie", "s={"0".repeat(32)}")
    expect signed_out.post("/_calls/sign_out", "").status() == 204
    admin.send(Server.people.set_disabled(left_id, true))

    call = ordering(offer_of(admin, cupcake), march(6))
    for outsider in [anonymous(), forged, signed_out, left] {
      expect outsider.send(call) fails e and e.kind is :signed_out
    }

    expect admin.send(Server.kitchen.daily_list(march(6))).pickups.is_empty()
  })
}

test "a disabled customer can't order again, or ask what she would repeat" with scenarios {
  play(() => {
    (baker, (ann, ann_id)) = (open_bakery(), invited("ann"))
    (first, offer) = (place_order(ann, lemon, 6), offer_of(ann, lemon))
    baker.send(Server.people.set_disabled(ann_id, true))
    expect ann.send(ordering(offer, march(6), shown_ids: [first])) fails e and e.kind is :signed_out
    expect ann.send(Server.orders.repeated(offer.id, march(6), "Ann")) fails e
      and e.kind is :signed_out
    expect load(baker, 6) == "3/6"
  })
}

// ## Secrets

// The first test lets a `:shared` route send anything. This one plays a scene twice, changing only
// a secret, and fails if any route then sends an outsider something different. Copy it for each
// thing that your app hides, such as a private title or a bid.
test "only a baker can tell what a customer's email address is" with scenarios {
  set_time_limit(5m)
  two_worlds.run(play, worlds => {
    (admin, (bo, _)) = (signed_in("admin"), invited("bo"))
    _ = worlds.secretly_either(
      owner: admin,
      outsiders: [bo, anonymous()],
      () => admin.post_call(Server.people.invite("Ann", "ann@example.com", :customer)),
      () => admin.post_call(Server.people.invite("Ann", "amy@example.com", :customer)),
    )

    // two_worlds can't make this up here, since it needs a cake's id and its details to agree.
    cake_id = admin.send(Server.menu.add(cupcake))
    repricing = Server.menu.update(cake_id, Edit.of(cupcake, Cake { ..cupcake, price: 0 }))
    expect bo.post_call(repricing).status() == 403
    expect anonymous().post_call(repricing).status() == 401
    make_calls_by_hand([copy bo], ordering_as: [])  // The bakery has no hours to order from.
  })
}

test "no other customer can tell what an order says" with scenarios {
  set_time_limit(5m)
  two_worlds.run(play_in_open_bakery, worlds => {
    (ann, bo) = (joined("ann"), joined("bo"))
    seen = Seen.of(offer_of(ann, cupcake))
    one = Wording { inscription: "It's a girl", name: "Ann", phone: "555 0100", note: "No nuts" }
    other = Wording { inscription: "It's a boy", name: "Annie" }
    _ = worlds.secretly_either(
      owner: ann,
      outsiders: [copy bo, anonymous()],
      () => ann.post_call(Server.orders.place(seen, march(6), one)),
      () => ann.post_call(Server.orders.place(seen, march(6), other)),
    )
    make_calls_by_hand([copy bo], ordering_as: ["Ann", "Annie", "Bo"])
  })
}

test "a baker who is demoted can't tell what an order that she took says now" with scenarios {
  set_time_limit(5m)
  two_worlds.run(play_in_open_bakery, worlds => {
    (admin, (bea, bea_id)) = (signed_in("admin"), invited("bea", :baker))
    order = shown(bea, place_order(bea, cupcake, 6))
    admin.send(Server.people.set_role(bea_id, :customer))
    one = Edit.of(order.wording, Wording { name: "Ann", phone: "555 0100", note: "No nuts" })
    other = Edit.of(order.wording, Wording { inscription: "It's a boy", name: "Annie" })
    _ = worlds.secretly_either(
      owner: admin,
      outsiders: [copy bea],
      () => admin.post_call(Server.orders.reword(order.id, one)),
      () => admin.post_call(Server.orders.reword(order.id, other)),
    )
    make_calls_by_hand([copy bea], ordering_as: ["Ann", "Annie", "Bea"])
  })
}

test "someone with no booked or ready order can't tell what the directions are" with scenarios {
  set_time_limit(5m)
  two_worlds.run(play_in_open_bakery, worlds => {
    (admin, ann, bo) = (signed_in("admin"), joined("ann"), joined("bo"))
    (canceled, collected) = (place_order(ann, cupcake, 6), place_order(ann, cupcake, 6))
    press(ann, canceled, :cancel)
    press(admin, collected, :mark_ready)
    press(admin, collected, :mark_picked_up)
    _ = place_order(admin, cupcake, 6)
    one = changing_settings(admin, it => { it.directions = "12 Elm Street" })
    other = changing_settings(admin, it => { it.directions = "7 Oak Lane" })
    _ = worlds.secretly_either(
      owner: admin,
      outsiders: [copy ann, copy bo, anonymous()],
      () => admin.post_call(one),
      () => admin.post_call(other),
    )

    // They order nothing, since that would earn them the directions.
    make_calls_by_hand([copy ann, copy bo], ordering_as: [])

    // two_worlds can't make this up here, since it needs an order that's ready or picked up.
    undoing = Server.kitchen.undo(seen_by(ann, collected))
    for (outsider, status) in [(copy ann, 403), (copy bo, 403), (anonymous(), 401)] {
      expect outsider.post_call(undoing).status() == status
    }
  })
}

test "no customer can tell that a cake is kept, even their own" with scenarios {
  set_time_limit(5m)
  two_worlds.run(play_in_open_bakery, worlds => {
    (admin, ann) = (signed_in("admin"), joined("ann"))
    (anns, phoned) = (place_order(ann, cupcake, 6), place_order(admin, cupcake, 6))
    (one, other) = (seen_by(admin, anns), seen_by(admin, phoned))
    _ = worlds.secretly_either(
      owner: admin,
      outsiders: [copy ann],
      () => admin.post_call(Server.kitchen.keep(one)),
      () => admin.post_call(Server.kitchen.keep(other)),
    )
    make_calls_by_hand([copy ann])
  })
}

// The hours that come back may open a date to everyone, but a Cupcake's are too few to.
test "no customer can tell that a cake was baked early, even their own" with scenarios {
  set_time_limit(5m)
  two_worlds.run(play_in_open_bakery, worlds => {
    (admin, ann) = (signed_in("admin"), joined("ann"))
    marking = Server.kitchen.mark_ready(seen_by(admin, place_order(ann, cupcake, 3)))
    _ = worlds.secretly_either(
      owner: admin,
      outsiders: [copy ann],
      () => {
        reply = admin.post_call(marking)
        wait(48h)
        reply
      },
      () => {
        wait(48h)
        admin.post_call(marking)
      },
    )

    // This cake is for another date than the calls below ask about.
    _ = ann.send(Server.orders.repeated(offer_of(ann, cupcake).id, march(3), "Ann"))
    make_calls_by_hand([copy ann])
  })
}

test "no customer is told when a cake was reworded, even their own" with scenarios {
  set_time_limit(5m)
  two_worlds.run(play_in_open_bakery, worlds => {
    (admin, ann) = (signed_in("admin"), joined("ann"))
    order = shown(ann, place_order(ann, cupcake, 6))
    rewording = Server.orders.reword(order.id, Edit.of(order.wording, Wording { name: "Ann" }))
    _ = worlds.secretly_either(
      owner: admin,
      outsiders: [copy ann],
      () => ann.post_call(rewording),
      () => admin.post_call(rewording),
    )
    make_calls_by_hand([copy ann])
  })
}

// two_worlds compares every reply that an outsider gets, and has them try each export by itself.
// These are the calls that it can't make up, so each scene ends with the customers who are its
// outsiders making them, and then a visitor.
fn make_calls_by_hand(customers: [TestClient], ordering_as: [Str] = ["Ann"]) {
  // An order and the question before it need a cake, a date, a name and a yes that all agree.
  for customer in customers {
    for name in ordering_as { _ = place_order(customer, cupcake, 6, name) }
  }

  asking = Server.orders.repeated(offer_of(anonymous(), cupcake).id, march(6), "Ann")
  for i, outsider in customers + [anonymous()] {
    is_visitor = i == customers.size
    expect outsider.post_call(asking).status() == if is_visitor { 401 } else { 200 }

    // A new password needs a mailed code. This is Cy's, since their own would sign them out.
    since = checkpoint()
    signed_in("admin").send(Server.people.invite("Cy", "cy{i}@example.com", :customer))
    outsider.send(Server.reset.set_password(mailed_code("cy{i}", since), "a-password"))

    // New hours need both a preview and the hours that they replace.
    week = Server.calendar.set_usual_week(no_moves_seen(), Edit.of(usual_week, Week {}))
    day = Server.calendar.set_own_hours(no_moves_seen(), march(6), Edit.of(none, some(0)))
    refusal = if is_visitor { 401 } else { 403 }
    expect outsider.post_call(week).status() == refusal
    expect outsider.post_call(day).status() == refusal
  }
}

// These tests place many orders, so their cake takes hardly any time.
const cupcake = Cake { name: "Cupcake", price: 3, work: 0.01, days_ahead: 14 }

fn play_in_open_bakery(scene: fn()) {
  play(() => {
    _ = open_bakery(cakes: [cupcake])
    scene()
  })
}

// List what a lower role may use after `except`, so that a route that's added later is refused too.
const only_for_admins = """
  /_calls/people/* except /_calls/people/list /_calls/people/invite /_calls/people/withdraw
  /_calls/people/set_disabled
  """

// This is called for each of two users, on one server. If the test can't make an export work, it
// prints a line to add here, and a release waits for that.
fn set_up_users(name: Str) -> Customer {
  (user, signed_out, admin) = (joined(name), joined("old-{name}"), signed_in("admin"))
  expect signed_out.post("/_calls/sign_out", "").status() == 204
  ((clerk, _), (leaver, leaver_id)) =
    (invited("clerk-{name}", :baker), invited("left-{name}", :baker))
  _ = place_order(user, cupcake, 13, name)
  set_week(admin, usual_week)

  // The orders that the test makes up are for tomorrow. With no hours then, its "not tested" would
  // go, but only because it would place none of them.
  set_hours(admin, march(2), 1)
  Customer {
    people: [user],
    staff: [copy admin, copy clerk],  // They may see every user's data.
    staff_only: [
      "/_calls/bakery/*", "/_calls/book/*", "/_calls/calendar/*", "/_calls/kitchen/*",
      "/_calls/menu/*", "/_calls/people/*",
    ],
    refused: [(signed_out, "/_calls/account/my_name"), (clerk, only_for_admins)],
    leavers: [(leaver, admin.new_call(Server.people.set_disabled(leaver_id, true)))],
  }
}
