// Most scenes start with Saturday the 6th full of Lemons, and with moving a cake allowed.
import calls { Edit }
import tasks
import time { Date }
import server/scenarios { TestClient, anonymous, checkpoint, kill, start, wait }
import ./access { Mark }
import ./account { joined }
import ./days { Week }
import ./kitchen
import ./menu
import ./main { play }
import ./samples {
  FullSaturday, baking_days, change_settings, cream, first_lines_to, full_saturday, is_offered,
  lemon, march, marks, offer_of, open_bakery, ordering, place_order, press, seen_by, set_hours,
  set_week, shown,
}

with scenarios

const fruit = Cake { name: "Fruit", price: 40, work: 3, days_ahead: 5 }
const wedding = Cake { name: "Wedding", price: 200, work: 5, days_ahead: 0 }
const tart = Cake { name: "Tart", price: 20, work: 4, days_ahead: 1 }
const torte = Cake { name: "Torte", price: 35, work: 3, days_ahead: 0 }

fn afresh() -> FullSaturday {
  scene = full_saturday(cakes: [lemon, cream, fruit, wedding, tart, torte])
  change_settings(scene.baker, it => { it.moves_cakes = true })
  scene
}

// The date isn't offered, and an order for it is refused in the usual words.
fn expect_no_room(buyer: TestClient, cake: Cake, pickup: Int) {
  expect not is_offered(buyer, cake, pickup)
  expect place_order(buyer, cake, pickup) fails e
    and e.message.starts_with("There isn't enough baking time left")
}

const moved_to_friday = "Your Lemon for Saturday, March 6 will now be baked on Friday, March 5."

test "with the setting on, each Cream that doesn't fit moves one Lemon, until none can move" {
  play(() => {
    FullSaturday { baker, bo, anns, bos, .. } = afresh()
    cy = joined("cy")
    change_settings(baker, it => { it.moves_cakes = false })
    expect_no_room(cy, cream, 6)
    change_settings(baker, it => { it.moves_cakes = true })
    expect is_offered(cy, cream, 6) and is_offered(anonymous(), cream, 6)
    expect baking_days(baker, [anns, bos]) == [6, 6]

    since = checkpoint()
    cys = place_order(cy, cream, 6, "Cy")
    expect baking_days(baker, [anns, bos, cys]) == [6, 5, 6]
    wait(2m)
    expect first_lines_to("bo", since) == [moved_to_friday]
      and first_lines_to("ann", since).is_empty()
    expect marks(baker, bos) == [:made_room] and marks(baker, cys).is_empty()
    expect marks(bo, bos).is_empty() and marks(cy, cys).is_empty()

    for anns_day in [6, 4, 4] {
      id = place_order(cy, cream, 6, "Cy")
      expect baking_days(baker, [anns, bos, id]) == [anns_day, 5, 6]
    }

    expect_no_room(cy, cream, 6)
    change_settings(baker, it => { it.moves_cakes = false })
    expect baking_days(baker, [anns, bos]) == [4, 5]
  })
}

test "a kept cake is passed over, and a customer can't keep theirs" {
  play(() => {
    FullSaturday { baker, bo, anns, bos, .. } = afresh()
    expect press(bo, bos, :keep) fails e and e.kind is :forbidden
    press(baker, bos, :keep)
    _ = place_order(joined("cy"), cream, 6, "Cy")
    expect baking_days(baker, [anns, bos]) == [5, 6]
  })
}

test "a day of kept cakes has no room, even after a restart, until one may move" {
  play(() => {
    (FullSaturday { baker, anns, bos, .. }, cy) = (afresh(), joined("cy"))
    for id in [copy anns, bos] { press(baker, id, :keep) }
    expect_no_room(cy, cream, 6)
    kill()
    start([])
    expect_no_room(cy, cream, 6)
    press(baker, anns, :let_move)
    expect is_offered(cy, cream, 6)
  })
}

test "no cake moves to tomorrow, even for the baker" {
  (time_zone, minutes_to_go) = each(("UTC", 62 * 60 + 58), ("Asia/Tokyo", 53 * 60 + 58))
  play(() => {
    (FullSaturday { baker, .. }, cy) = (afresh(), joined("cy"))
    change_settings(baker, it => { it.time_zone = time_zone })
    wait(1m * minutes_to_go)  // until 23:59 on Wednesday
    expect is_offered(cy, cream, 6) and is_offered(baker, cream, 6)
    wait(1m)
    for buyer in [cy, baker] { expect_no_room(buyer, cream, 6) }
  })
}

test "no cake leaves tomorrow, even for a later day" {
  play(() => {
    FullSaturday { baker, .. } = afresh()
    set_hours(baker, march(6), 3)
    set_hours(baker, march(6), 6)
    wait(48h)
    expect is_offered(baker, cream, 5)
    wait(24h)
    expect_no_room(baker, cream, 5)
  })
}

test "no cake moves to a day that's sooner than a customer's notice, even for the baker" {
  play(() => {
    (FullSaturday { baker, .. }, cy) = (afresh(), joined("cy"))
    change_settings(baker, it => { it.notice_days = 4 })
    expect is_offered(cy, cream, 6) and is_offered(baker, cream, 6)
    change_settings(baker, it => { it.notice_days = 5 })
    for buyer in [cy, baker] { expect_no_room(buyer, cream, 6) }
  })
}

test "a cake stays put when the order that moved it is canceled, and only new hours move it again" {
  play(() => {
    (FullSaturday { baker, bos, .. }, cy) = (afresh(), joined("cy"))
    press(cy, place_order(cy, cream, 6, "Cy"), :cancel)
    expect baking_days(baker, [bos]) == [5]
    expect_no_room(cy, cream, 5)

    set_hours(baker, march(5), 0)
    expect baking_days(baker, [bos]) == [6] and marks(baker, bos) == [:made_room]
  })
}

test "a cake that new hours have moved can still make room, by going to a later day" {
  play(() => {
    FullSaturday { baker, bos, .. } = afresh()
    set_hours(baker, march(6), 3)
    expect baking_days(baker, [bos]) == [5] and marks(baker, bos).is_empty()
    set_hours(baker, march(6), 6)
    cys = place_order(joined("cy"), cream, 5, "Cy")
    expect baking_days(baker, [bos, cys]) == [6, 5]
  })
}

test "the cake that keeps longest is the one to move, unless it's baked" {
  play(() => {
    (FullSaturday { baker, ann, bo, anns, bos }, cy) = (afresh(), joined("cy"))
    next_week = [place_order(ann, fruit, 13), place_order(bo, lemon, 13, "Bo")]
    _ = place_order(cy, cream, 13, "Cy")
    expect baking_days(baker, next_week) == [12, 13]

    press(bo, bos, :cancel)
    baked = place_order(bo, fruit, 6, "Bo")
    press(baker, baked, :mark_ready)
    _ = place_order(cy, torte, 6, "Cy")  // This takes the hours that the Fruit gave back.
    _ = place_order(cy, cream, 6, "Cy")
    expect baking_days(baker, [anns, baked]) == [5, 6]
  })
}

test "an order takes the latest day on which one move is enough, and never makes two" {
  play(() => {
    (FullSaturday { baker, anns, bos, .. }, cy) = (afresh(), joined("cy"))
    phoned = place_order(baker, lemon, 6, "Di")
    expect baking_days(baker, [anns, bos, phoned]) == [6, 6, 5]
    expect_no_room(cy, wedding, 6)

    (since, on_friday) = (checkpoint(), seen_by(baker, phoned))
    cys = place_order(cy, tart, 6, "Cy")
    expect baking_days(baker, [anns, bos, phoned, cys]) == [6, 6, 4, 5]
    wait(1m)
    expect since.outgoing_calls("MAIL").map(sent => sent.header("subject"))
      == ["Your cake is booked"]
    expect first_lines_to("cy", since) == ["Your Tart for Saturday, March 6 is booked."]
    expect baker.send(Server.kitchen.keep(on_friday)) fails e and e.code == "changed_elsewhere"
  })
}

test "where a move on either of two days would do, the order takes the later" {
  sponge = Cake { ..tart, name: "Sponge", work: 3 }
  play(() => {
    FullSaturday { baker, bos, .. } = full_saturday(cakes: [lemon, sponge])
    change_settings(baker, it => { it.moves_cakes = true })
    ids = [bos, place_order(baker, lemon, 6, "Di"), place_order(baker, sponge, 6, "Cy")]
    expect baking_days(baker, ids) == [4, 5, 6]
  })
}

test "a refused order moves nothing, and of two that need the same move, one gets it" {
  play(() => {
    FullSaturday { baker, anns, bos, .. } = afresh()
    buyers = ["cy", "di"].map(name => joined(name))
    press(baker, anns, :keep)
    (since, cheaper) = (checkpoint(), offer_of(baker, torte))
    _ = baker.send(Server.menu.update(cheaper.id, Edit.of(torte, Cake { ..torte, price: 45 })))
    expect buyers[0].send(ordering(cheaper, march(6))) fails e and e.code == "changed_elsewhere"
    expect baking_days(baker, [anns, bos]) == [6, 6]

    call = ordering(offer_of(baker, torte), march(6))
    statuses = simulate(only: [], () => tasks.map_index(2, i => buyers[i].post_call(call).status()))
    expect statuses.sorted() == [200, 400] and baking_days(baker, [anns, bos]) == [6, 5]
    wait(1m)
    expect first_lines_to("bo", since) == [moved_to_friday]
  })
}

test "if a cake is kept just as an order would move it, only one of those happens" {
  play(() => {
    (FullSaturday { baker, anns, bos, .. }, cy) = (afresh(), joined("cy"))
    press(baker, anns, :keep)
    requests = [
      cy.new_call(ordering(offer_of(cy, cream), march(6))),
      baker.new_call(Server.kitchen.keep(seen_by(baker, bos))),
    ]
    statuses = simulate(only: [], () => tasks.map_index(2, i => requests[i].send().status()))
    expect statuses.sorted() == [200, 400]
    expect baking_days(baker, [bos]) == [if statuses[0] == 200 { 5 } else { 6 }]
    expect marks(baker, bos) == [if statuses[0] == 200 { Mark.made_room } else { Mark.kept }]
  })
}

test "an order whose reply was lost moves no second cake, and its reply is only its id" {
  play(() => {
    FullSaturday { baker, anns, bos, .. } = afresh()
    cy = joined("cy").with_header("idempotency-key", "first-order")
    call = ordering(offer_of(baker, torte), march(6))
    id = cy.send(call)
    kill()
    start([])
    expect cy.post_call(call).body == "\"{id}\""
    expect baking_days(baker, [anns, bos]) == [6, 5] and marks(baker, bos) == [:made_room]
  })
}

test "a cake can move to a day beyond the dates that are now open" {
  cask = Cake { ..fruit, name: "Cask", work: 6, days_ahead: 90 }
  pickup = march(27).plus_days(90) else never
  play(() => {
    baker = open_bakery(cakes: [cream, cask])
    change_settings(baker, it => { it.open_days = 365 })
    set_week(baker, Week {})
    set_hours(baker, march(27), 6)
    id = baker.send(ordering(offer_of(baker, cask), pickup))
    set_hours(baker, pickup, 6)
    change_settings(baker, it => { (it.open_days, it.moves_cakes) = (30, true) })
    expect is_offered(baker, cream, 27)
    _ = place_order(baker, cream, 27)
    expect shown(baker, id).baking_day == pickup
  })
}

test "a date that has passed, or is too far off, is refused as it was before cakes could move" {
  (date, words) = each(
    (Date { year: 0, month: 1, day: 1 }, "too late to order"),
    (Date { year: 2027, month: 2, day: 27 }, "too late to order"),
    (Date { year: 9999, month: 12, day: 31 }, "only open up to"),
  )
  play(() => {
    FullSaturday { ann, .. } = afresh()
    expect ann.send(ordering(offer_of(ann, fruit), date)) fails e and e.message.contains(words)
  })
}
