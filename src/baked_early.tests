// Most scenes start with Saturday the 6th full of Ann's Lemon and Bo's.
import tasks
import time
import server/scenarios { checkpoint, kill, start, wait }
import ./account { joined }
import ./cake { Cake }
import ./calendar
import ./kitchen
import ./main { play }
import ./orders
import ./samples {
  FullSaturday, baking_days, change_settings, cream, full_saturday, is_offered, lemon, load, march,
  marks, offer_of, open_bakery, ordering, place_order, press, seen_by, set_hours, shown,
  subjects_to,
}

with scenarios

fn wait_until(moment: Str) {
  wait((time.parse(moment) else panic("that's no time")) - Clock.now())
}

test "a cake that's baked early gives back its hours for others to order, and takes none today" {
  play(() => {
    (FullSaturday { baker, anns, .. }, cy) = (full_saturday(), joined("cy"))
    wait(72h)
    expect not is_offered(cy, cream, 6)
    since = checkpoint()
    press(baker, anns, :mark_ready)
    wait(1m)
    expect since.outgoing_calls("MAIL").size == 1
    expect subjects_to("ann", since) == ["Your cake is ready"]
    expect [load(baker, 4), load(baker, 6)] == ["0/3", "3/6"]
    kill()
    start([])
    expect [load(baker, 4), load(baker, 6)] == ["0/3", "3/6"]

    for _ in 0..2 { _ = place_order(cy, cream, 6, "Cy") }
    expect place_order(cy, cream, 6, "Cy") fails e and e.message.contains("enough baking time")
  })
}

test "a cake that's marked ready once its day has begun at the bakery keeps its hours" {
  (time_zone, last_minute) = each(
    ("UTC", "2027-03-05T23:59:00Z"),
    ("Asia/Tokyo", "2027-03-05T14:59:00Z"),
    ("America/New_York", "2027-03-06T04:59:00Z"),
  )
  play(() => {
    FullSaturday { baker, anns, bos, .. } = full_saturday()
    change_settings(baker, it => { it.time_zone = time_zone })
    wait_until(last_minute)
    press(baker, anns, :mark_ready)
    wait(1m)
    press(baker, bos, :mark_ready)
    expect load(baker, 6) == "3/6"
    expect marks(baker, anns).has(:baked_early) and not marks(baker, bos).has(:baked_early)

    expect baker.send(Server.calendar.preview_own_hours(march(6), 2))
      == :stuck(:baked(shown(baker, bos)))
    expect set_hours(baker, march(6), 2) fails e and e.message.contains("already baked")
    set_hours(baker, march(6), 3)
    expect load(baker, 6) == "3/3"
  })
}

test "undoing ready takes the hours again, and marking it again goes by the new date" {
  play(() => {
    FullSaturday { baker, bo, anns, .. } = full_saturday()
    wait(72h)
    press(baker, anns, :mark_ready)
    press(baker, anns, :undo)
    expect load(baker, 6) == "6/6" and not marks(baker, anns).has(:baked_early)
    expect not is_offered(bo, cream, 6)
    wait(48h)
    press(baker, anns, :mark_ready)
    expect load(baker, 6) == "6/6" and not marks(baker, anns).has(:baked_early)
  })
}

test "a kept cake gives back its hours on a day off, and canceling it gives back no more" {
  play(() => {
    FullSaturday { baker, anns, .. } = full_saturday()
    press(baker, anns, :keep)
    set_hours(baker, march(4), 0)
    wait(72h)
    press(baker, anns, :mark_ready)
    expect load(baker, 6) == "3/6"
    press(baker, anns, :cancel)
    expect load(baker, 6) == "3/6"
  })
}

test "no cake moves just because hours have come back, but a cut can move one into them" {
  play(() => {
    FullSaturday { baker, anns, .. } = full_saturday()
    cys = place_order(joined("cy"), lemon, 6, "Cy")
    wait(72h)
    press(baker, anns, :mark_ready)
    expect baking_days(baker, [cys]) == [5]
    set_hours(baker, march(5), 0)
    expect baking_days(baker, [cys]) == [6] and load(baker, 6) == "6/6"
  })
}

test "a cake can make room by moving into hours that have come back" {
  play(() => {
    FullSaturday { baker, anns, .. } = full_saturday()
    change_settings(baker, it => { it.moves_cakes = true })
    set_hours(baker, march(7), 3)
    sundays = place_order(baker, lemon, 7, "Cy")
    wait(72h)
    expect place_order(baker, cream, 7, "Di") fails e and e.message.contains("enough baking time")
    press(baker, anns, :mark_ready)
    expect baking_days(baker, [place_order(baker, cream, 7, "Di"), sundays]) == [7, 6]
  })
}

const no_hours = "That cake was baked early, and Saturday, March 6 no longer has the hours for it."

test "ready isn't undone while the cake's hours are sold or cut, and nothing moves or is mailed" {
  is_sold = each(true, false)
  play(() => {
    FullSaturday { baker, bo, anns, bos, .. } = full_saturday()
    wait(72h)
    press(baker, anns, :mark_ready)
    if is_sold { _ = place_order(bo, cream, 6, "Bo") } else { set_hours(baker, march(6), 5.99) }
    wait(1m)
    (since, before) = (checkpoint(), load(baker, 6))
    expect press(baker, anns, :undo) fails e
      and e.message == "{no_hours} Free or add hours there first."
    wait(1m)
    expect load(baker, 6) == before and marks(baker, anns).has(:baked_early)
    expect baking_days(baker, [anns, bos]) == [6, 6] and since.outgoing_calls("MAIL").is_empty()

    set_hours(baker, march(6), if is_sold { 7.5 } else { 6 })
    press(baker, anns, :undo)
    expect load(baker, 6) == if is_sold { "7.5/7.5" } else { "6/6" }
  })
}

test "once its day has passed, ready is undone whether or not that day has the hours" {
  play(() => {
    FullSaturday { baker, anns, bos, .. } = full_saturday()
    wait(72h)
    for id in [copy anns, copy bos] { press(baker, id, :mark_ready) }
    set_hours(baker, march(6), 3)
    wait(72h)
    press(baker, anns, :undo)
    expect load(baker, 6) == "3/3"
    press(baker, bos, :undo)
    expect [load(baker, 6), load(baker, 7)] == ["6/3", "0/0"]
    expect baking_days(baker, [anns, bos]) == [6, 6]
  })
}

test "undos can leave a day that has passed with more than 24 hours of work" {
  wedding = Cake { name: "Wedding", price: 400, work: 24, days_ahead: 1 }
  play(() => {
    baker = open_bakery(cakes: [wedding])
    set_hours(baker, march(2), 24)
    var ids = List<Text>()
    for name in ["Ann", "Bo", "Cy"] {
      id = place_order(baker, wedding, 2, name)
      press(baker, id, :mark_ready)
      ids.push(id)
    }

    wait(48h)
    for id in ids { press(baker, id, :undo) }
    kill()
    start([])
    expect load(baker, 2) == "72/24"
    press(baker, ids[0], :cancel)
    expect load(baker, 2) == "48/24"
  })
}

test "if ready is undone just as the hours are ordered, only one of those happens" {
  play(() => {
    (FullSaturday { baker, anns, .. }, cy) = (full_saturday(), joined("cy"))
    wait(72h)
    press(baker, anns, :mark_ready)
    requests = [
      cy.new_call(ordering(offer_of(cy, cream), march(6))),
      baker.new_call(Server.kitchen.undo(seen_by(baker, anns))),
    ]
    statuses = simulate(only: [], () => tasks.map_index(2, i => requests[i].send().status()))
    expect statuses.sorted() == [200, 400]
    expect load(baker, 6) == if statuses[0] == 200 { "4.5/6" } else { "6/6" }
  })
}

test "a cake that's marked ready and canceled from several screens at once frees its hours once" {
  play(() => {
    FullSaturday { baker, ann, anns, .. } = full_saturday()
    wait(72h)
    seen = seen_by(baker, anns)
    requests = [
      baker.new_call(Server.kitchen.mark_ready(seen)),
      baker.new_call(Server.kitchen.mark_ready(seen)),
      ann.new_call(Server.orders.cancel(seen)),
    ]
    statuses = simulate(only: [], () => tasks.map_index(3, i => requests[i].send().status()))
    expect statuses.sorted() == [200, 403, 403] and load(baker, 6) == "3/6"
  })
}
