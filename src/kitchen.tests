import calls { Edit }
import tasks
import server/scenarios { checkpoint, wait }
import ./account { joined }
import ./main { play }
import ./samples {
  FullSaturday, full_saturday, lemon, march, open_bakery, place_order, press, seen_by, set_hours,
  shown, with_anns_order,
}
import ./wording { Wording }

with scenarios

test "a cake can't be marked ready until it would be fresh at pickup" {
  play(() => {
    baker = open_bakery()
    id = place_order(baker, lemon, 4)
    expect press(baker, id, :mark_ready) fails e
      and e.message == "A cake that's made today wouldn't be fresh at that pickup."
    wait(24h)
    press(baker, id, :mark_ready)
    expect shown(baker, id).status is :ready
  })
}

test "an order moves one step at a time, forward or back" {
  play(() => {
    baker = open_bakery()
    id = place_order(baker, lemon, 4)
    wait(24h)
    expect press(baker, id, :mark_picked_up) fails e and e.message == "Mark that cake ready first."
    press(baker, id, :mark_ready)
    expect press(baker, id, :mark_ready) fails e
      and e.message == "That cake is already marked ready."
    press(baker, id, :mark_picked_up)
    expect press(baker, id, :cancel) fails e
      and e.message == "That cake has already been picked up."

    undoing = Server.kitchen.undo(seen_by(baker, id))
    baker.send(undoing)
    expect baker.send(undoing) fails e and e.code == "changed_elsewhere"
    expect shown(baker, id).status is :ready
    press(baker, id, :undo)
    expect press(baker, id, :undo) fails e and e.message == "That cake isn't marked ready."
  })
}

test "a customer can't mark their own cake, or read the list" {
  play(() => {
    (_, ann) = (open_bakery(), joined("ann"))
    seen = seen_by(ann, place_order(ann, lemon, 4))
    wait(24h)
    for call in [
      Server.kitchen.mark_ready(seen),
      Server.kitchen.mark_picked_up(seen),
      Server.kitchen.undo(seen),
    ] {
      expect ann.send(call) fails e and e.kind is :forbidden
    }

    expect ann.send(Server.kitchen.daily_list(none)) fails e and e.kind is :forbidden
  })
}

test "a cake isn't marked ready if its inscription has changed since the baker read it" {
  play(() => {
    (baker, ann) = (open_bakery(), joined("ann"))
    order = shown(baker, place_order(ann, lemon, 4))
    wait(24h)
    _ = ann.send(Server.orders.reword(order.id, Edit.of(order.wording, Wording {
      name: "Ann",
      inscription: "Oops",
    })))

    expect baker.send(Server.kitchen.mark_ready(Seen.of(order))) fails e
      and e.code == "changed_elsewhere"
  })
}

test "if a cake is canceled just as it's marked ready, only one of those happens" {
  play(() => {
    (baker, ann) = (open_bakery(), joined("ann"))
    seen = seen_by(ann, place_order(ann, lemon, 4))
    wait(24h)
    requests = [
      ann.new_call(Server.orders.cancel(seen)),
      baker.new_call(Server.kitchen.mark_ready(seen)),
    ]
    statuses = simulate(only: [], () => tasks.map_index(2, i => requests[i].send().status()))
    expect statuses.sorted() == [200, 403]
    expect shown(ann, seen.value.id).status == if statuses[0] == 200 { :canceled } else { :ready }
  })
}

test "if an inscription is changed just as its cake is marked ready, only one of those happens" {
  play(() => {
    (baker, _, id) = with_anns_order()
    wait(72h)
    order = shown(baker, id)
    change = Edit.of(order.wording, Wording { ..order.wording, inscription: "Happy 50th" })
    requests = [
      baker.new_call(Server.orders.reword(id, change)),
      baker.new_call(Server.kitchen.mark_ready(Seen.of(order))),
    ]
    statuses = simulate(only: [], () => tasks.map_index(2, i => requests[i].send().status()))
    expect statuses is [200, 400] | [403, 200]
    saved = shown(baker, id)
    expect (saved.status, saved.wording.inscription)
      == if statuses[0] == 200 { (:booked, "Happy 50th") } else { (:ready, "Happy 40th") }
  })
}

test "a cake that's baked on its day keeps its hours, and the others on that day move" {
  is_picked_up = each(false, true)
  play(() => {
    baker = open_bakery()
    (first, second) = (place_order(baker, lemon, 7), place_order(baker, lemon, 7))
    set_hours(baker, march(7), 3)
    wait(120h)
    press(baker, second, :mark_ready)
    if is_picked_up { press(baker, second, :mark_picked_up) }

    expect set_hours(baker, march(6), 2) fails e and e.message.contains("already baked")
    set_hours(baker, march(6), 3)
    expect [first, second].map(id => shown(baker, id).baking_day) == [march(7), march(6)]
  })
}

test "only a baker keeps a cake or lets it move, only while it's booked, and nobody is mailed" {
  play(() => {
    FullSaturday { baker, bo, bos, .. } = full_saturday()
    (since, seen) = (checkpoint(), seen_by(bo, bos))
    (keeping, letting) = (Server.kitchen.keep(seen), Server.kitchen.let_move(seen))
    expect bo.send(keeping) fails e and e.kind is :forbidden
    expect baker.send(letting) fails e and e.message == "That cake isn't kept on its day."
    baker.send(keeping)
    expect baker.send(keeping) fails e and e.message == "That cake is already kept on its day."
    expect bo.send(letting) fails e and e.kind is :forbidden
    baker.send(letting)
    wait(72h)
    expect since.outgoing_calls("MAIL").is_empty()

    baker.send(Server.kitchen.mark_ready(seen))
    expect press(baker, bos, :keep) fails e and e.message == "That cake is already marked ready."
  })
}

test "a cake isn't kept if new hours have moved it since the baker saw it" {
  play(() => {
    FullSaturday { baker, bos, .. } = full_saturday()
    on_saturday = seen_by(baker, bos)
    set_hours(baker, march(6), 3)
    expect baker.send(Server.kitchen.keep(on_saturday)) fails e and e.code == "changed_elsewhere"
    press(baker, bos, :keep)
  })
}
