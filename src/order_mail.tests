import calls { Edit }
import random
import test_tabs { css }
import server/scenarios { PeerResponse, TestClient, checkpoint, kill, set_peer, start, wait }
import ./account { joined }
import ./calendar
import ./days { Week }
import ./main { play }
import ./people
import ./samples {
  Button, baking_days, change_settings, first_lines_to, lemon, mails_to, march, no_moves_seen,
  open_bakery, place_order, press, set_hours, set_week, shown, subjects_to, usual_week,
  with_anns_order,
}

with scenarios

// Leaves time for any mail to go.
fn press_and_wait(baker: TestClient, id: Str, button: Button) {
  press(baker, id, button)
  wait(1m)
}

test "a customer is told when their cake is booked, ready and canceled, and a baker isn't" {
  play(() => {
    (baker, ann) = (open_bakery(), joined("ann"))
    since = checkpoint()
    id = place_order(ann, lemon, 4)
    _ = place_order(baker, lemon, 6)
    wait(24h)
    press_and_wait(baker, id, :mark_ready)
    press_and_wait(baker, id, :cancel)
    expect first_lines_to("ann", since) == [
      "Your Lemon for Thursday, March 4 is booked.",
      "Your Lemon for Thursday, March 4 is ready.",
      "Your Lemon for Thursday, March 4 is canceled.",
    ]
    expect first_lines_to("admin", since).is_empty()
  })
}

test "mail waits out a broken relay and a restart, and then only the latest news is sent" {
  play(() => {
    (baker, ann) = (open_bakery(), joined("ann"))
    set_peer("smtp", :down)
    press(baker, place_order(ann, lemon, 4), :cancel)
    wait(1m)
    kill()
    since = checkpoint()
    set_peer("smtp", :ok)
    start([])
    wait(20m)
    expect first_lines_to("ann", since) == ["Your Lemon for Thursday, March 4 is canceled."]
  })
}

test "a mail has the true subject, a link that opens its order, and any directions due"
    with test_tabs {
  play(() => {
    since = checkpoint()
    (baker, ann, id) = with_anns_order()
    wait(72h)
    for button in [Button.mark_ready, :cancel] { press_and_wait(baker, id, button) }
    expect subjects_to("ann", since)
      == ["Your cake is booked", "Your cake is ready", "Your cake is canceled"]

    mails = mails_to("ann", since)
    expect mails.map(sent => sent.body.contains("12 Elm Street")) == [true, true, false]
    for sent in mails {
      path = sent.body.lines()[2].strip_prefix("https://app.example") else panic("it has no link")
      expect ann.open_tab(path).texts(css("h1, .inscription")) == ["Lemon", "“Happy 40th”"]
    }
  })
}

test "undoing ready is mailed, and undoing picked up isn't" {
  play(() => {
    since = checkpoint()
    (baker, _, id) = with_anns_order()
    wait(72h)
    for button in [Button.mark_ready, :undo, :mark_ready, :mark_picked_up, :undo] {
      press_and_wait(baker, id, button)
    }

    expect subjects_to("ann", since) == [
      "Your cake is booked",
      "Your cake is ready",
      "Your cake isn't ready yet",
      "Your cake is ready",
    ]
    expect mails_to("ann", since)[2].body.lines() == [
      "Your Lemon for Saturday, March 6 isn't ready yet.",
      "",
      "https://app.example/orders/{id}",
      "",
      "Cake Order Calendar",
      "12 Elm Street",
    ]
  })
}

fn set_ann_disabled(baker: TestClient, is_disabled: Bool) {
  ann = baker.send(Server.people.list()).first_where(it => it.name == "ann") else panic("no Ann")
  baker.send(Server.people.set_disabled(ann.id, is_disabled))
}

test "a disabled customer gets each mail without the directions, until she's enabled" {
  play(() => {
    (baker, _, id) = with_anns_order()
    wait(72h)
    since = checkpoint()
    set_ann_disabled(baker, true)
    change_settings(baker, it => { it.directions = "7 Oak Lane" })
    for button in [Button.mark_ready, :undo] { press_and_wait(baker, id, button) }
    set_ann_disabled(baker, false)
    press_and_wait(baker, id, :mark_ready)

    expect subjects_to("ann", since)
      == ["Your cake is ready", "Your cake isn't ready yet", "Your cake is ready"]
    rest: Text = "https://app.example/orders/{id}\n\nCake Order Calendar"
    expect mails_to("ann", since).map(sent => Text(sent.body.trim())) == [
      "Your Lemon for Saturday, March 6 is ready.\n\n{rest}",
      "Your Lemon for Saturday, March 6 isn't ready yet.\n\n{rest}",
      "Your Lemon for Saturday, March 6 is ready.\n\n{rest}\n7 Oak Lane",
    ]
  })
}

test "a mail that has waited goes by whether its customer is disabled when it's sent" {
  is_disabled = each(true, false)
  play(() => {
    (baker, _, _) = with_anns_order()
    since = checkpoint()
    set_ann_disabled(baker, not is_disabled)
    set_peer("smtp", :down)
    set_hours(baker, march(6), 0)
    wait(1m)
    set_ann_disabled(baker, is_disabled)
    set_peer("smtp", :ok)
    wait(20m)
    expect mails_to("ann", since).map(sent => sent.body.contains("12 Elm Street"))
      == [not is_disabled]
  })
}

// A ready cake is taken back or handed over, and any other is marked ready.
fn next_button(status: Status, edit dice: random.Rng) -> Button {
  match status {
    :booked => :mark_ready
    :ready if dice.below(5) == 0 => :mark_picked_up
    else => :undo
  }
}

const relay_states: List<PeerResponse> = [:ok, :ok, :down, :drop, :slow(5s), :status(550)]

// The steps come from a seed, since a generated list is seldom long enough for mails to overlap.
test "an unbaked cake's last mail never says that it's ready" (seed: u64) {
  set_time_limit(5m)
  play(() => {
    since = checkpoint()
    (baker, _, id) = with_anns_order()
    wait(72h)
    var dice = random.new(seed)
    for _ in 0..12 {
      match dice.below(10) {
        0..=2 => set_peer("smtp", relay_states[dice.below(relay_states.size)], optional: true)
        3 => start([])
        else => press(baker, id, next_button(shown(baker, id).status, edit dice))
      }

      wait([0s, 1s, 20s][dice.below(3)])
    }

    while shown(baker, id).status is not :booked { press(baker, id, :undo) }
    wait(if dice.below(4) == 0 { 96h } else { 1m })
    set_peer("smtp", :ok, optional: true)
    wait(20m)
    expect subjects_to("ann", since).last() != "Your cake is ready"
  })
}

test "the mail that takes back ready outlasts a long outage, and a relay that refuses it" {
  fault = each(PeerResponse.down, :status(550))
  play(() => {
    (baker, _, id) = with_anns_order()
    wait(72h)
    press_and_wait(baker, id, :mark_ready)
    since = checkpoint()
    set_peer("smtp", fault)
    press_and_wait(baker, id, :undo)
    kill()
    start([])
    wait(96h)
    set_peer("smtp", :ok)
    wait(20m)
    expect subjects_to("ann", since) == ["Your cake isn't ready yet"]
  })
}

// The fake lists a mail as it comes, but a real relay may only pass one on as it confirms it.
test "an order's mail isn't sent while the relay is still taking its last one" {
  play(() => {
    (baker, _, id) = with_anns_order()
    wait(72h)
    since = checkpoint()
    set_peer("smtp", :slow(20s))
    press(baker, id, :mark_ready)
    wait(1s)
    set_peer("smtp", :ok)
    press_and_wait(baker, id, :undo)
    expect subjects_to("ann", since) == ["Your cake is ready", "Your cake isn't ready yet"]
    expect mails_to("ann", since) is [ready, undone] and undone.at - ready.at >= 20_000
  })
}

test "the mail that takes back ready is dropped if the order is canceled before it goes" {
  play(() => {
    (baker, _, id) = with_anns_order()
    wait(72h)
    press_and_wait(baker, id, :mark_ready)
    since = checkpoint()
    set_peer("smtp", :down)
    for button in [Button.undo, :cancel] { press_and_wait(baker, id, button) }
    set_peer("smtp", :ok)
    wait(20m)
    expect subjects_to("ann", since) == ["Your cake is canceled"]
    expect not mails_to("ann", since)[0].contains("12 Elm Street")
  })
}

test "a mail that was queued before there were corrections can still be read" {
  update = json.decode_saved<Update>(`{"order_id":"a1","status":"ready"}`)
  expect update == Update { order_id: "a1", status: :ready, correction: none }
}

test "saved hours that move a cake mail its customer, and their preview doesn't" {
  is_every_week = each(false, true)
  play(() => {
    (baker, _, id) = with_anns_order()
    phoned = place_order(baker, lemon, 6, "Cy")
    (since, week) = (checkpoint(), Week { ..usual_week, saturday: 0 })
    _ = baker.send(Server.calendar.preview_own_hours(march(6), 0))
    _ = baker.send(Server.calendar.preview_usual_week(week))
    wait(1m)
    expect since.outgoing_calls("MAIL").is_empty()

    if is_every_week { set_week(baker, week) } else { set_hours(baker, march(6), 0) }
    wait(1m)
    expect baking_days(baker, [id, phoned]) == [5, 4]
    expect since.outgoing_calls("MAIL").size == 1
    expect subjects_to("ann", since) == ["Your cake has a new baking day"]
    expect mails_to("ann", since)[0].body.lines() == [
      "Your Lemon for Saturday, March 6 will now be baked on Friday, March 5.",
      "You can change the wording or cancel until that day begins.",
      "",
      "https://app.example/orders/{id}",
      "",
      "Cake Order Calendar",
      "12 Elm Street",
    ]
  })
}

const too_late = "Its baking day has come, so ask the baker if you need a change."

test "a move to today says that it's too late for changes, and a refused save mails nobody" {
  play(() => {
    (baker, _, _) = with_anns_order()
    id = place_order(joined("bo"), lemon, 6, "Bo")
    wait(110h)  // until 23:00 on Friday
    since = checkpoint()
    expect set_hours(baker, march(6), 0) fails e and e.message.contains("no longer fit")
    expect baker.send(
      Server.calendar.set_own_hours(no_moves_seen(), march(6), Edit.of(none, some(3)))
    ) fails e and e.code == "changed_elsewhere"
    wait(1m)
    expect since.outgoing_calls("MAIL").is_empty()

    set_hours(baker, march(6), 3)
    wait(1m)
    expect baking_days(baker, [id]) == [5]
    expect since.outgoing_calls("MAIL").size == 1
    expect mails_to("bo", since)[0].body.lines()[..2]
      == ["Your Lemon for Saturday, March 6 will now be baked on Friday, March 5.", too_late]
  })
}

test "of two moves that wait out a broken relay and a restart, only the latest is mailed" {
  play(() => {
    (baker, _, _) = with_anns_order()
    since = checkpoint()
    set_peer("smtp", :down)
    for day in [6, 5] { set_hours(baker, march(day), 0) }
    wait(1m)
    kill()
    start([])
    set_peer("smtp", :ok)
    wait(20m)
    expect first_lines_to("ann", since)
      == ["Your Lemon for Saturday, March 6 will now be baked on Thursday, March 4."]
  })
}

test "a move's mail goes by the bakery's date when it's sent, and not when the cake moved" {
  (time_zone, has_come) = each(("UTC", false), ("Asia/Tokyo", true))
  play(() => {
    (baker, _, _) = with_anns_order()
    change_settings(baker, it => { it.time_zone = time_zone })
    wait(77h)  // until 14:00 on Thursday in UTC, which is 23:00 in Tokyo
    since = checkpoint()
    set_peer("smtp", :down)
    set_hours(baker, march(6), 0)
    wait(1h)
    set_peer("smtp", :ok)
    wait(20m)
    expect mails_to("ann", since).map(sent => sent.body.contains(too_late)) == [has_come]
  })
}

test "a move's mail is dropped if the order isn't booked when it would go" {
  (button, subject) =
    each((Button.mark_ready, "Your cake is ready"), (:cancel, "Your cake is canceled"))
  play(() => {
    (baker, _, id) = with_anns_order()
    wait(72h)
    since = checkpoint()
    set_peer("smtp", :down)
    set_hours(baker, march(6), 0)
    press_and_wait(baker, id, button)
    set_peer("smtp", :ok)
    wait(20m)
    expect subjects_to("ann", since) == [subject]
  })
}
