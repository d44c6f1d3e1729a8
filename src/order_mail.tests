import test_tabs { css }
import server/scenarios {
  Checkpoint, OutgoingCall, TestClient, checkpoint, kill, set_peer, start, wait,
}
import ./account { joined }
import ./kitchen
import ./main { play }
import ./orders
import ./samples { lemon, open_bakery, place_order, seen_by, with_anns_order }

with scenarios

// Leaves out the code that they joined with.
fn order_mails(name: Str, since: Checkpoint) -> List<OutgoingCall> {
  mails = since.outgoing_calls("MAIL {name}@example.com")
  mails.filter(sent => not sent.header("subject").contains("code"))
}

// Returns the first line of each mail to them.
fn mail_to(name: Str, since: Checkpoint) -> List<Text> {
  order_mails(name, since).map(sent => Text(sent.body.lines()[0]))
}

fn subjects_to(name: Str, since: Checkpoint) -> List<Text> {
  order_mails(name, since).map(sent => sent.header("subject"))
}

type Button = ready | picked_up | undo | cancel

// Presses it, and leaves time for any mail to go.
fn press(baker: TestClient, id: Str, button: Button) {
  seen = seen_by(baker, id)
  match button {
    :ready => baker.send(Server.kitchen.mark_ready(seen))
    :picked_up => baker.send(Server.kitchen.mark_picked_up(seen))
    :undo => baker.send(Server.kitchen.undo(seen))
    :cancel => baker.send(Server.orders.cancel(seen))
  }

  wait(1m)
}

test "a customer is told when their cake is booked, ready and canceled, and a baker isn't" {
  play(() => {
    (baker, ann) = (open_bakery(), joined("ann"))
    since = checkpoint()
    id = place_order(ann, lemon, 4)
    _ = place_order(baker, lemon, 6)
    wait(24h)
    baker.send(Server.kitchen.mark_ready(seen_by(baker, id)))
    wait(1m)
    baker.send(Server.orders.cancel(seen_by(baker, id)))
    wait(1m)
    expect mail_to("ann", since) == [
      "Your Lemon for Thursday, March 4 is booked.",
      "Your Lemon for Thursday, March 4 is ready.",
      "Your Lemon for Thursday, March 4 is canceled.",
    ]
    expect mail_to("admin", since).is_empty()
  })
}

test "mail waits out a broken relay and a restart, and then only the latest news is sent" {
  play(() => {
    (baker, ann) = (open_bakery(), joined("ann"))
    set_peer("smtp", :down)
    baker.send(Server.orders.cancel(seen_by(baker, place_order(ann, lemon, 4))))
    wait(1m)
    kill()
    since = checkpoint()
    set_peer("smtp", :ok)
    start([])
    wait(20m)
    expect mail_to("ann", since) == ["Your Lemon for Thursday, March 4 is canceled."]
  })
}

test "a mail has the true subject, a link that opens its order, and the directions" with test_tabs {
  play(() => {
    since = checkpoint()
    (baker, ann, id) = with_anns_order()
    wait(72h)
    for button in [Button.ready, :cancel] { press(baker, id, button) }
    expect subjects_to("ann", since)
      == ["Your cake is booked", "Your cake is ready", "Your cake is canceled"]

    mails = order_mails("ann", since)
    expect mails[..2].all(sent => sent.body.contains("12 Elm Street"))
    for sent in mails {
      path = sent.body.lines()[2].strip_prefix("https://app.example") else panic("it has no link")
      expect ann.open_tab(path).texts(css("h1, .inscription")) == ["Lemon", "“Happy 40th”"]
    }
  })
}

test "undoing ready is mailed, and undoing picked up isn't" {
  play(() => {
    since = checkpoint()
    (baker, _, id) = with_anns_order()
    wait(72h)
    for button in [Button.ready, :undo, :ready, :picked_up, :undo] { press(baker, id, button) }
    expect subjects_to("ann", since) == [
      "Your cake is booked",
      "Your cake is ready",
      "Your cake isn't ready yet",
      "Your cake is ready",
    ]
    expect order_mails("ann", since)[2].body.lines() == [
      "Your Lemon for Saturday, March 6 isn't ready yet.",
      "",
      "https://app.example/orders/{id}",
      "",
      "Cake Order Calendar",
      "12 Elm Street",
    ]
  })
}
