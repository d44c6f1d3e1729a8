import server/scenarios { Checkpoint, checkpoint, kill, set_peer, start, wait }
import ./account { joined }
import ./kitchen
import ./main { play }
import ./orders
import ./samples { lemon, open_bakery, place_order, seen_by }

with scenarios

// Returns the first line of each mail to them.
fn mail_to(name: Str, since: Checkpoint) -> List<Text> {
  since.outgoing_calls("MAIL {name}@example.com").map(call => Text(call.body.lines()[0]))
}

test "a customer is told when their cake is booked, ready and canceled, and a baker isn't" {
  play(() => {
    (baker, ann) = (open_bakery(), joined("ann"))
    since = checkpoint()
    id = place_order(ann, lemon, 4)
    _ = place_order(baker, lemon, 6)
    wait(24h)
    baker.send(Server.kitchen.mark_ready(seen_by(baker, id)))
    wait(1m)
    baker.send(Server.orders.cancel(seen_by(baker, id)))
    wait(1m)
    expect mail_to("ann", since) == [
      "Your Lemon for Thursday, March 4 is booked.",
      "Your Lemon for Thursday, March 4 is ready.",
      "Your Lemon for Thursday, March 4 is canceled.",
    ]
    expect mail_to("admin", since).is_empty()
  })
}

test "mail waits out a broken relay and a restart, and then only the latest news is sent" {
  play(() => {
    (baker, ann) = (open_bakery(), joined("ann"))
    set_peer("smtp", :down)
    baker.send(Server.orders.cancel(seen_by(baker, place_order(ann, lemon, 4))))
    wait(1m)
    kill()
    since = checkpoint()
    set_peer("smtp", :ok)
    start([])
    wait(20m)
    expect mail_to("ann", since) == ["Your Lemon for Thursday, March 4 is canceled."]
  })
}
