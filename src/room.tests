// Each scene starts with Saturday the 6th full of Lemons, and with moving a cake allowed.
import server/scenarios { Checkpoint, TestClient, anonymous, checkpoint, wait }
import ./access { Mark }
import ./account { joined }
import ./main { play }
import ./orders
import ./samples {
  FullSaturday, baking_days, cream, full_saturday, lemon, march, offer_of, place_order, set_moving,
}
import ./shop

with scenarios

const fruit = Cake { name: "Fruit", price: 40, work: 3, days_ahead: 5 }
const wedding = Cake { name: "Wedding", price: 200, work: 5, days_ahead: 0 }
const tart = Cake { name: "Tart", price: 20, work: 4, days_ahead: 1 }
const torte = Cake { name: "Torte", price: 35, work: 3, days_ahead: 0 }

fn afresh() -> FullSaturday {
  scene = full_saturday(cakes: [lemon, cream, fruit, wedding, tart, torte])
  set_moving(scene.baker, true)
  scene
}

fn is_offered(buyer: TestClient, cake: Cake, pickup: Int) -> Bool {
  buyer.send(Server.shop.one(offer_of(buyer, cake).id)).pickups.possible.has(march(pickup))
}

// The date isn't offered, and an order for it is refused in the usual words.
fn expect_no_room(buyer: TestClient, cake: Cake, pickup: Int) {
  expect not is_offered(buyer, cake, pickup)
  expect place_order(buyer, cake, pickup) fails e
    and e.message.starts_with("There isn't enough baking time left")
}

fn marks(viewer: TestClient, id: Str) -> List<Mark> {
  viewer.send(Server.orders.one(id)).listed.marks
}

// Leaves time for mail to go, and returns the first line of each to them.
fn mail_to(name: Str, since: Checkpoint) -> List<Text> {
  wait(1m)
  since.outgoing_calls("MAIL {name}@example.com").map(sent => Text(sent.body.lines()[0]))
}

const moved_to_friday = "Your Lemon for Saturday, March 6 will now be baked on Friday, March 5."

test "with the setting on, each Cream that doesn't fit moves one Lemon, until none can move" {
  play(() => {
    FullSaturday { baker, bo, anns, bos, .. } = afresh()
    cy = joined("cy")
    set_moving(baker, false)
    expect_no_room(cy, cream, 6)
    set_moving(baker, true)
    expect is_offered(cy, cream, 6) and is_offered(anonymous(), cream, 6)
    expect baking_days(baker, [anns, bos]) == [6, 6]

    since = checkpoint()
    cys = place_order(cy, cream, 6, "Cy")
    expect baking_days(baker, [anns, bos, cys]) == [6, 5, 6]
    expect mail_to("bo", since) == [moved_to_friday] and mail_to("ann", since).is_empty()
    expect marks(baker, bos) == [:made_room] and marks(baker, cys).is_empty()
    expect marks(bo, bos).is_empty() and marks(cy, cys).is_empty()

    for anns_day in [6, 4, 4] {
      id = place_order(cy, cream, 6, "Cy")
      expect baking_days(baker, [anns, bos, id]) == [anns_day, 5, 6]
    }

    expect_no_room(cy, cream, 6)
    set_moving(baker, false)
    expect baking_days(baker, [anns, bos]) == [4, 5]
  })
}
