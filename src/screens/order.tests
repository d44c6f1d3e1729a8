// A customer's list of orders, and the screen for one.
import calls { Edit }
import test_tabs { css }
import server/scenarios { TestClient, wait }
import ../account { joined }
import ../main { play }
import ../orders
import ../samples {
  change_settings, cream, lemon, open_bakery, place_order, press, shown, with_anns_order,
}
import ../wording { Wording }

with scenarios, test_tabs

test "a customer's orders are listed by pickup, with the finished ones apart" {
  play(() => {
    (_, ann) = (open_bakery(), joined("ann"))
    _ = place_order(joined("bo"), cream, 6, "Bo")
    tab = ann.open_tab("/orders")
    expect tab.is_visible("You have no cakes on the way.")

    ids = [12, 4, 6].map(pickup => place_order(ann, lemon, pickup))
    press(ann, ids[1], :cancel)
    tab.reload()
    expect tab.texts(css(".ticket .muted"))
      == ["For Saturday, Mar 6", "For Friday, Mar 12", "For Thursday, Mar 4"]
    expect tab.texts(css(".ticket .badge")) == ["Booked", "Booked", "Canceled"]
  })
}

test "a customer reads their order, rewords it and cancels it" {
  play(() => {
    (baker, ann) = (open_bakery(), joined("ann"))
    id = place_order(ann, lemon, 7)
    change_settings(baker, it => { (it.directions, it.currency) = ("12 Elm Street", "EUR") })
    tab = ann.open_tab("/orders/{id}")
    expect tab.texts(css("dd"))
      == ["Sunday, Mar 7", "12 Elm Street", "Saturday, Mar 6", "“For Ann”", "Ann", "$30.00"]

    tab.click("Edit the wording")
    tab.type("Inscription", "x".repeat(51))
    tab.click("Save")
    expect tab.is_visible("A cake has room for 50 characters.")
    tab.type("Inscription", "Happy 80th")
    tab.click("Save")
    expect tab.texts(css(".piping, .inscription")) == ["Happy 80th", "“Happy 80th”"]

    tab.click("Cancel order")
    tab.click("Keep it")
    expect tab.texts(css(".badge")) == ["Booked"]
    tab.click("Cancel order")
    tab.click("Yes, cancel it")
    expect tab.texts(css(".badge")) == ["Canceled"] and not tab.is_visible("Edit the wording")
  })
}

test "on its baking day, an order has no buttons for its customer, and says why" {
  play(() => {
    (_, ann) = (open_bakery(), joined("ann"))
    id = place_order(ann, cream, 3)
    wait(48h)
    tab = ann.open_tab("/orders/{id}")
    expect tab.count(css("main button")) == 0
    expect tab.is_visible("Its baking day has come, so ask the baker if you need a change.")
    expect joined("bo").open_tab("/orders/{id}").is_visible("We can't find that order.")
  })
}

test "a ready cake's inscription is refused, even from a form that was opened before" {
  play(() => {
    (baker, _, id) = with_anns_order()
    wait(72h)
    tab = baker.open_tab("/orders/{id}")
    tab.click("Edit the wording")
    baker.open_tab("/orders/{id}").click("Mark ready: Lemon for Ann")
    tab.type("Inscription", "Happy 50th")
    tab.type("Phone (optional)", "555 0100")
    tab.click("Save")
    expect tab.is_visible("That cake is marked ready. Undo that first to change its inscription.")
    expect shown(baker, id).wording == Wording { inscription: "Happy 40th", name: "Ann" }

    tab.type("Inscription", "Happy 40th")
    tab.click("Save")
    expect tab.texts(css(".badge")) == ["Ready", "Baked early"]
    expect shown(baker, id).wording
      == Wording { inscription: "Happy 40th", name: "Ann", phone: "555 0100" }

    tab.click("Undo: Lemon for Ann")
    tab.click("Edit the wording")
    tab.type("Inscription", "Happy 50th")
    tab.click("Save")
    expect tab.texts(css(".badge, .inscription")) == ["Booked", "“Happy 50th”"]
  })
}

// Whether the order's screen has the bakery's new address, and whether the server's reply does.
fn gets_new_address(viewer: TestClient, id: Str) -> [Bool; 2] {
  tab = viewer.open_tab("/orders/{id}")
  is_shown = tab.screen().contains("7 Oak Lane")
  tab.close()  // An open tab would follow the server through the days that a test waits.
  [is_shown, viewer.post_call(Server.orders.one(id)).contains("7 Oak Lane")]
}

test "a customer gets the directions only for an order that's booked or ready" {
  play(() => {
    (baker, ann, first) = with_anns_order()
    second = place_order(ann, lemon, 6)
    press(ann, second, :cancel)
    change_settings(baker, it => { it.directions = "7 Oak Lane" })
    expect gets_new_address(ann, first) == [true, true]
    expect gets_new_address(ann, second) == [false, false]
    expect gets_new_address(baker, first) == [true, true]
    expect gets_new_address(baker, second) == [true, true]

    wait(120h)
    press(baker, first, :mark_ready)
    expect gets_new_address(ann, first) == [true, true]
    press(baker, first, :mark_picked_up)
    expect gets_new_address(ann, first) == [false, false]
    expect gets_new_address(baker, first) == [true, true]
    press(baker, first, :undo)
    expect gets_new_address(ann, first) == [true, true]
  })
}
