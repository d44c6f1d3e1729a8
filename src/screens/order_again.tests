// Ordering a cake for a date that it's already ordered for, by mistake or on purpose.
import calls { Edit }
import test_tabs { BrowserTab, css }
import server/scenarios { TestClient, checkpoint, wait }
import ../account { joined }
import ../cake { Cake }
import ../main { play }
import ../menu
import ../orders
import ../samples { Button, lemon, march, offer_of, open_bakery, place_order, press }

with scenarios, test_tabs

const order_button = "Order for Saturday, Mar 6"

fn choose_lemon(tab: BrowserTab, inscription: Str) {
  tab.click("Lemon")
  tab.click("Saturday, Mar 6")
  tab.type("Inscription", inscription)
}

// The server gets what the button sends, but no reply comes for two minutes.
fn click_unanswered(tab: BrowserTab, button: Str) {
  tab.set_network(:lost_reply(1000))
  tab.click(button)
  wait(2m)
  tab.set_network(:ok)
}

fn reload(tab: BrowserTab) {
  tab.reload()
  wait(2s)
}

// Returns the inscriptions of the orders that the question shows, or none if it isn't asked.
fn asked_about(tab: BrowserTab) -> List<Text>? {
  if not tab.is_visible("Order another?") { return none }
  tab.texts(css("dialog .inscription"))
}

fn order_count(customer: TestClient) -> Int { customer.send(Server.orders.mine()).size }

fn shows_load(baker: TestClient, load: Str) -> Bool { baker.open_tab("/kitchen").is_visible(load) }

test "a customer whose reply was lost is shown her order, says no, and has one cake" {
  (goes_back, inscription) = (each(false, true), each("Happy 40th", "Many happy returns"))
  play(() => {
    (baker, ann) = (open_bakery(), joined("ann"))
    (tab, since) = (ann.open_tab("/"), checkpoint())
    choose_lemon(tab, "Happy 40th")
    click_unanswered(tab, order_button)
    if goes_back {
      tab.back()
      choose_lemon(tab, inscription)
    } else {
      reload(tab)
      tab.type("Inscription", inscription)
    }

    tab.click(order_button)
    expect order_count(ann) == 1
    expect asked_about(tab) == ["“Happy 40th”"]
    tab.click("No")
    wait(1m)
    expect asked_about(tab) is none and tab.value("Inscription") == inscription
    expect order_count(ann) == 1 and shows_load(baker, "Saturday, Mar 6: 3/6 h")
    expect since.outgoing_calls("MAIL").map(sent => sent.header("subject"))
      == ["Your cake is booked"]
  })
}

test "yes places one more, and if that reply is lost too, she's shown both" {
  is_lost = each(false, true)
  play(() => {
    (baker, ann) = (open_bakery(), joined("ann"))
    tab = ann.open_tab("/")
    choose_lemon(tab, "First")
    click_unanswered(tab, order_button)
    reload(tab)
    tab.type("Inscription", "Second")
    tab.click(order_button)
    expect asked_about(tab) == ["“First”"]
    if is_lost {
      click_unanswered(tab, "Yes, order another")
      reload(tab)
      tab.click(order_button)
      expect asked_about(tab) == ["“First”", "“Second”"]
    } else {
      tab.click("Yes, order another")
      expect tab.texts(css("main .badge, .inscription")) == ["Booked", "“Second”"]
    }

    expect order_count(ann) == 2 and shows_load(baker, "Saturday, Mar 6: 6/6 h")
  })
}

// The first order takes all of Thursday's hours, and the other tab mustn't suggest another date.
test "of two tabs that order at once, one places the order and the other asks" {
  (day, date) = each((13, "Saturday, Mar 13"), (4, "Thursday, Mar 4"))
  play(() => {
    (_, bo) = (open_bakery(), joined("bo"))
    address = "/cakes/{offer_of(bo, lemon).id}?pickup={march(day)}"
    tabs = [bo.open_tab(address), bo.open_tab(address)]
    for tab in tabs {
      tab.set_network(:late_request(1s))
      tab.click("Order for {date}")
    }

    expect order_count(bo) == 0
    wait(10s)
    expect order_count(bo) == 1
    expect tabs.map(tab => tab.is_visible("Order another?")).sorted() == [false, true]
  })
}

// Ann presses Order for a Lemon that says "Second".
fn order_second(ann: TestClient) -> BrowserTab {
  tab = ann.open_tab("/")
  choose_lemon(tab, "Second")
  tab.click(order_button)
  tab
}

test "only yes answers the question, and Order asks again after any other way out" {
  key = each("enter", "escape")
  play(() => {
    (_, ann) = (open_bakery(), joined("ann"))
    _ = place_order(ann, lemon, 6)
    tab = ann.open_tab("/")
    choose_lemon(tab, "Second")
    tab.double_click(order_button)
    tab.press(key)
    expect asked_about(tab) is none and tab.value("Inscription") == "Second"
    tab.click(order_button)
    expect asked_about(tab) == ["“For Ann”"] and order_count(ann) == 1
  })
}

test "yes places nothing if another order or a new price has come since the question" {
  is_repriced = each(false, true)
  play(() => {
    (baker, ann) = (open_bakery(), joined("ann"))
    _ = place_order(ann, lemon, 6)
    tab = order_second(ann)
    if is_repriced {
      dearer = Edit.of(lemon, Cake { ..lemon, price: 45 })
      _ = baker.send(Server.menu.update(offer_of(ann, lemon).id, dearer))
    } else {
      _ = place_order(ann, lemon, 6, "Annie")
    }

    wait(20s)
    count = order_count(ann)
    tab.click("Yes, order another")
    expect order_count(ann) == count
    if is_repriced {
      expect tab.has_text(css(".showcase"), "$45.00") and tab.count(css(".form-error")) == 1
      tab.click(order_button)
    }

    expect asked_about(tab)?.size == count
    tab.click("Yes, order another")
    expect order_count(ann) == count + 1
  })
}

test "yes is refused if the hours have gone since the question, and what she typed stays" {
  wait_before_yes = each(0s, 20s)  // After the longer, the page knows that the date has gone.
  play(() => {
    (baker, ann) = (open_bakery(), joined("ann"))
    _ = place_order(ann, lemon, 6)
    tab = order_second(ann)
    for name in ["Bo", "Cy", "Di"] { _ = place_order(baker, lemon, 6, name) }
    wait(wait_before_yes)
    tab.click("Yes, order another")
    expect asked_about(tab) is none
    expect tab.texts(css(".form-error"))
      == ["There isn't enough baking time left for Saturday, March 6. Choose another date."]
    expect order_count(ann) == 1 and tab.value("Inscription") == "Second"
  })
}

test "yes still places the order if the first has been canceled since the question" {
  play(() => {
    (_, ann) = (open_bakery(), joined("ann"))
    first = place_order(ann, lemon, 6)
    tab = order_second(ann)
    press(ann, first, :cancel)
    tab.click("Yes, order another")
    expect ann.send(Server.orders.mine())
        .map(it => (it.wording.inscription, it.status, it.baking_day))
      == [("For Ann", :canceled, march(6)), ("Second", :booked, march(6))]
  })
}

test "nothing is asked if the first order is canceled before it can be shown" {
  play(() => {
    (_, ann) = (open_bakery(), joined("ann"))
    first = place_order(ann, lemon, 6)
    tab = ann.open_tab("/")
    choose_lemon(tab, "Second")
    tab.set_network(:late_request(2s), only: "orders/repeated")
    tab.click(order_button)
    press(ann, first, :cancel)
    wait(5s)
    expect asked_about(tab) is none and order_count(ann) == 1
    expect tab.texts(css(".form-error")) == ["That cake was already ordered for that date."]
  })
}

test "an order that has been picked up is asked about too" {
  play(() => {
    (baker, ann) = (open_bakery(), joined("ann"))
    first = place_order(ann, lemon, 6)
    wait(72h)
    for button in [Button.mark_ready, :mark_picked_up] { press(baker, first, button) }
    tab = order_second(ann)
    expect asked_about(tab) == ["“For Ann”"] and tab.texts(css("dialog .badge")) == ["Picked up"]
    tab.click("Yes, order another")
    expect tab.texts(css("main .badge, .inscription")) == ["Booked", "“Second”"]
    expect shows_load(baker, "Saturday, Mar 6: 3/6 h")
  })
}

fn take_by_phone(baker: TestClient, name: Str) -> BrowserTab {
  tab = baker.open_tab("/")
  choose_lemon(tab, "For {name}")
  tab.type("Name for pickup", name)
  tab.click(order_button)
  tab
}

test "a baker is asked about a second phone order under the same name, and not another name" {
  play(() => {
    (baker, ann) = (open_bakery(), joined("ann"))
    _ = place_order(ann, lemon, 6)
    expect take_by_phone(baker, "Cy").is_visible("Booked")
    again = take_by_phone(baker, "Cy")
    expect asked_about(again) == ["“For Cy”"]
    again.click("No")
    expect again.value("Name for pickup") == "Cy"
    expect take_by_phone(baker, "Di").texts(css("dd"))[..2] == ["Saturday, Mar 6", "Friday, Mar 5"]
  })
}
