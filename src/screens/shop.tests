// Choosing a cake and ordering it.
import test_tabs { BrowserTab, css, open_tab }
import server/scenarios { TestClient, becomes_true, wait }
import ../account { join_by_form, joined }
import ../cake { Cake }
import ../main { play }
import ../orders
import ../samples { change_settings, cream, lemon, offer_of, open_bakery, place_order }

with scenarios, test_tabs

fn offered_days(tab: BrowserTab) -> Text { tab.texts(css(".date:not([disabled])")).join(" ") }

fn open_cake(customer: TestClient, cake: Cake) -> BrowserTab {
  customer.open_tab("/cakes/{offer_of(customer, cake).id}")
}

test "a visitor to a new bakery is told that there are no cakes yet" {
  play(() => {
    expect open_tab("/").is_visible("There are no cakes on the menu yet.")
  })
}

test "the shop gives each cake's price and its earliest pickup" {
  play(() => {
    _ = open_bakery(cakes: [lemon, cream, Cake { ..lemon, name: "Wedding", price: 400, work: 9 }])
    tab = open_tab("/")
    expect tab.texts(css(".title strong")) == ["$30.00", "$24.50", "$400.00"]
    expect tab.texts(css(".status"))
      == ["From Thursday, Mar 4", "From Wednesday, Mar 3", "No dates at the moment"]
    tab.click("Wedding")
    expect offered_days(tab) == "" and tab.has_text(css(".picker"), "no baking time for this cake")
  })
}

test "a new currency keeps the menu's numbers, and an earlier order keeps its currency" {
  play(() => {
    (baker, ann) = (open_bakery(), joined("ann"))
    id = place_order(ann, lemon, 6)
    change_settings(baker, it => { it.currency = "EUR" })
    tab = ann.open_tab("/")
    expect tab.texts(css(".title strong")) == ["€30.00", "€24.50"]
    tab.visit("/orders/{id}")
    expect tab.texts(css("dd")).last() == "$30.00"
  })
}

test "the calendar offers the days that a cake would be fresh for, up to the last open one" {
  play(() => {
    (_, ann) = (open_bakery(), joined("ann"))
    expect offered_days(open_cake(ann, cream)) == "3 4 5 6 10 11 12 13 17 18 19 20 24 25 26 27 31"
    tab = open_cake(ann, lemon)
    expect offered_days(tab) == "4 5 6 7 8 11 12 13 14 15 18 19 20 21 22 25 26 27 28 29"
    expect tab.is_disabled("Previous month")

    // Weeks begin on Sunday here, and May begins on a Saturday.
    for _ in 0..2 { tab.click("Next month") }
    expect tab.texts(css(".weekday"))[0] == "Sun" and tab.count(css(".blank")) == 6
    expect offered_days(tab).ends_with("24 27 28 29 30") and tab.is_disabled("Next month")
  })
}

test "a visitor picks a date, joins, writes an inscription and orders" {
  play(() => {
    _ = open_bakery()
    tab = open_tab("/")
    tab.click("Lemon")
    tab.click("Sunday, Mar 7")
    tab.click("Sign in to order")
    join_by_form(tab, "ann")
    tab.type("Inscription", "Happy 80th")
    expect tab.texts(css(".piping")) == ["Happy 80th"]
    tab.click("Order for Sunday, Mar 7")
    expect tab.texts(css("dd"))
      == ["Sunday, Mar 7", "Saturday, Mar 6", "“Happy 80th”", "ann", "$30.00"]
  })
}

test "an order needs a date, and is placed once whatever the network does" {
  play(() => {
    (_, ann) = (open_bakery(), joined("ann"))
    tab = open_cake(ann, lemon)
    tab.click("Order")
    expect tab.is_visible("Choose a pickup date first.")
    tab.click("Saturday, Mar 6")
    tab.set_network(each(:lost_request(1), :lost_reply(1), :repeat(5s)))
    tab.click("Order for Saturday, Mar 6")
    wait(45s)
    expect ann.send(Server.orders.mine()).size == 1 and tab.is_visible("Booked")
  })
}

test "of two customers who both see the last hours, the second is told, and keeps their typing" {
  play(() => {
    _ = open_bakery()
    (ann, bo) = (open_cake(joined("ann"), lemon), open_cake(joined("bo"), lemon))
    ann.click("Thursday, Mar 4")
    bo.click("Thursday, Mar 4")
    bo.type("Inscription", "Well done")

    // Bo presses first, on a slow connection, and Ann's request overtakes his.
    bo.set_network(:late_request(2s))
    bo.click("Order for Thursday, Mar 4")
    ann.click("Order for Thursday, Mar 4")
    expect ann.is_visible("Booked")
    expect becomes_true(10s, () => bo.is_visible("Thursday, Mar 4 is no longer available."))
    expect bo.has_text(css("body"), "There isn't enough baking time left for Thursday, March 4.")
    expect offered_days(bo).starts_with("5 6") and bo.value("Inscription") == "Well done"
  })
}

test "a date leaves an open calendar when someone else takes its hours" {
  play(() => {
    (_, ann) = (open_bakery(), joined("ann"))
    tab = open_cake(ann, cream)
    _ = place_order(joined("bo"), lemon, 4)
    expect becomes_true(15s, () => offered_days(tab).starts_with("3 5 6"))
  })
}
