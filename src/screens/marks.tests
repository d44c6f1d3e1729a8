// What a baker is shown of cakes that are kept or have made room, and what a customer isn't.
import test_tabs { css }
import server/scenarios { wait }
import ../account { joined }
import ../main { play }
import ../samples {
  FullSaturday, cream, full_saturday, keep_cake, march, offer_of, place_order, set_hours,
  set_moving,
}

with scenarios, test_tabs

test "the baker keeps a cake on its screen, which is marked while it's booked, and lets it move" {
  play(() => {
    FullSaturday { baker, bos, .. } = full_saturday()
    wait(72h)
    tab = baker.open_tab("/orders/{bos}")
    expect tab.count(css(".mark")) == 0 and not tab.is_visible("Let it move")
    tab.click("Keep on this day")
    expect tab.texts(css(".mark")) == ["Kept on this day"]
    expect not tab.is_visible("Keep on this day")

    list = baker.open_tab("/kitchen?day=2027-03-06")
    expect list.texts(css("#to-bake .ticket:last-child .marks")) == ["Kept on this day"]
    expect list.count(css("#to-bake .marks")) == 1

    tab.click("Mark ready: Lemon for Bo")
    list.reload()
    expect tab.count(css(".mark")) == 0 and list.count(css(".mark")) == 0
    expect not tab.is_visible("Let it move") and not tab.is_visible("Keep on this day")
    tab.click("Undo: Lemon for Bo")
    expect tab.texts(css(".mark")) == ["Kept on this day"]

    tab.click("Let it move")
    expect tab.count(css(".mark")) == 0 and tab.is_visible("Keep on this day")
  })
}

test "among another day's pickups, a mark says which day it's about" {
  play(() => {
    FullSaturday { baker, bos, .. } = full_saturday()
    set_hours(baker, march(6), 3)
    keep_cake(baker, bos)
    expect baker.open_tab("/kitchen?day=2027-03-06").texts(css(".marks"))
      == ["Baking day Friday, Mar 5 Kept on this day"]
  })
}

test "a customer's screen is the same when their cake is kept" {
  play(() => {
    FullSaturday { baker, bo, bos, .. } = full_saturday()
    tab = bo.open_tab("/orders/{bos}")
    unmarked = tab.screen()
    keep_cake(baker, bos)
    tab.reload()
    expect tab.screen() == unmarked
    expect tab.texts(css("main button")) == ["Edit the wording", "Cancel order"]
  })
}

test "the baker allows moves, a customer orders as on any date, and only the baker sees why" {
  play(() => {
    (FullSaturday { baker, bo, bos, .. }, cy) = (full_saturday(), joined("cy"))
    shop = cy.open_tab("/cakes/{offer_of(cy, cream).id}?pickup=2027-03-06")
    expect shop.is_visible("Saturday, Mar 6 is no longer available.")

    (settings, setting) = (baker.open_tab("/settings"), "Move a cake to make room for a new order")
    expect not settings.is_checked(setting)
    settings.click(setting)
    settings.click("Save")
    settings.reload()
    expect settings.is_checked(setting)

    shop.reload()
    expect not shop.screen().lower_ascii().contains("move")
    shop.click("Order for Saturday, Mar 6")
    for tab in [shop, bo.open_tab("/orders/{bos}")] {
      expect tab.texts(css("main .badge")) == ["Booked"]
      expect not tab.screen().lower_ascii().contains("move")
    }

    friday = baker.open_tab("/kitchen?day=2027-03-05")
    expect friday.texts(css(".marks")) == ["Moved to make room"]
    friday.click("Lemon")
    friday.click("Keep on this day")
    expect friday.texts(css(".mark")) == ["Kept on this day", "Moved to make room"]
    friday.visit("/kitchen?day=2027-03-05")
    expect friday.texts(css(".mark")) == ["Kept on this day", "Moved to make room"]
  })
}

test "a screen that still shows a cake on its old day doesn't keep it" {
  play(() => {
    (FullSaturday { baker, bos, .. }, cy) = (full_saturday(), joined("cy"))
    set_moving(baker, true)
    tab = baker.open_tab("/orders/{bos}")
    tab.set_network(:late_request(1s))
    tab.click("Keep on this day")
    _ = place_order(cy, cream, 6, "Cy")
    wait(5s)
    expect tab.texts(css(".mark")) == ["Moved to make room"]
  })
}
