// What a baker is shown of cakes that are kept, have made room or were baked early, and what a
// customer isn't.
import calls { Edit }
import test_tabs { BrowserTab, css }
import server/scenarios { wait }
import ../account { joined }
import ../main { play }
import ../orders
import ../samples {
  FullSaturday, change_settings, cream, full_saturday, march, offer_of, place_order, press,
  set_hours, shown,
}
import ../wording { Wording }

with scenarios, test_tabs

test "the baker keeps a cake on its screen, which is marked while it's booked, and lets it move" {
  play(() => {
    FullSaturday { baker, bos, .. } = full_saturday()
    wait(72h)
    tab = baker.open_tab("/orders/{bos}")
    expect tab.count(css(".mark")) == 0 and not tab.is_visible("Let it move")
    tab.click("Keep on this day")
    expect tab.texts(css(".mark")) == ["Kept on this day"]
    expect not tab.is_visible("Keep on this day")

    list = baker.open_tab("/kitchen?day=2027-03-06")
    expect list.texts(css("#to-bake .ticket:last-child .marks")) == ["Kept on this day"]
    expect list.count(css("#to-bake .marks")) == 1

    tab.click("Mark ready: Lemon for Bo")
    list.reload()
    expect tab.texts(css(".mark")) == ["Baked early"]
    expect list.texts(css(".mark")) == ["Baked early", "Baked early"]
    expect not tab.is_visible("Let it move") and not tab.is_visible("Keep on this day")
    tab.click("Undo: Lemon for Bo")
    expect tab.texts(css(".mark")) == ["Kept on this day"]

    tab.click("Let it move")
    expect tab.count(css(".mark")) == 0 and tab.is_visible("Keep on this day")
  })
}

test "among another day's pickups, a mark says which day it's about" {
  play(() => {
    FullSaturday { baker, bos, .. } = full_saturday()
    set_hours(baker, march(6), 3)
    press(baker, bos, :keep)
    expect baker.open_tab("/kitchen?day=2027-03-06").texts(css(".marks"))
      == ["Baking day Friday, Mar 5 Kept on this day"]
  })
}

test "cakes that are baked early stay on their lists with a mark, and the day can be taken off" {
  play(() => {
    FullSaturday { baker, ann, anns, .. } = full_saturday()
    wait(72h)
    list = baker.open_tab("/kitchen?day=2027-03-06")
    list.click(css("#to-bake .ticket:first-child .primary"))
    list.click(css("#to-bake .ticket:last-child .primary"))

    hours = baker.open_tab("/calendar")
    hours.click("Saturday, Mar 6: 0/6 h")
    hours.type("Hours on this day", "0")
    expect hours.count(css(".consequences p")) == 0
    hours.click("Save")
    expect hours.is_visible("Saturday, Mar 6: Off")
    hours.close()

    home = ann.open_tab("/orders/{anns}")
    expect home.texts(css("main .badge")) == ["Ready"] and not home.is_visible("Baking day")
    home.close()

    list.reload()
    expect_both_baked_early(list)
    wait(48h)
    for button in ["Mark picked up", "Undo"] {
      tab = baker.open_tab("/orders/{anns}")
      tab.click("{button}: Lemon for Ann")
      expect tab.texts(css("dd:has(.mark)")) == ["Saturday, Mar 6 Baked early"]
      list.reload()
      expect_both_baked_early(list)
    }
  })
}

fn expect_both_baked_early(list: BrowserTab) {
  expect list.texts(css("#to-bake .marks")) == ["Baked early", "Baked early"]
  expect list.texts(css("#pickups .marks")) == ["Baked early", "Baked early"]
  expect list.is_visible("Saturday, Mar 6: Off")
}

test "a baker who undoes ready is told if the cake's hours have been sold" {
  play(() => {
    FullSaturday { baker, bo, anns, .. } = full_saturday()
    wait(72h)
    tab = baker.open_tab("/orders/{anns}")
    tab.click("Mark ready: Lemon for Ann")
    _ = place_order(bo, cream, 6, "Bo")
    tab.click("Undo: Lemon for Ann")
    expect tab.screen().contains("Saturday, March 6 no longer has the hours for it.")
    expect tab.texts(css("main .badge")) == ["Ready", "Baked early"]
  })
}

test "canceling a cake that was baked early promises no more hours, and ends its mark" {
  play(() => {
    FullSaturday { baker, anns, .. } = full_saturday()
    wait(72h)
    tab = baker.open_tab("/orders/{anns}")
    tab.click("Mark ready: Lemon for Ann")
    tab.click("Cancel order")
    expect tab.is_visible("Its baking time has already been given back.")
    tab.click("Yes, cancel it")
    expect tab.texts(css("main .badge")) == ["Canceled"]
  })
}

test "a customer's screen is the same when their cake is kept" {
  play(() => {
    FullSaturday { baker, bo, bos, .. } = full_saturday()
    tab = bo.open_tab("/orders/{bos}")
    unmarked = tab.screen()
    press(baker, bos, :keep)
    tab.reload()
    expect tab.screen() == unmarked
    expect tab.texts(css("main button")) == ["Edit the wording", "Cancel order"]
  })
}

test "the baker allows moves, a customer orders as on any date, and only the baker sees why" {
  play(() => {
    (FullSaturday { baker, bo, bos, .. }, cy) = (full_saturday(), joined("cy"))
    shop = cy.open_tab("/cakes/{offer_of(cy, cream).id}?pickup=2027-03-06")
    expect shop.is_visible("Saturday, Mar 6 is no longer available.")

    (settings, setting) = (baker.open_tab("/settings"), "Move a cake to make room for a new order")
    expect not settings.is_checked(setting)
    settings.click(setting)
    settings.click("Save")
    settings.reload()
    expect settings.is_checked(setting)

    shop.reload()
    expect not shop.screen().lower_ascii().contains("move")
    shop.click("Order for Saturday, Mar 6")
    for tab in [shop, bo.open_tab("/orders/{bos}")] {
      expect tab.texts(css("main .badge")) == ["Booked"]
      expect not tab.screen().lower_ascii().contains("move")
    }

    friday = baker.open_tab("/kitchen?day=2027-03-05")
    expect friday.texts(css(".marks")) == ["Moved to make room"]
    friday.click("Lemon")
    friday.click("Keep on this day")
    expect friday.texts(css(".mark")) == ["Kept on this day", "Moved to make room"]
    friday.visit("/kitchen?day=2027-03-05")
    expect friday.texts(css(".mark")) == ["Kept on this day", "Moved to make room"]
  })
}

test "a cake's marks come in one order on every list, and go when it's canceled" {
  play(() => {
    FullSaturday { baker, bo, bos, .. } = full_saturday()
    change_settings(baker, it => { it.moves_cakes = true })
    _ = place_order(joined("cy"), cream, 6, "Cy")
    press(baker, bos, :keep)
    was = shown(bo, bos).wording
    _ = bo.send(Server.orders.reword(bos, Edit.of(was, Wording { ..was, note: "No nuts" })))

    all_three = "Kept on this day Moved to make room Reworded on Monday, Mar 1"
    tab = baker.open_tab("/kitchen?day=2027-03-05")
    expect tab.texts(css("#to-bake .marks")) == [all_three]
    tab.visit("/kitchen?day=2027-03-06")
    expect tab.texts(css("#pickups .marks")) == ["Baking day Friday, Mar 5 {all_three}"]
    expect bo.open_tab("/orders/{bos}").count(css(".mark")) == 0

    press(bo, bos, :cancel)
    tab.visit("/orders/{bos}")
    expect tab.texts(css("main .badge")) == ["Canceled"] and not tab.is_visible("Baking day")
  })
}

test "a screen that still shows a cake on its old day doesn't keep it" {
  play(() => {
    (FullSaturday { baker, bos, .. }, cy) = (full_saturday(), joined("cy"))
    change_settings(baker, it => { it.moves_cakes = true })
    tab = baker.open_tab("/orders/{bos}")
    tab.set_network(:late_request(1s))
    tab.click("Keep on this day")
    _ = place_order(cy, cream, 6, "Cy")
    wait(5s)
    expect tab.texts(css(".mark")) == ["Moved to make room"]
  })
}
