// The baker's month, and entering her hours.
import calls { Edit }
import test_tabs { BrowserTab, css }
import server/scenarios { wait }
import ../account { joined, signed_in }
import ../main { play }
import ../orders
import ../samples {
  FullSaturday, baking_days, cream, full_saturday, lemon, march, open_bakery, place_order, press,
  set_hours, shown,
}
import ../wording { Wording }

with scenarios, test_tabs

fn first_week(tab: BrowserTab) -> Text { tab.texts(css(".load-text"))[..7].join(", ") }

test "the baker enters her usual week, gives one day its own hours, and clears them" {
  play(() => {
    tab = signed_in("admin").open_tab("/calendar")
    tab.click("Set your usual week")
    for i, weekday in "Monday Tuesday Wednesday Thursday Friday Saturday Sunday".words().list() {
      tab.type(weekday, "{i + 1}")
    }

    tab.click("Save")
    expect first_week(tab) == "0/1 h, 0/2 h, 0/3 h, 0/4 h, 0/5 h, 0/6 h, 0/7 h"

    tab.click("Tuesday, Mar 2: 0/2 h")
    tab.type("Hours on this day", "25")
    tab.click("Save")
    expect tab.is_visible("Enter from 0 to 24 hours.")
    tab.type("Hours on this day", "0")
    tab.click("Save")
    expect tab.texts(css(".own strong")) == ["2"]

    tab.click("Tuesday, Mar 2: Off")
    tab.type("Hours on this day", "")
    tab.click("Save")
    expect first_week(tab).starts_with("0/1 h, 0/2 h") and tab.count(css(".own")) == 0

    tab.click("Next month")
    expect first_week(tab).starts_with("0/4 h") and tab.count(css(".cell")) == 30
  })
}

test "before she cuts a day, the baker sees which cake would move, or can't" {
  play(() => {
    baker = open_bakery()
    _ = (place_order(baker, lemon, 6, "Ann"), place_order(baker, cream, 6, "Bo"))
    press(baker, place_order(baker, cream, 6, "Cy"), :cancel)
    tab = baker.open_tab("/calendar")
    expect tab.texts(css(".count")) == ["2 cakes"]

    tab.click("Set your usual week")
    tab.type("Saturday", "0")
    expect tab.texts(css(".consequences p"))
      == ["Cream for Bo has no other day with room that keeps it fresh."]
    tab.click("Save")
    expect tab.has_text(css("body"), "Cream on Saturday, March 6 would no longer fit")
    tab.click("Cancel")

    tab.click("Saturday, Mar 6: 4.5/6 h")
    tab.type("Hours on this day", "2")
    expect tab.texts(css(".consequences p")) == ["Lemon for Ann will move to Friday, Mar 5."]
    tab.click("Save")
    expect first_week(tab) == "Off, Off, 0/2 h, 0/3 h, 3/4 h, 1.5/2 h, Off"
  })
}

test "the preview and the save both say that a cake is kept, and the preview leads to it" {
  play(() => {
    FullSaturday { baker, bo, bos, .. } = full_saturday()
    press(baker, bos, :keep)
    set_hours(baker, march(6), 3)
    tab = baker.open_tab("/calendar")
    tab.click("Saturday, Mar 6: 3/3 h")
    tab.type("Hours on this day", "0")
    refusal = "Lemon on Saturday, March 6 is kept on that day. Let it move first."
    expect tab.texts(css(".consequences p")) == [refusal]

    // New words make no difference to that, so they don't stop her save with another message.
    was = shown(bo, bos).wording
    _ = bo.send(Server.orders.reword(bos, Edit.of(was, Wording { ..was, note: "No nuts" })))
    wait(20s)
    tab.click("Save")
    expect tab.texts(css("dialog"))[0].split_text(refusal).list().size == 3
    expect first_week(tab) == "Off, Off, 0/2 h, 0/3 h, 3/4 h, 3/3 h, Off"

    tab.click("Lemon on Saturday, March 6")
    expect tab.address() == "/orders/{bos}"
  })
}

test "the preview and the save both say that a cake is baked, even if it was kept" {
  play(() => {
    baker = open_bakery()
    id = place_order(joined("ann"), cream, 3)
    press(baker, id, :keep)
    wait(48h)
    press(baker, id, :mark_ready)
    tab = baker.open_tab("/calendar")
    tab.click("Wednesday, Mar 3: 1.5/2 h")
    tab.type("Hours on this day", "1")
    expect tab.texts(css(".consequences p"))
      == ["Cream for Ann is already baked, so its hours have to stay."]
    tab.click("Save")
    expect tab.texts(css(".form-error"))
      == ["Cream on Wednesday, March 3 is already baked, so its hours have to stay."]

    tab.type("Hours on this day", "1.5")
    tab.click("Save")
    expect tab.is_visible("Wednesday, Mar 3: 1.5/1.5 h") and tab.count(css("dialog")) == 0
  })
}

test "clearing a day's extra hours shows what would move too" {
  play(() => {
    baker = open_bakery()
    set_hours(baker, march(7), 3)
    _ = place_order(baker, lemon, 7)
    tab = baker.open_tab("/calendar")
    tab.click("Sunday, Mar 7: 3/3 h")
    tab.type("Hours on this day", "")
    expect tab.texts(css(".consequences p")) == ["Lemon for Ann will move to Saturday, Mar 6."]
  })
}

test "hours that would move a cake aren't saved until she has been shown that move" {
  (button, field) =
    each(("Set your usual week", "Saturday"), ("Saturday, Mar 6: 0/6 h", "Hours on this day"))
  play(() => {
    baker = open_bakery()
    tab = baker.open_tab("/calendar")
    tab.click(button)
    tab.type(field, "0")

    // An order overtakes her save.
    tab.set_network(:late_request(1s))
    tab.click("Save")
    id = place_order(baker, lemon, 6)
    wait(5s)
    expect baking_days(baker, [id]) == [6]
    expect tab.texts(css(".consequences p")) == ["Lemon for Ann will move to Friday, Mar 5."]
    expect tab.has_text(css("body"), "Check which cakes would move, and save again.")

    tab.click("Save")
    expect baking_days(baker, [id]) == [5]
  })
}

test "a move that appears while she has the dialog open stops her next save" {
  play(() => {
    baker = open_bakery()
    tab = baker.open_tab("/calendar")
    tab.click("Saturday, Mar 6: 0/6 h")
    tab.type("Hours on this day", "0")
    id = place_order(baker, lemon, 6)
    wait(5s)
    tab.click("Save")
    expect baking_days(baker, [id]) == [6]
    tab.click("Save")
    expect baking_days(baker, [id]) == [5]
  })
}

test "a save that doesn't wait for its preview moves no cake" {
  play(() => {
    baker = open_bakery()
    id = place_order(baker, lemon, 6)
    tab = baker.open_tab("/calendar")
    tab.click("Saturday, Mar 6: 3/6 h")
    tab.set_network(:late_reply(1s), only: "calendar/preview_own_hours")
    tab.type("Hours on this day", "0")
    expect tab.count(css(".consequences p")) == 0
    tab.click("Save")
    wait(5s)
    expect baking_days(baker, [id]) == [6]
    expect tab.has_text(css("body"), "This form hasn't finished loading.")
    tab.click("Save")
    expect baking_days(baker, [id]) == [5]
  })
}

test "days that have passed can't be opened" {
  play(() => {
    baker = open_bakery()
    wait(48h)
    expect baker.open_tab("/calendar").texts(css(".cell[disabled] strong")) == ["1", "2"]
  })
}
