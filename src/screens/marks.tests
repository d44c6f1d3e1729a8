// What a baker is shown of cakes that are kept on their day, and what a customer isn't.
import test_tabs { css }
import server/scenarios { wait }
import ../main { play }
import ../samples { FullSaturday, full_saturday, keep_cake, march, set_hours }

with scenarios, test_tabs

test "the baker keeps a cake on its screen, which is marked while it's booked, and lets it move" {
  play(() => {
    FullSaturday { baker, bos, .. } = full_saturday()
    wait(72h)
    tab = baker.open_tab("/orders/{bos}")
    expect tab.count(css(".mark")) == 0 and not tab.is_visible("Let it move")
    tab.click("Keep on this day")
    expect tab.texts(css(".mark")) == ["Kept on this day"]
    expect not tab.is_visible("Keep on this day")

    list = baker.open_tab("/kitchen?day=2027-03-06")
    expect list.texts(css("#to-bake .ticket:last-child .marks")) == ["Kept on this day"]
    expect list.count(css("#to-bake .marks")) == 1

    tab.click("Mark ready: Lemon for Bo")
    list.reload()
    expect tab.count(css(".mark")) == 0 and list.count(css(".mark")) == 0
    expect not tab.is_visible("Let it move") and not tab.is_visible("Keep on this day")
    tab.click("Undo: Lemon for Bo")
    expect tab.texts(css(".mark")) == ["Kept on this day"]

    tab.click("Let it move")
    expect tab.count(css(".mark")) == 0 and tab.is_visible("Keep on this day")
  })
}

test "among another day's pickups, a mark says which day it's about" {
  play(() => {
    FullSaturday { baker, bos, .. } = full_saturday()
    set_hours(baker, march(6), 3)
    keep_cake(baker, bos)
    expect baker.open_tab("/kitchen?day=2027-03-06").texts(css(".marks"))
      == ["Baking day Friday, Mar 5 Kept on this day"]
  })
}

test "a customer's screen is the same when their cake is kept" {
  play(() => {
    FullSaturday { baker, bo, bos, .. } = full_saturday()
    tab = bo.open_tab("/orders/{bos}")
    unmarked = tab.screen()
    keep_cake(baker, bos)
    tab.reload()
    expect tab.screen() == unmarked
    expect tab.texts(css("main button")) == ["Edit the wording", "Cancel order"]
  })
}
