// Undoing "ready" for a cake that was baked early, once its baking day has passed.
import test_tabs { css }
import server/scenarios { TestClient, checkpoint, kill, start, wait }
import ../account { joined }
import ../days { Week }
import ../main { play }
import ../samples {
  changing_settings, lemon, march, open_bakery, place_order, press, set_hours, set_week,
  subjects_to, usual_week,
}

with scenarios, test_tabs

const undo_button = "Undo: Lemon for Ann"

// It's Friday, and Ann's Lemon for Sunday, which is booked on Saturday, has been marked ready.
fn ready_on_friday() -> (TestClient, Text) {
  baker = open_bakery()
  id = place_order(joined("ann"), lemon, 7)
  wait(96h)
  press(baker, id, :mark_ready)
  (baker, id)
}

test "on a day off ready isn't undone, but the next day it is, and the cake is left over" {
  play(() => {
    (baker, id) = ready_on_friday()
    set_hours(baker, march(6), 0)
    wait(24h)
    saturday = baker.open_tab("/orders/{id}")
    saturday.click(undo_button)
    expect saturday.screen().contains("Free or add hours there first.")
    saturday.close()

    wait(24h)
    (tab, since) = (baker.open_tab("/kitchen"), checkpoint())
    tab.click(undo_button)
    expect tab.texts(css("#left-over .inscription")) == ["“For Ann”"]
    wait(1m)
    expect subjects_to("ann", since) == ["Your cake isn't ready yet"]
    expect tab.is_visible("Sunday, Mar 7: Off")
    tab.click("A week earlier")
    expect tab.is_visible("Saturday, Mar 6: 3/0 h")
    kill()
    start([])
    tab.reload()
    expect tab.is_visible("Saturday, Mar 6: 3/0 h")

    moving = changing_settings(baker, it => { it.time_zone = "Pacific/Honolulu" })
    expect baker.send(moving) fails e and e.message.contains("Saturday, March 6 isn't over there")

    tab.visit("/orders/{id}")
    tab.click("Edit the wording")
    tab.type("Inscription", "Happy 41st")
    tab.click("Save")
    tab.click("Mark ready: Lemon for Ann")
    expect tab.texts(css("main .badge, .inscription")) == ["Ready", "“Happy 41st”"]
  })
}

test "ready is undone after its weekday has been taken out of the usual week" {
  play(() => {
    (baker, _) = ready_on_friday()
    wait(48h)
    set_week(baker, Week { ..usual_week, saturday: 0 })
    tab = baker.open_tab("/kitchen")
    tab.click(undo_button)
    expect tab.texts(css("#left-over .inscription")) == ["“For Ann”"]

    // The usual week doesn't say what hours that Saturday had.
    tab.click("A week earlier")
    expect tab.is_visible("Saturday, Mar 6: 3 h")
  })
}
