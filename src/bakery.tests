import test_tabs { css, open_blank_tab, open_tab }
import server/scenarios { wait }
import ./account { sign_in_by_form, signed_in }
import ./bakery
import ./main { play }
import ./samples { changing_settings, lemon, open_bakery, place_order, set_week, usual_week }

with scenarios

test "the baker names her bakery, and has to give a real time zone" with test_tabs {
  play(() => {
    baker = signed_in("admin")
    tab = open_blank_tab()
    tab.set_time_zone("America/New_York")
    tab.visit("/settings")
    sign_in_by_form(tab, "admin", "a-password")
    tab.type("Bakery name", "Rosa's Cakes")
    tab.type("Time zone", "Narnia")
    tab.click("Save")
    expect tab.is_visible("Choose a time zone from the list.")

    tab.click("Use America/New_York")
    tab.click("Save")
    expect baker.send(Server.bakery.details())
      == Bakery { name: "Rosa's Cakes", time_zone: "America/New_York" }
    expect open_tab("/", browser: "visitor").is_visible("Rosa's Cakes")
  })
}

test "the setting that lets a cake move is explained under it" with test_tabs {
  play(() => {
    tab = signed_in("admin").open_tab("/settings")
    hint = "Each cake makes room once at most, and never to or from today or tomorrow."
    expect tab.bounding_boxes("Move a cake to make room for a new order") is [box]
      and tab.bounding_boxes(css("small", text: hint)) is [words]
      and words.y >= box.y + box.height
  })
}

test "a new time zone can't bring back a day that has more work than hours" {
  play(() => {
    baker = open_bakery()
    _ = place_order(baker, lemon, 4)

    // Early on Friday she gives up Thursdays, while in Honolulu it's still Thursday.
    wait(24h * 3 + 16h)
    set_week(baker, Week { ..usual_week, thursday: 0 })
    moving = changing_settings(baker, it => { it.time_zone = "Pacific/Honolulu" })
    expect baker.send(moving) fails e and e.message.contains("Thursday, March 4")
    expect baker.send(Server.bakery.details()).time_zone == "UTC"

    wait(9h)
    expect baker.send(moving).time_zone == "Pacific/Honolulu"
  })
}
