import test_tabs { open_blank_tab, open_tab }
import server/scenarios
import ./account { sign_in_by_form, signed_in }
import ./main { play }

with scenarios

test "the baker names her bakery, and has to give a real time zone" with test_tabs {
  play(() => {
    baker = signed_in("admin")
    tab = open_blank_tab()
    tab.set_time_zone("America/New_York")
    tab.visit("/settings")
    sign_in_by_form(tab, "admin", "a-password")
    tab.type("Bakery name", "Rosa's Cakes")
    tab.type("Time zone", "Narnia")
    tab.click("Save")
    expect tab.is_visible("Choose a time zone from the list.")

    tab.click("Use America/New_York")
    tab.click("Save")
    expect baker.send(Server.bakery.details())
      == Bakery { name: "Rosa's Cakes", time_zone: "America/New_York" }
    expect open_tab("/", browser: "visitor").is_visible("Rosa's Cakes")
  })
}
