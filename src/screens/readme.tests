// The example in README.md, step by step. If this has to change, so does that.
import test_tabs { css, open_tab }
import server/scenarios
import ../account { join_by_form, sign_in_by_form }
import ../main { play }

with scenarios, test_tabs

test "a new baker lists a cake and her hours, and marks ready an order that reached back a day" {
  play(() => {
    baker = open_tab("/")
    baker.click("Sign in or join")
    sign_in_by_form(baker, "admin", "a-password")

    baker.click("Menu")
    baker.click("Add a cake")
    baker.type("Name", "Lemon")
    baker.type("Price", "30")
    baker.type("Hours of work", "3")
    baker.type("Days ahead it may be made", "2")
    baker.click("Add to the menu")

    baker.click("Hours")
    baker.click("Set your usual week")
    for day in "Monday Tuesday Wednesday Thursday Friday Saturday Sunday".words() {
      baker.type(day, "3")
    }

    baker.click("Save")

    ann = open_tab("/", browser: "private window")
    ann.click("Lemon")
    expect ann.texts(css(".date:not([disabled])"))[0] == "2"
    ann.click("Tuesday, Mar 2")
    ann.click("Sign in to order")
    join_by_form(ann, "ann")
    ann.click("Order for Tuesday, Mar 2")
    expect ann.texts(css("dd"))[..2] == ["Tuesday, Mar 2", "Tuesday, Mar 2"]

    baker.click("Shop")
    baker.click("Lemon")
    baker.click("Tuesday, Mar 2")
    baker.type("Name for pickup", "Bo")
    baker.click("Order for Tuesday, Mar 2")
    expect baker.texts(css("dd"))[..2] == ["Tuesday, Mar 2", "Monday, Mar 1"]

    baker.click("Daily list")
    expect baker.texts(css(".load-text"))[..2] == ["3/3 h", "3/3 h"]
    baker.click("Mark ready: Lemon for Bo")
    expect baker.is_visible("Everything is baked")
  })
}
