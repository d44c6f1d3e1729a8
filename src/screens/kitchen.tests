// The baker's daily list.
import calls { Seen }
import test_tabs { BrowserTab, css, open_tab }
import server/scenarios { becomes_true, wait }
import ../account { joined, sign_in_by_form, signed_in }
import ../cake { Cake }
import ../main { play }
import ../orders
import ../samples { cream, lemon, march, offer_of, open_bakery, place_order, press }
import ../wording { Wording }

with scenarios, test_tabs

fn heading(tab: BrowserTab) -> List<Text> { tab.texts(css("hgroup > *")) }

test "a day lists what to bake and who is coming, without canceled orders" {
  play(() => {
    baker = open_bakery()
    _ = place_order(baker, lemon, 7, "Ann")
    wording = Wording { name: "Bo", phone: "555 0100", note: "No nuts" }
    _ = baker.send(Server.orders.place(Seen.of(offer_of(baker, cream)), march(6), wording))
    _ = place_order(baker, lemon, 6, "Cy")  // This one reaches back to Friday.
    press(baker, place_order(baker, cream, 6, "Di"), :cancel)

    tab = open_tab("/sign-in")
    sign_in_by_form(tab, "admin", "a-password")
    expect heading(tab) == ["Monday, Mar 1", "Nothing to bake"]
    expect tab.texts(css(".load-text"))
      == ["Off", "Off", "0/2 h", "0/3 h", "3/4 h", "4.5/6 h", "Off"]
    expect tab.count(css(`.fill[style*="75%"]`)) == 2

    tab.click("Saturday, Mar 6: 4.5/6 h")
    bos = "Bo, 555 0100 · Pickup Saturday, Mar 6 · 1.5 h"
    expect heading(tab) == ["Saturday, Mar 6", "2 cakes still to bake, 4.5 h of work"]
    expect tab.texts(css("#to-bake p"))
      == ["No inscription", bos, "No nuts", "“For Ann”", "Ann · Pickup Sunday, Mar 7 · 3 h"]
    expect tab.texts(css("#pickups p"))
      == ["No inscription", bos, "No nuts", "“For Cy”", "Cy · Pickup Saturday, Mar 6 · 3 h"]

    tab.click("A week later")
    expect tab.texts(css(".day strong")).join(" ") == "8 9 10 11 12 13 14"
  })
}

test "a name that runs right to left doesn't turn around the phone number after it" {
  // The last two have control characters that can be pasted in.
  name = each("שרה כהן", "Eve\u{202e}", "Eve\u{2069}\u{202e}")
  play(() => {
    baker = open_bakery()
    wording = Wording { name, phone: "555 0100" }
    _ = baker.send(Server.orders.place(Seen.of(offer_of(baker, cream)), march(6), wording))
    boxes = baker.open_tab("/kitchen?day=2027-03-06").bounding_boxes(css("#to-bake .muted > bdi"))
    expect boxes is [who, phone] and who.x + who.width < phone.x < who.x + who.width + 20.0
  })
}

test "on a phone, a card's date stays on one line, wherever the name before it ends" {
  play(() => {
    baker = open_bakery(cakes: [Cake { ..cream, work: 0.25 }])
    for length in 1..=16 { _ = place_order(baker, cream, 6, "n".repeat(length)) }
    tab = baker.open_tab("/kitchen?day=2027-03-06")
    tab.resize(390, 800)
    dates = tab.bounding_boxes(css("#to-bake time"))
    expect dates.size == 16 and dates.all(date => date.height < 25.0)
  })
}

test "the baker marks a cake ready, and its customer sees that at once" {
  play(() => {
    (baker, ann) = (open_bakery(), joined("ann"))
    _ = place_order(ann, lemon, 7)
    _ = place_order(baker, lemon, 8, "Bo")
    wait(24h * 5)
    (kitchen, home) = (baker.open_tab("/kitchen"), ann.open_tab("/orders"))
    kitchen.click("Mark ready: Lemon for Ann")
    expect heading(kitchen)[1] == "1 cake still to bake, 3 h of work"
    expect becomes_true(15s, () => home.is_visible("Ready"))

    kitchen.click("Mark ready: Lemon for Bo")
    kitchen.click("Mark picked up: Lemon for Ann")
    expect heading(kitchen)[1] == "Everything is baked"
    expect kitchen.texts(css(".ticket .badge")) == ["Picked up", "Ready"]
    kitchen.click("Undo: Lemon for Ann")
    expect kitchen.texts(css(".ticket .badge")) == ["Ready", "Ready"]
  })
}

test "cakes that weren't baked or picked up on their day stay on today's list" {
  play(() => {
    baker = open_bakery()
    _ = place_order(baker, cream, 3, "unbaked")
    _ = place_order(baker, cream, 5, "today")
    (forgotten, gone) =
      (place_order(baker, cream, 4, "forgotten"), place_order(baker, cream, 4, "gone"))
    waiting = place_order(baker, lemon, 6, "waiting")
    wait(24h * 4)
    for id in [forgotten, copy gone, waiting] { press(baker, id, :mark_ready) }

    press(baker, gone, :mark_picked_up)

    tab = baker.open_tab("/kitchen")
    expect heading(tab)[1] == "2 cakes still to bake, 3 h of work"
    expect tab.texts(css("#left-over .inscription")) == ["“For unbaked”", "“For forgotten”"]
    tab.click("A week later")
    expect tab.count(css("#left-over")) == 0
  })
}

test "a list that's left open moves on at midnight" {
  play(() => {
    baker = open_bakery()
    wait(14h + 55m)
    tab = baker.open_tab("/kitchen")
    expect heading(tab)[0] == "Monday, Mar 1"
    wait(11m)
    expect heading(tab)[0] == "Tuesday, Mar 2"
  })
}

test "a new baker is shown what's left to set up, until it's done" {
  play(() => {
    tab = signed_in("admin").open_tab("/kitchen")
    expect tab.texts(css(".badge")) == ["To do", "To do", "To do"]
    _ = open_bakery()
    tab.reload()
    expect tab.texts(css(".badge")) == ["To do", "Done", "Done"]
    expect tab.is_visible("Finish setting up")

    tab.click("Set your time zone, and say where to pick up")
    tab.type("Where and when to pick up", "12 Elm Street")
    tab.click("Save")
    tab.click("Daily list")
    expect not tab.is_visible("Finish setting up")
  })
}
