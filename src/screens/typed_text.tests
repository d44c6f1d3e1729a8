// What a customer types may run right to left, wherever it's shown.
import calls { Edit, Seen }
import test_tabs { BrowserTab, css }
import server/scenarios
import ../account { joined }
import ../main { play }
import ../orders
import ../samples { lemon, march, offer_of, open_bakery }
import ../wording { Wording }

with scenarios, test_tabs

const typed = "שלום"

// Returns how often the screen shows the word, and how often that has a direction of its own.
fn counts(tab: BrowserTab) -> (Int, Int) {
  shown = tab.texts(css("main"))[0].split_text(typed).list().size - 1
  (shown, tab.texts(css(`main bdi, main [dir="auto"]`)).count(text => text.contains(typed)))
}

test "each screen gives what a customer typed its own direction" {
  play(() => {
    (baker, ann) = (open_bakery(), joined("ann"))
    _ = ann.send(Server.account.rename(Edit.of("ann", typed)))
    offer = offer_of(ann, lemon)
    wording = Wording { inscription: typed, name: typed, phone: typed, note: typed }
    id = ann.send(Server.orders.place(Seen.of(offer), march(6), wording))

    home = ann.open_tab("/orders")
    expect counts(home) == (1, 1)
    home.visit("/cakes/{offer.id}")
    home.type("Inscription", typed)
    expect counts(home) == (1, 1) and home.attribute("Inscription", "dir") == "auto"
    for button in ["Saturday, Mar 6", "Order for Saturday, Mar 6"] { home.click(button) }
    expect home.is_visible("Order another?") and counts(home) == (3, 3)

    tab = baker.open_tab("/calendar")
    tab.click("Saturday, Mar 6: 3/6 h")
    tab.type("Hours on this day", "0")
    expect counts(tab) == (1, 1)
    tab.click("Cancel")
    screens: List<(Text, Int)> = [
      ("/orders/{id}", 5),
      ("/kitchen?day=2027-03-06", 8),
      ("/book", 2),
      ("/people", 1),
    ]
    for (address, count) in screens {
      tab.visit(address)
      expect counts(tab) == (count, count)
    }
  })
}
