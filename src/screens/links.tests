// Getting from one screen to another.
import test_tabs { BrowserTab, css }
import server/scenarios { TestClient, anonymous }
import ../account { joined }
import ../main { play }
import ../samples { open_bakery, with_anns_order }

with scenarios, test_tabs

test "the baker's Shop and a customer's Cakes both open the shop" {
  (is_baker, address, link) = each((true, "/kitchen", "Shop"), (false, "/orders", "Cakes"))
  play(() => {
    baker = open_bakery()
    tab = (if is_baker { baker } else { joined("ann") }).open_tab(address)
    expect tab.texts(css("header [aria-current]"))
      == [if is_baker { "Daily list" } else { "My orders" }]
    tab.click(link)
    expect tab.address() == "/" and tab.texts(css(".cakes h2")) == ["Lemon", "Cream"]
    expect tab.texts(css("header [aria-current]")) == [link]
  })
}

// The daily list's arrows have no text to click them by, and its days lead on without end.
const links = `a:not([href^="mailto:"], .week *)`

fn visit_with_menu_open(tab: BrowserTab, address: Str) {
  tab.visit(address)
  if tab.is_visible("Account menu") { tab.click("Account menu") }
}

// Clicks each link that can be reached from the shop, once, and returns the screens' headings.
fn follow_every_link(tab: BrowserTab) -> List<Text> {
  var addresses: List<Text> = ["/"], headings = List<Text>(), followed = Set<(Text, Text)>()
  while addresses.get(headings.size) is some(next) {
    address = copy next
    visit_with_menu_open(tab, address)
    headings.push(tab.texts(css("h1")).join(" "))
    for label in tab.texts(css(links)) {
      link = css(links, text: label)
      href = tab.attribute(link, "href") else panic("{label} leads nowhere")
      if followed.has((label, href)) { continue }
      followed.add((label, href))
      tab.click(link)
      expect tab.address() == href
      if not addresses.has(href) { addresses.push(href) }
      visit_with_menu_open(tab, address)
    }
  }

  headings
}

test "every link opens its screen, for a visitor, a customer and a baker" {
  set_time_limit(5m)
  play(() => {
    (baker, ann, _) = with_anns_order()
    shop: List<Text> = ["Baked at home, fresh for your day", "Lemon", "Cream"]
    screens: List<(TestClient, List<Text>)> = [
      (anonymous(), ["Welcome", "Forgot your password?"]),
      (ann, ["My orders", "Lemon", "Your account"]),
      (
        baker,
        [
          "Monday, Mar 1", "Orders", "Lemon", "Hours", "Menu", "Bakery settings", "People",
          "Your account",
        ],
      ),
    ]
    for (person, own_screens) in screens {
      expect follow_every_link(person.open_tab("/")).sorted() == (shop + own_screens).sorted()
    }
  })
}
