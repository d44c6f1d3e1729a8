// The baker's table of every order.
import test_tabs { BrowserTab, css }
import server/scenarios { wait }
import ../account { joined }
import ../main { play }
import ../samples { cream, lemon, open_bakery, place_order, press }

with scenarios, test_tabs

fn names(tab: BrowserTab) -> Text { tab.texts(css(".row-link")).join(" ") }

test "the baker sorts, filters, pages and searches her orders, and opens one" {
  play(() => {
    (baker, ann) = (open_bakery(), joined("ann"))
    tab = baker.open_tab("/book")
    expect tab.is_visible("Nobody has ordered yet.")

    _ = place_order(ann, lemon, 12, "Zoë")
    press(ann, place_order(ann, lemon, 4, "bo"), :cancel)
    _ = place_order(ann, cream, 6, "Cy")
    tab.reload()
    expect names(tab) == "Cy bo Zoë"
    expect tab.texts(css("tbody tr:first-child > *"))
      == ["Cy", "Cream", "For Cy", "Mar 6, 2027", "Mar 1, 2027", "$24.50", "Booked"]

    for (query, expected) in [
      ("pickup", "bo Cy Zoë"), ("-name", "Zoë Cy bo"), ("cake", "Cy Zoë bo"),
      ("price", "Cy Zoë bo"), ("status", "Zoë Cy bo"),
    ] {
      tab.visit("/book?sort={query}")
      expect names(tab) == expected
    }

    tab.visit("/book?page=2&page_size=2")
    expect names(tab) == "Zoë"
    tab.visit("/book?filter=status:canceled")
    expect names(tab) == "bo"

    tab.visit("/book")
    tab.type(css("input[type=search]"), "lemon zoe")
    wait(1s)
    expect names(tab) == "Zoë"
    tab.click("Zoë")
    expect tab.is_visible("Ordered by ann@example.com")
  })
}
