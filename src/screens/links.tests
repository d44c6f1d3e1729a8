// Getting from one screen to another.
import test_tabs { css }
import server/scenarios
import ../account { joined }
import ../main { play }
import ../samples { open_bakery }

with scenarios, test_tabs

test "the baker's Shop and a customer's Cakes both open the shop" {
  (is_baker, address, link) = each((true, "/kitchen", "Shop"), (false, "/orders", "Cakes"))
  play(() => {
    baker = open_bakery()
    tab = (if is_baker { baker } else { joined("ann") }).open_tab(address)
    tab.click(link)
    expect tab.address() == "/" and tab.texts(css(".cakes h2")) == ["Lemon", "Cream"]
  })
}
