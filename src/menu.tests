import test_tabs { css, open_tab }
import server/scenarios { anonymous }
import ./account { joined, signed_in }
import ./main { play }
import ./samples { cream, lemon }

with scenarios

test "the baker adds, edits and deletes a cake" with test_tabs {
  play(() => {
    baker = signed_in("admin")
    tab = baker.open_tab("/menu")
    tab.click("Add a cake")
    tab.type("Name", "Carrot cake")
    tab.type("Price", "32")
    tab.type("Hours of work", "25")
    tab.type("Days ahead it may be made", "3")
    tab.click("carrot")
    tab.click("Add to the menu")
    expect tab.is_visible("Enter more than 0 hours, and at most 24.")
    tab.type("Hours of work", "2.5")
    tab.click("Add to the menu")
    expect tab.texts(css(".ticket p")) == ["$32.00 · 2.5 h of work · Made up to 3 days ahead"]
    expect baker.send(Server.menu.list())[0].cake.look is :carrot

    tab.click("Edit Carrot cake")
    tab.type("Days ahead it may be made", "0")
    tab.click("Save")
    expect tab.texts(css(".ticket p")) == ["$32.00 · 2.5 h of work · Made on the day"]

    tab.click("Delete Carrot cake")
    tab.click("Delete")
    expect tab.count(css(".ticket")) == 0
  })
}

test "a cake that's switched off leaves the shop" with test_tabs {
  play(() => {
    baker = signed_in("admin")
    for cake in [lemon, cream] { _ = baker.send(Server.menu.add(cake)) }
    baker.open_tab("/menu").click("In the shop: Lemon")
    shop_window = open_tab("/", browser: "visitor")
    expect shop_window.is_visible("Cream") and not shop_window.is_visible("Lemon")
  })
}

test "a screen that's behind can't edit or delete a cake that has changed" {
  play(() => {
    baker = signed_in("admin")
    id = baker.send(Server.menu.add(lemon))
    as_it_was = copy baker.send(Server.menu.list())[0]
    _ = baker.send(Server.menu.update(id, Edit.of(lemon, Cake { ..lemon, work: 4 })))
    expect baker.send(Server.menu.update(id, Edit.of(lemon, Cake { ..lemon, work: 5 }))) fails e
      and e.code == "changed_elsewhere"
    expect baker.send(Server.menu.delete(Seen.of(as_it_was))) fails e
      and e.code == "changed_elsewhere"
  })
}

test "only a baker can add a cake" {
  play(() => {
    expect joined("ann").send(Server.menu.add(lemon)) fails e and e.kind is :forbidden
    expect anonymous().send(Server.menu.add(lemon)) fails e and e.kind is :signed_out
  })
}
