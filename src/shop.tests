import test_tabs { open_tab }
import server/scenarios
import ./main { play }

test "a visitor to a new bakery is told that there are no cakes yet" with scenarios, test_tabs {
  play(() => {
    expect open_tab("/").is_visible("There are no cakes on the menu yet.")
  })
}
