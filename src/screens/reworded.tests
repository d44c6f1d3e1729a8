// What a baker is shown of a customer's new words. Ann has a Lemon for Saturday the 6th.
import calls { Edit }
import test_tabs { css }
import server/scenarios { TestClient, checkpoint, kill, start, wait }
import ../main { play }
import ../orders
import ../samples { change_settings, press, with_anns_order }

with scenarios, test_tabs

fn retype(editor: TestClient, id: Str, field: Str, text: Str) {
  tab = editor.open_tab("/orders/{id}")
  tab.click("Edit the wording")
  tab.type(field, text)
  tab.click("Save")
  expect not tab.is_visible("Save")
  tab.close()  // An open tab would follow the server through the days that a test waits.
}

// The baker has these on the order's screen, and twice on Saturday's list. Ann has none.
fn expect_marks(baker: TestClient, ann: TestClient, id: Str, marks: List<Text>) {
  tab = baker.open_tab("/orders/{id}")
  expect tab.texts(css(".mark")) == marks
  tab.visit("/kitchen?day=2027-03-06")
  expect tab.texts(css("#to-bake .mark")) == marks and tab.texts(css("#pickups .mark")) == marks
  tab.close()
  for call in [ann.post_call(Server.orders.one(id)), ann.post_call(Server.orders.mine())] {
    expect call.status() == 200 and not call.contains("reworded")
  }
}

test "a baker is told when a customer last changed an inscription or a note, until its pickup" {
  set_time_limit(2m)
  play(() => {
    (baker, ann, id) = with_anns_order()
    since = checkpoint()
    wait(24h)
    retype(ann, id, "Phone (optional)", "555 0100")
    expect_marks(baker, ann, id, [])
    wait(24h)
    retype(ann, id, "Note for the baker (optional)", "No nuts")
    expect_marks(baker, ann, id, ["Reworded on Wednesday, Mar 3"])
    wait(24h)
    retype(ann, id, "Inscription", "Happy 41st")
    expect_marks(baker, ann, id, ["Reworded on Thursday, Mar 4"])

    wait(24h)
    retype(baker, id, "Note for the baker (optional)", "No nuts at all")
    kill()
    start([])
    expect_marks(baker, ann, id, ["Reworded on Thursday, Mar 4"])
    expect since.outgoing_calls("MAIL").is_empty()

    press(baker, id, :mark_ready)
    expect_marks(baker, ann, id, ["Baked early", "Reworded on Thursday, Mar 4"])
    press(baker, id, :mark_picked_up)
    expect_marks(baker, ann, id, ["Baked early"])
  })
}

test "the date is the bakery's when she changed them, and stays through a new time zone" {
  play(() => {
    (baker, ann, id) = with_anns_order()
    change_settings(baker, it => { it.time_zone = "Asia/Tokyo" })
    wait(7h)  // until 01:00 on Tuesday in Tokyo
    retype(ann, id, "Inscription", "")
    change_settings(baker, it => { it.time_zone = "UTC" })
    press(baker, id, :keep)
    expect_marks(baker, ann, id, ["Kept on this day", "Reworded on Tuesday, Mar 2"])
  })
}

test "on a narrow phone, the mark stays inside its card" {
  play(() => {
    (baker, ann, id) = with_anns_order()
    wait(48h)
    retype(ann, id, "Inscription", "Happy 41st")
    tab = baker.open_tab("/kitchen?day=2027-03-06")
    tab.resize(320, 800)
    mark = tab.bounding_box(css("#to-bake .mark"))
    card = tab.bounding_box(css("#to-bake .card"))
    expect mark.x + mark.width < card.x + card.width
  })
}
