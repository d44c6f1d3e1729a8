// These tests break each rule on purpose. The mutations never do, so nothing else would notice if
// one were weakened or removed.

import ./samples { lemon }

// Returns the rule that stops this edit, if any. The user "baker" is one, and the rest are
// customers.
fn broken_rule(user_id: Str, make_edit: fn(edit State)) -> Text? {
  role = if user_id == "baker" { Role.baker } else { Role.customer }
  before = State {}
  var after = copy before, tx = saved_state.fake_tx(user_id, Moment.epoch(), role.rank())
  make_edit(edit after)
  saved_state.run_rules(before, after, edit tx)
  tx.broken_rule.map(rule => "{rule.text()}")
}

test "only a baker can set someone else's name" {
  expect broken_rule(each("ann", "baker"), db => db.names.put("ann", "Ann")) is none
  expect broken_rule("bo", db => db.names.put("ann", "Ann")) is not none
}

test "only a baker changes the menu" {
  expect broken_rule("baker", db => db.menu.put("new", MenuEntry { cake: lemon })) is none
  expect broken_rule("ann", db => db.menu.put("new", MenuEntry { cake: lemon })) is not none
}

test "only a baker changes the settings" {
  expect broken_rule("baker", db => { db.bakery.notice_days = 0 }) is none
  expect broken_rule("ann", db => { db.bakery.notice_days = 0 }) is not none
}

test "only a baker changes the hours" {
  expect broken_rule("baker", db => db.own_hours.put(5, 8)) is none
  expect broken_rule("ann", db => db.own_hours.put(5, 8)) is not none
  expect broken_rule("ann", db => { db.usual_week.monday = 8 }) is not none
}
