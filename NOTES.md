# Notes

## Rules that must always hold

### Who may see and do what

- A **visitor** sees the menu, and the dates on which each cake could be picked up.
- A **customer** can also order, from their own account alone. They see their own orders, and can reword or cancel one until its baking day begins or it's marked ready.
- A **baker** sees every order, and can reword, cancel and mark them. Only a baker changes the menu, the hours and the bakery's details, or keeps a cake on its day. She can invite and disable customers. An order that she takes by phone is in nobody's account, so she loses it along with her role.
- An **admin** is a baker who also gives out roles.
- No customer can find out what another's cake says, or their name, phone number or note.
- A customer gets the pickup directions only for an order that's booked or ready, on its screen and in its mail. Mail to someone who is disabled when it's sent leaves them out. A baker sees them on every order.
- Only a baker is told that a cake is kept, has moved to make room, was baked early, or was reworded. Neither the page nor a reply tells a customer that their order would move a cake, or did.

### Ordering

- A pickup date is offered exactly when an order for it would be accepted, after a yes to any "Order another?", unless the customer is at their limit.
- A new order is for an open date, and a customer's gives the bakery its notice.
- A customer places at most 100 orders in 24 hours, counting canceled ones. A baker has no limit.
- Nobody gets a second order for the same cake and date, whatever its wording, without being shown each earlier one that isn't canceled and saying yes to "Order another?" For a baker, those are any baker's phone orders that now have exactly the same name. The question comes before any other refusal. No keeps what was typed. Yes places one more by the usual rules, or asks again if another such order has come since.
- One press of Order places one order at most, however often the page has to send it.
- An order is never lost, and nor is its wording. Its cake, its price, its currency and its pickup date stay as they were when it was placed.

### Baking days and hours

- Each cake takes the latest day that has enough free hours, hasn't passed, is no later than its pickup, and keeps it fresh. Its work is never split over two days.
- Neither today nor any later day is booked for more hours than the baker has. If two customers go for the last hours at once, only one order is accepted.
- A day's booked hours are the work of its cakes that aren't canceled or baked early, so no cake's hours are given back twice.

### Moving

- A cake's baking day only changes while it's booked, and only when that day no longer has the hours for its work, or to make room for a new order. A kept cake never moves.
- A cake moves for another order at most once, and its customer then has at least all of tomorrow to reword or cancel.
- An order moves one cake at most, and none if it's refused, fits without that, or "Move a cake to make room for a new order" is off. A customer's order changes nothing else about anyone else's.
- New hours move no cake unless the baker was shown that move. If the moves have changed, she's asked to look and save again.

### Baking

- An order goes from booked to ready to picked up, and a baker can take back one step at a time, unless that would book today or a later day for more hours than it has. A canceled order stays canceled, and one that's picked up can't be canceled.
- No cake is marked ready so early that it would be stale at pickup, and marking one changes no other order.
- A cake that's marked ready before its baking day, by the bakery's date, is *baked early*, even if it's kept. It then takes no hours on any day, and orders, moves and cuts can have them at once. That lasts through its pickup and an undo of "picked up". Undoing "ready" makes it take its hours again, and marking it ready again goes by the new date.
- A cake's inscription never changes while it's marked ready. Such a save is refused whole, and the baker is told to undo "ready" first. She can still change its name, phone and note.
- While a cake is booked or ready, a baker is shown when its customer last changed its inscription or its note, even back to what it was. That's the bakery's date at the time, and nothing else sets, changes or clears it.
- Once waiting mail has gone out, a customer's last mail about a cake that's still to be baked never says that it's ready.

## Other rules that a user would notice

### Settings and hours

- "Today" is the date in the bakery's time zone, which is UTC until a baker sets it. A new time zone is refused while it would bring back a day that has more work than hours.
- A new currency keeps the menu's numbers, so a $30.00 cake then costs €30.00.
- Pickups are offered up to 90 days ahead, and the notice is one day, until the baker changes those. With no notice, a customer's cake may be baked on the day that it's ordered.
- Any date that hasn't passed can be given hours of its own, in place of its weekday's. Hours have up to two decimals, such as 1.25.
- A past day with more work than hours shows both, as in "3/0 h", if it had hours of its own. Otherwise it shows just its work, as in "3 h", since the usual week may have changed.

### Accounts and orders

- Anyone with an email address can join and order, with no deposit and no limit on open orders. So one account can take every date.
- An invitation expires after a week, and the person then needs a new one. "Forgot your password?" mails them nothing.
- Disabling a customer cancels none of their orders.
- A baker needs no notice for a phone order, so she can use today's hours. A phone order that was saved without `taken_by` stays in her account, so to shut her out of those, disable it.
- A date with no baking hours is offered for pickup if the cake can be made before it.
- If a cake's price or description changes while a customer is looking at it, they're shown the change before their order is taken.
- An inscription has up to 50 characters, and may be blank. It runs in its own script's direction, as do names and notes.
- Customers pay at pickup, and the app doesn't record that.

### Which cakes move

- "Move a cake to make room for a new order" starts off, and changing it moves nothing. While it's on, an order that doesn't fit, by phone or not, takes the latest of its days on which moving one cake leaves it enough hours. That needs no preview.
- The cake that makes room goes to the latest other day, earlier or later, that keeps it fresh and has the free hours as things stand. Neither day may be today, tomorrow, or sooner than a customer's notice allows, even for a phone order. If several would do, the one that keeps longest moves, and of those the latest order, which may be the same customer's. A move by new hours doesn't use up a cake's one turn.
- No cake moves just because hours have opened up, even if the order that it made room for is canceled. So ordering and canceling can leave other people's cakes on earlier days.
- When a day's hours are cut, baked cakes that still have hours keep them first, then the kept ones, then the cakes that keep least long, then the earliest orders. The rest may move to any day from today on, whatever the notice.
- If one of those is baked, is kept or has nowhere to go, the cut is refused and the baker is told which, even if moving another cake would have done. She may be told that no day has room when another cake in that cut took it.
- A baker can keep a booked cake on its day, and let it move again, whether or not cakes may make room. Both are refused if the order isn't as she saw it, as when it's now on another day. Keeping lasts through "ready" and an undo.

### The daily list

- The daily lists and an order's screen give a baker these marks, in this order: "Baked early" while it's ready or picked up, "Kept on this day" and "Moved to make room" while it's booked, and "Reworded on Thursday, Mar 4". The screen of an order with any mark also gives its baking day, as does its card on another day's list.
- A cake that isn't marked ready on its baking day, or isn't picked up on its date, stays on today's list. It takes none of today's hours.
- A cake takes no hours from the day on which it's baked early. One that's marked ready on its baking day or later keeps its hours until it's canceled, as does one that an older release marked ready.
- Once a cake's baking day has passed, "ready" can be undone whatever that day's hours, and the cake stays on it.

### Mail

- A customer is emailed when their order is booked, ready or canceled, and when "ready" is undone. Each is dropped if the order has moved on again by the time it's sent.
- When a cake moves, its customer is mailed the new baking day, and whether there's still time to reword or cancel, as of when that's sent. It's dropped if by then the order isn't booked, or the cake isn't on that day.
- No other change to an order sends mail. Nor does a phone order, or one whose customer is now a baker.
- A mail is given up if the relay refuses it, or after three days of failing. So if the relay refuses a "canceled" mail, the last mail may say "ready". Only "isn't ready yet" is never given up.
