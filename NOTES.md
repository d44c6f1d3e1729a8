# Notes

## Open questions for the owner

There are none.

## Rules that must always hold

### Who may see and do what

- A **visitor** sees the menu, and the dates on which each cake could be picked up.
- A **customer** can also order. They see their own orders, and can reword or cancel one until its baking day begins or it's marked ready.
- A **baker** sees every order, and can reword, cancel and mark them. Only a baker changes the menu, the hours and the bakery's details, or keeps a cake on its day. She can invite and disable customers.
- An **admin** is a baker who also gives out roles.
- Nobody orders from someone else's account. An order that a baker takes is in nobody's, so she loses it along with her role.
- No customer can find out what another's cake says, or their name, phone number or note.
- A customer with no booked or ready order can't get the pickup directions.
- No mail sent to a disabled customer has the pickup directions.
- Only a baker is told that a cake is kept, has moved to make room, was baked early, or was reworded. Neither the page nor a reply tells a customer that their order would move a cake, or did.

### Booking

- No cake is baked after its pickup, or further ahead than it stays fresh.
- Each cake takes the latest such day that has enough free hours. Its work is never split over two days.
- Neither today nor any later day is booked for more hours than the baker has. If two customers go for the last hours at once, only one order is accepted.
- A pickup date is offered exactly when an order for it would be accepted, after a yes to any "Order another?", unless the customer is at their limit.
- A customer places at most 100 orders in 24 hours, counting canceled ones. A baker has no limit.
- No cake is placed on, or moved to, a day that has passed. A new order is for an open date, and a customer's gives the bakery its notice.
- A cake's baking day only changes while it's booked, and only when that day no longer has the hours for its work, or to make room for a new order.
- A kept cake never moves.
- A cake moves for another order at most once, and its customer then has at least all of tomorrow to reword or cancel.
- An order moves one cake at most, and none if it's refused, fits without that, or "Move a cake to make room for a new order" is off. A customer's order changes nothing else about anyone else's.
- New hours move no cake unless the baker was shown that move. If the moves have changed, she's asked to look and save again.
- A day's booked hours are the work of its cakes that aren't canceled or baked early.
- A cake that's shown as "Baked early" takes up no hours on any day.
- No cake's hours are given back twice.
- An order is never lost, and nor is its wording. Its cake, its price, its currency and its pickup date stay as they were when it was placed.
- Canceled orders aside, no customer gets a second order for the same cake and date without being shown the first and saying yes.
- One press of Order places one order at most, however often the page has to send it.

### Baking

- An order goes from booked to ready to picked up, and a baker can take back one step at a time, unless that would book today or a later day for more hours than it has. A canceled order stays canceled, and one that's picked up can't be canceled.
- No cake is marked ready so early that it would be stale at pickup.
- Marking a cake ready changes no other order.
- A cake's inscription never changes while it's marked ready.
- While a cake is booked or ready, a baker is shown when its customer last changed its inscription or its note.
- Once waiting mail has gone out, a customer's last mail about a cake that's still to be baked never says that it's ready.

## Other rules that a user would notice

- "Today" is the date in the bakery's time zone, which is UTC until a baker sets it.
- A new time zone is refused while it would bring back a day that has more work than hours, as when she has since cut that weekday or undone "ready".
- The baker enters her usual hours for each weekday, and can give any date hours of its own. A new bakery has no hours.
- Hours have up to two decimals, such as 1.25.
- Pickups are offered up to 90 days ahead, which the baker can change.
- A date with no baking hours is still offered for pickup, if the cake can be made before it.
- The bakery's notice starts at one day. With 0, a customer's cake may be baked on the day that it's ordered.
- Anyone with an email address can join and order, with no deposit and no limit on open orders.
- A baker can order for someone who phones, under their name. She needs no notice, so she can use today's hours. One that was saved without `taken_by` stays in her account, so to shut her out of those, disable it.
- A customer who already has an order for that cake and pickup date, which isn't canceled, is shown each such order and asked "Order another?", whatever the wording. A baker is asked about any baker's phone orders that have the cake, the date and, as they're worded now, exactly that name.
- That question comes first, even if the order would then be refused for lack of hours. No keeps what was typed. Yes places one more by the usual rules, or asks again if another such order has come since.
- If a cake's price or description changes while a customer is looking at it, they're shown the change before their order is taken.
- A cake stays on its day when a later one opens up, even if the order that it made room for is canceled.
- "Move a cake to make room for a new order" starts off, and changing it moves nothing. While it's on, an order that doesn't fit, by phone or not, takes the latest of its days on which moving one cake leaves it enough hours. That needs no preview.
- A cake can make room if it's booked, isn't kept, and hasn't made room before. A move by new hours doesn't count. It goes to the latest other day, earlier or later, that keeps it fresh and has the free hours as things stand. Neither day may be today, tomorrow, or sooner than a customer's notice allows, even for a phone order.
- If several cakes would do, the one that keeps longest moves, and of those the latest order. It may be the same customer's.
- A baker can keep a booked cake on its day, and let it move again, whatever that setting. Neither sends mail. Both are refused if the order isn't as she saw it, as when it's now on another day. Keeping lasts through "ready" and an undo.
- While a cake is booked, the daily list and its order's screen tell a baker "Kept on this day", "Moved to make room" or both. A card with any mark on another day's list, as under Pickups, also gives its baking day. Orders from before there were marks have neither.
- When a day's hours are cut, cakes that were baked early need none, and stay. Other baked cakes keep theirs first, then the kept ones, then the cakes that keep least long, then the earliest orders. The rest may move to any day from today on, whatever the notice, and the baker sees the moves before she saves. If one is kept or has nowhere to go, the cut is refused and she's told which, even if moving another cake would have done.
- A day that has passed can't be given hours.
- A cake can be marked ready before its baking day, if it would stay fresh. It's then "baked early", by the bakery's date, and its hours are given back at once, even if it's kept. Orders, moves and cuts can take them, but no cake moves just because they opened up. It takes no hours from the day on which it was marked.
- That lasts through its baking day, its pickup and an undo of "picked up". Undoing "ready" makes it take its hours again, and is refused if its day is today or later and no longer has them free. Marking it ready again goes by the new date.
- Once that day has passed, the undo goes through whatever its hours, and the cake stays on it. A past day with more work than hours shows both, as in "3/0 h", if it had hours of its own. Otherwise it shows just its work, as in "3 h", since the usual week may have changed.
- A cake that's marked ready on its baking day or later keeps its hours. So does one that was already ready or picked up before hours were given back.
- A cake that's baked early stays on the same daily lists. While it's ready or picked up, those and its order's screen tell a baker "Baked early", and that screen gives her its baking day.
- A cake that isn't marked ready on its baking day, or isn't picked up on its date, stays on today's list. It takes none of today's hours.
- A save that would change a ready cake's inscription is refused whole, and the baker is told to undo "ready" first. She can still change its name, phone and note.
- After a customer's new inscription or note, the daily lists and the order's screen say "Reworded on Thursday, Mar 4", after any other marks. That's the bakery's date at the time, so a new time zone doesn't change it. It sends no mail.
- A new name or phone, a save that changes nothing and a baker's own edits neither set that mark nor clear it. Changing the words back counts as a change. Changes from before there was such a mark have none.
- Canceling gives a cake's hours back even if it had been baked, unless baking it early already has.
- Customers pay at pickup, and the app doesn't record that.
- A customer is emailed when their order is booked, ready or canceled, unless it has moved on again by the time that's sent.
- Undoing "ready" mails the customer that the cake isn't ready yet, unless the order isn't booked by the time that's sent. Undoing "picked up" sends nothing.
- When saved hours or a new order move a cake, its customer is mailed the new baking day, and whether there's still time to reword or cancel, as of when that's sent. It's dropped if by then the order isn't booked, or the cake isn't on that day.
- An order that a baker took sends no mail, and nor does one whose customer is now a baker.
- A mail is given up if the relay refuses it, or after three days of failing. "Isn't ready yet" is never given up.
- A customer gets the pickup directions only for an order that's booked or ready, on its screen and in its mail. A baker sees them on every order. They aren't in the shop.
- A disabled customer's orders stay, and they get each mail without the directions. That goes by whether they're disabled when it's sent.
- An inscription has up to 50 characters, and may be blank. It runs in its own script's direction, as do names and notes.
