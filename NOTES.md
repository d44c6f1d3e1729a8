# Notes

## Open questions for the owner

1. **May a cake that's ordered today be baked today?** The brief doesn't rule it out, but at 11 at night a day's hours would still look free. So the bakery has a setting for the notice that it needs. It starts at one day, and 0 lets customers use today.
2. **Should booked cakes move when hours come free?** A cake takes the latest day that has room when it's ordered. It stays there if a later day opens up, and isn't shuffled to make room for a new order, since the baker may have planned around it.
3. **What if the baker cuts hours that are booked?** The cakes that no longer fit are booked again by the same rule. If any has nowhere to go, the cut is refused, and she's told which. That can happen when another cake could have moved: of two on a Saturday, for pickup on Saturday and on Monday, the later order is the one to go, though only Saturday's could be made on Friday. The app could try other arrangements, or let her move a cake herself.
4. **Should one customer's orders be limited further?** Anyone with an email address can join and place 100 orders in 24 hours, and pays at pickup. That stops one account from filling the server, but it can still take months of hours, and each new account gets another 100. The baker has to cancel those one at a time. A deposit, a limit on open orders or joining by invitation would stop that.
5. **Can a cake be picked up on a day with no baking hours?** It can, as the brief's rule allows. So if the baker goes away, the first days of her trip are still offered for cakes that keep. She'd need a way to close a date to pickups.
6. **Should a cake's hours follow the day on which it's really baked?** They stay where they were booked. So she can't take Saturday off after baking its cake on Thursday. And today can be given more work than it has hours, since a cake that's early or late takes none of them, and canceling a baked one frees hours that she has spent. Marking a cake ready could move its hours to that day.
7. **Should a cut in hours respect the notice, and tell the customer?** It does neither. At 11 on Friday night, it can move Saturday's cake to Friday, once she has seen that. Its customer then can't reword or cancel it, and gets no mail.
8. **Should "ready" be corrected?** If a baker undoes it, the customer isn't told, and is mailed again when it's next marked. If she rewords a ready cake, it stays ready, though its icing has the old words. An undo could send a mail, and new words could ask for an undo first.
9. **Who may know where the baker lives?** The pickup directions go to anyone who orders, and a canceled or old order goes on showing the current ones. They could be shown only while a cake is ready.

## Rules that must always hold

### Who may see and do what

- A **visitor** sees the menu, and the dates on which each cake could be picked up.
- A **customer** can also order. They see their own orders, and can reword or cancel one until its baking day begins or it's marked ready.
- A **baker** sees every order, and can reword, cancel and mark them. Only a baker changes the menu, the hours and the bakery's details. She can invite and disable customers.
- An **admin** is a baker who also gives out roles.
- Nobody orders from someone else's account. An order that a baker takes is in nobody's, so she loses it along with her role.
- No customer can find out what another's cake says, or their name, phone number or note.

### Booking

- No cake is baked after its pickup, or further ahead than it stays fresh.
- Each cake takes the latest such day that has enough free hours. Its work is never split over two days.
- No day is booked for more hours than the baker has. If two customers go for the last hours at once, only one order is accepted.
- A pickup date is offered exactly when an order for it would be accepted, unless the customer is at their limit.
- A customer places at most 100 orders in 24 hours, counting canceled ones. A baker has no limit.
- No cake is booked on a day that has passed. A new order is for an open date, and a customer's gives the bakery its notice.
- A cake's baking day only changes while it's booked, and only when that day no longer has the hours for its work.
- New hours move no cake unless the baker was shown that move. If the moves have changed, she's asked to look and save again.
- A day's booked hours are the work of its cakes that aren't canceled, so canceling gives the hours back.
- An order is never lost, and nor is its wording. Its cake, its price, its currency and its pickup date stay as they were when it was placed.
- Nobody's order is placed twice because a reply was lost.

### Baking

- An order goes from booked to ready to picked up, and a baker can take back one step at a time. A canceled order stays canceled, and one that's picked up can't be canceled.
- No cake is marked ready so early that it would be stale at pickup.

## Other rules that a user would notice

- "Today" is the date in the bakery's time zone, which is UTC until a baker sets it.
- A new time zone is refused while it would bring back a day that has more work than hours, as when she has since cut that weekday.
- The baker enters her usual hours for each weekday, and can give any date hours of its own. A new bakery has no hours.
- Hours have up to two decimals, such as 1.25.
- Pickups are offered up to 90 days ahead, which the baker can change.
- A baker can order for someone who phones, under their name. She needs no notice, so she can use today's hours. One that was saved without `taken_by` stays in her account, so to shut her out of those, disable it.
- If a cake's price or description changes while a customer is looking at it, they're shown the change before their order is taken.
- When a day's hours are cut, cakes that are already baked keep theirs first, then the cakes that keep least long, then the earliest orders. The rest may move to any day from today on, and the baker sees the moves before she saves. No other arrangement is tried.
- A day that has passed can't be given hours.
- A cake can be marked ready before its baking day, if it would stay fresh. Its hours stay on the day that it was booked for.
- A cake that isn't marked ready on its baking day, or isn't picked up on its date, stays on today's list. It takes none of today's hours.
- Canceling gives a cake's hours back even if it had been baked.
- Customers pay at pickup, and the app doesn't record that.
- A customer is emailed when their order is booked, ready or canceled, unless it has moved on again by the time that's sent. An order that a baker took sends no mail, and nor does one whose customer is now a baker.
- The pickup directions are shown on an order and in its mail, and not in the shop.
- An inscription has up to 50 characters, and may be blank. It runs in its own script's direction, as do names and notes.
