# Reviews

## 2027-01-08, of 5881a61

I read the code, and tried the built server with Chromium and a mail relay of my own, and scenes for what needs a clock. I found two bugs, both on the page, and none in booking, moving or giving back hours.

These held up: strangers' calls, a baker inviting over an admin, two admins demoting each other at once, two people editing one form, a price that changes under a customer, double clicks and taps, dates from year 0 to 9999, decimal commas, other languages and time zones, the longest text, a relay that refuses one customer, a cut that moves over 1,000 cakes, and a restart after a kill.

The examples use the tests' bakery. It's Monday, March 1, and the hours are 2 on Wednesday, 3 on Thursday, 4 on Friday and 6 on Saturday. A Lemon takes 3 hours and keeps 2 days. A Cream takes 1.5 and is made on the day.

### Bugs

**1. After a lost reply and a reload, an order is placed twice.**

- Input: Ann chooses a Lemon for March 6, and presses "Order for Saturday, Mar 6". The server saves it, but no reply reaches her for 40 seconds. The page says that the server isn't answering, and asks her to keep it open. Her connection comes back, she reloads anyway, past the browser's warning, and presses the button again. In a scene, that's `set_network(:lost_reply(1000))`, the click, `wait(2m)`, `set_network(:ok)`, `reload()`, `wait(2s)` and the click.
- Right answer: one order. NOTES.md says "Nobody's order is placed twice because a reply was lost." If she reloads after 3 seconds, she does get one, and is told "Your earlier try was saved, so this one wasn't sent."
- What it did: it booked two Lemons, which took all 6 of the day's hours, and mailed her twice. The reloaded page had her date chosen, and said nothing of the first order. If she had typed an inscription, it said only that her text "may not have been saved". I saw this in Chromium and in a scene.

**2. The bar's "Shop" and "Cakes" links don't work.**

- Input: a baker clicks "Shop" in the bar, or a signed-in customer clicks "Cakes". In a scene, that's `joined("ann").open_tab("/orders").click("Cakes")`.
- Right answer: the shop opens, as it does from the bakery's name. That's where customers order, and where the baker takes a phone order.
- What it did: the page panicked with "this link has data that doesn't fit in its address, such as an empty part of its path". In Chromium the screen stays as it was, with no message. It happened every time.

### For the owner to decide

README.md or NOTES.md allows each of these, but it could hurt someone. I saw each happen.

1. **A wrong "ready" may be impossible to take back.** This is the open question in NOTES.md. Saturday has two Lemons. On Thursday the baker marks Ann's ready by mistake, and Bo orders a Cream in its hours. Undo is refused, so Ann's last mail still says that her unbaked cake is ready. A new inscription is refused too, with "Undo that first".
2. **That can also happen with no hours sold.** A Lemon for Sunday is booked on Saturday, and marked ready on Friday. On Sunday the baker takes Saturdays out of her usual week. Undo is then refused with "That day has passed", though that Saturday's 6 hours were never used.
3. **A customer may never hear that her ready cake is canceled.** The relay refused that one mail with a 550, and then recovered. It wasn't sent again, and the order's screen didn't tell the baker. The customer's last mail says "ready".
4. **A disabled customer is still mailed the directions.** The baker disabled Ann, changed her address, and marked Ann's cake ready. The mail gave the new address. Disabling someone doesn't cancel their orders.
5. **A refused cut can advise canceling an order that would fit.** Lemons for March 6 and then March 7 are both booked on Saturday. Giving that day no hours is refused with "no other day that keeps it fresh has room. Add hours to one, or cancel that order", beside a Friday at 0/4 h and a Thursday at 0/3 h. The first could go to Thursday, and the second to Friday.
6. **A customer can work out two of the baker's marks.** The reply for a cake that's baked early says "ready", with a baking day that's still to come. And when Bo's Cream moved his own Lemon, he could see its new day.

The owner has accepted these before, and they still happen:

- One account took every date for 90 days, with 65 orders.
- A Lemon left from Friday gave Saturday 9 hours of work, while it showed 6/6 h. Canceling a cake that was baked that day freed hours that were spent.
- A day off still takes pickups.
- A cut at 23:00 on Friday moved a cake to Friday, and ended its customer's time to cancel.

## 2027-01-08, of 1c59df7

I looked where the review above didn't, with the built server, Chromium, a mail relay of my own, and scenes. I found no new bug. The code hasn't changed since that review, so its two bugs are still open.

These held up:

- **Upgrades.** Books saved by builds of 311f74b and 85201ed opened with their hours, and a cake that was already ready behaved as in the ticket's case 7. From 311f74b, a waiting mail still went out. From 85201ed, a tab that was left open asked for a reload. Both old builds refused the upgraded book.
- **The saved files.** The server refused to start on a journal that was cut short, emptied, damaged or missing, or that another server had open. It worked through a link.
- **Mail.** A kill and a restart during 40 slow mails lost none, though 8 went twice. One customer's 12 refused or deferred corrections didn't delay another's mail. Odd characters in the bakery's name and directions did no harm.
- **Accounts.** Joining with an invited or taken address, using a reset link twice, a customer's address as ADMIN_EMAIL, demoting someone whose tab is open, and two people sharing a browser.
- **The page.** Pressing Order again while the next screen loads, the same phone order twice on purpose, a cake that's switched off while a customer types, a daily list through an outage and for 63 hours, a list of 500 cakes, printing, a narrow phone, bad addresses, and odd prices, hours and searches.

### More on bug 1

A scene also places the order twice with no reload. After `set_network(:lost_reply(1000))`, the click and `wait(2m)`, Ann goes `back()` to the shop. With the network back, she opens the Lemon and orders it again. She has only been told "This may or may not have been saved. Please check." In Chromium that second order wasn't stopped either, but the page had first said that hers "was saved after all", so I don't count it as a new bug.

### For the owner to decide

No rule forbids these, but they could hurt someone. I saw each happen.

1. **A cake can be reworded while it's being baked early, and the baker may not be told.** Two days before its baking day, Ann changed "Happy 40th" to "Happy 41st", and added the note "No nuts". The baker got no mail. When she next opened the list, nothing marked the change, and "Mark ready" went through. So if she works from a printed list, Ann is told that the wrong cake is ready. Keeping the cake on its day doesn't prevent this. If the list stays open through the change, her first press is stopped.
2. **A customer can move other people's cakes by ordering and canceling.** With moving on and two Lemons on Saturday, Cy ordered three Creams for that day and canceled them all. The Lemons stayed on Thursday and Friday, beside a Saturday at 0/6 h. Their customers were mailed, get older cakes, and lose up to two days in which to reword or cancel. Neither cake can make room again.
3. **A customer who ignores an invitation for a week can't join.** "Forgot your password?" then mails nothing, and "Create an account" says to ask to be invited again. A visitor is shown no way to reach the baker, and People says only "invited".
4. **A new currency keeps the menu's numbers, with no word of that.** After a change from USD to JPY, the shop offered the $30 Lemon at ¥30, and the $24.50 Cream at ¥25.
