# Reviews

## 2027-01-08, of 5881a61

I read the code, and tried the built server with Chromium and a mail relay of my own, and scenes for what needs a clock. I found two bugs, both on the page, and none in booking, moving or giving back hours.

These held up: strangers' calls, a baker inviting over an admin, two admins demoting each other at once, two people editing one form, a price that changes under a customer, double clicks and taps, dates from year 0 to 9999, decimal commas, other languages and time zones, the longest text, a relay that refuses one customer, a cut that moves over 1,000 cakes, and a restart after a kill.

The examples use the tests' bakery. It's Monday, March 1, and the hours are 2 on Wednesday, 3 on Thursday, 4 on Friday and 6 on Saturday. A Lemon takes 3 hours and keeps 2 days. A Cream takes 1.5 and is made on the day.

### Bugs

**1. After a lost reply and a reload, an order is placed twice.**

- Input: Ann chooses a Lemon for March 6, and presses "Order for Saturday, Mar 6". The server saves it, but no reply reaches her for 40 seconds. The page says that the server isn't answering, and asks her to keep it open. Her connection comes back, she reloads anyway, past the browser's warning, and presses the button again. In a scene, that's `set_network(:lost_reply(1000))`, the click, `wait(2m)`, `set_network(:ok)`, `reload()`, `wait(2s)` and the click.
- Right answer: one order. NOTES.md says "Nobody's order is placed twice because a reply was lost." If she reloads after 3 seconds, she does get one, and is told "Your earlier try was saved, so this one wasn't sent."
- What it did: it booked two Lemons, which took all 6 of the day's hours, and mailed her twice. The reloaded page had her date chosen, and said nothing of the first order. If she had typed an inscription, it said only that her text "may not have been saved". I saw this in Chromium and in a scene.

**2. The bar's "Shop" and "Cakes" links don't work.**

- Input: a baker clicks "Shop" in the bar, or a signed-in customer clicks "Cakes". In a scene, that's `joined("ann").open_tab("/orders").click("Cakes")`.
- Right answer: the shop opens, as it does from the bakery's name. That's where customers order, and where the baker takes a phone order.
- What it did: the page panicked with "this link has data that doesn't fit in its address, such as an empty part of its path". In Chromium the screen stays as it was, with no message. It happened every time.

### For the owner to decide

README.md or NOTES.md allows each of these, but it could hurt someone. I saw each happen.

1. **A wrong "ready" may be impossible to take back.** This is the open question in NOTES.md. Saturday has two Lemons. On Thursday the baker marks Ann's ready by mistake, and Bo orders a Cream in its hours. Undo is refused, so Ann's last mail still says that her unbaked cake is ready. A new inscription is refused too, with "Undo that first".
2. **That can also happen with no hours sold.** A Lemon for Sunday is booked on Saturday, and marked ready on Friday. On Sunday the baker takes Saturdays out of her usual week. Undo is then refused with "That day has passed", though that Saturday's 6 hours were never used.
3. **A customer may never hear that her ready cake is canceled.** The relay refused that one mail with a 550, and then recovered. It wasn't sent again, and the order's screen didn't tell the baker. The customer's last mail says "ready".
4. **A disabled customer is still mailed the directions.** The baker disabled Ann, changed her address, and marked Ann's cake ready. The mail gave the new address. Disabling someone doesn't cancel their orders.
5. **A refused cut can advise canceling an order that would fit.** Lemons for March 6 and then March 7 are both booked on Saturday. Giving that day no hours is refused with "no other day that keeps it fresh has room. Add hours to one, or cancel that order", beside a Friday at 0/4 h and a Thursday at 0/3 h. The first could go to Thursday, and the second to Friday.
6. **A customer can work out two of the baker's marks.** The reply for a cake that's baked early says "ready", with a baking day that's still to come. And when Bo's Cream moved his own Lemon, he could see its new day.

The owner has accepted these before, and they still happen:

- One account took every date for 90 days, with 65 orders.
- A Lemon left from Friday gave Saturday 9 hours of work, while it showed 6/6 h. Canceling a cake that was baked that day freed hours that were spent.
- A day off still takes pickups.
- A cut at 23:00 on Friday moved a cake to Friday, and ended its customer's time to cancel.
