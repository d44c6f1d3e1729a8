# Cake Order Calendar

A home baker's order book. It offers a pickup date only when the cake's work fits into a day on which it would stay fresh.

- **Customers** choose a cake, pick one of its possible dates, and see their inscription on it as they type. They can follow, reword or cancel an order, and are emailed when it's ready, when that's undone, and when its baking day moves.
- **The baker** lists her cakes, enters her hours, and works from a daily list. If she cuts a day's hours, she's shown which cakes would move. She can let a new order move one booked cake out of its way, and can keep any booked cake on its day. A cake that she marks ready before its baking day gives its hours back. She's warned if a customer has reworded a cake.

[NOTES.md](NOTES.md) has the rules.

## A cake that's ordered twice

Someone who gets no reply may press Order again. So if they already have that cake for that pickup date, they're shown it and asked "Order another?" A baker is asked the same about a phone order under the same name. That doesn't catch a second order:

- For another date or another cake. This is likeliest when the first order took a date's last hours. After a reload that date is "no longer available", and nothing says that her own order is why.
- From another account, or once by phone and once from an account.
- By phone, with the name written any other way, such as "cy" for "Cy", or after a phone order so old that it's in a baker's own account.
- From someone who says yes without reading.

## Starting it

    ADMIN_EMAIL=you@example.com ADMIN_PASSWORD=… stet run --watch

Open http://127.0.0.1:8081 and sign in with those. The daily list then shows what's left to set up. Mail, such as a customer's code to join, is printed in the terminal. With no settings the server still starts, but has no baker. An admin is a baker who can also give roles, and can demote or disable any other admin.

To check a change, run `stet prove --thorough` and `stet test --thorough --scripts`. The tests need Node 22.15 or later, Chromium and Python 3.

## What's proved

An order's *wording* is its inscription, name, phone and note.

These are proved for every change that the server can make, and are also checked before each is saved (src/rules.stet):

- Every cake's baking day is within its freshness limit, and no later than its pickup.
- When a cake is booked or moved, its day hasn't passed, and no later day up to its pickup has room for it.
- No change leaves today or a later day with more work than hours.
- A day's booked hours are the work of its cakes that aren't canceled or baked early. So no cake's hours are given back twice.
- A cake becomes baked early exactly when it's marked ready before its baking day. It stays so for as long as it's ready or picked up.
- Marking a cake ready changes no other order, and no other order's wording.
- A cake only moves while it's booked, and never from a day that has passed. It moves either because its day's hours were cut below that day's work, or to make room for a new order.
- A cake makes room at most once, and only while the baker allows that. Neither its old day nor its new one is today, tomorrow, or sooner than a customer's notice allows.
- A cake only makes room for a new order that fits on no day without a move. That order takes the cake's old day, and no third order changes.
- A kept cake never moves. Only a baker keeps one or lets it move, and only while it's booked. Marking it ready and undoing that leave it kept.
- A customer's order goes in their own account. One that a baker takes by phone goes in nobody's.
- A new order is for a cake that's offered, at the menu's price and in the bakery's currency. Its pickup isn't after the last open date, and a customer's is booked after the days of notice.
- A customer who is found to be at their daily limit places no order. Counting their orders is only tested.
- An order is never lost, and keeps its cake, price, currency and pickup date. It always has a wording, which belongs to its customer.
- A customer can only reword or cancel their own order, while it's booked and before its baking day. Their new order may move someone else's cake to make room, and that's all that they can change about it.
- An inscription only changes while its cake is booked, so never while it's marked ready.
- A customer's new inscription or note gives the order that day's date as when it was reworded. Nothing else sets or clears that.
- Only a baker changes the menu, the hours or the settings.
- An order goes between booked, ready and picked up one step at a time. A canceled order stays canceled, and one that's picked up can't be canceled.
- No booked cake is marked ready so early that it would be stale at pickup.

These are proved of particular calls (src/orders.stet, access.stet, promises.stet and refit.stet):

- An order is only placed if it comes with a yes to each of that customer's orders for the same cake and date that isn't canceled. For a baker, those are the phone orders that also have the same name. It's only tested that the page shows them, and sends no yes unless she gives it.
- An order is accepted exactly when it has that yes, its cake is still offered as it was shown, its date is open, the customer isn't at their daily limit, and it fits. It fits if a day after the notice keeps it fresh and has the hours, or would have once a cake had made room.
- An order is saved with the cake, price, date and wording that were sent.
- The cake that makes room is on the latest day where one move is enough. Of several there, it's the one that keeps longest, and then the latest order. That goes by order ids, and it's only tested that those follow the order of placing.
- A cake's calendar offers a date exactly when an order for it would be accepted, after any yes, unless the customer is at their limit.
- New hours make just the moves in the preview that's sent with them, however old that is.
- With a preview that's up to date, hours for the usual week, today or a later date are refused exactly when it shows a cake that can't move.
- A cut in hours always picks enough cakes to take off the day.
- If a cake is marked ready and then canceled, its day gets back its work just once: at the marking if that's early, and otherwise at the canceling. No other day's booked hours change.
- From a screen that's up to date, a baker can always undo "picked up". Undoing "ready" is refused exactly when the cake was baked early, and its day hasn't passed and no longer has the hours for it.

These are proved of who sees what (src/access.stet and privacy.stet):

- Just one function can read a saved wording, and it only does so for a baker or that order's customer.
- Opening, rewording or canceling an order tells a customer nothing about anyone else's wording, even by a refusal.
- Opening an order tells a customer nothing about the pickup directions, unless it's their own and is booked or ready.
- The body of an order's mail tells nothing about the directions if its customer is disabled, or the order isn't booked or ready. It's only tested that both are looked up as it's sent.
- A cake gets the mark "Baked early" exactly when a baker is looking, and it's ready or picked up and takes no hours on any day.
- A cake gets the mark "Reworded on", with that date, exactly when a baker is looking, it has such a date, and it's booked or ready.
- A customer who opens an order isn't given its marks: kept, moved to make room, baked early or reworded. They are given its status and baking day, so they can work out that it has moved or was baked early.

Where the proofs stop:

- They're about the server. It's only tested that the page shows its answers and marks, and sends back the preview that it showed.
- What a customer can learn from other calls, such as "My orders", or otherwise from mail, is only tested.
- A day's work goes by what was booked on it and when that was marked ready, and not by what's really baked on it.
- They take today's date as given, and trust Stet's libraries for storing rows and for who is signed in.
- They're about calls that finish. One that panics saves nothing, but it isn't proved that none does.
- A calendar or a preview holds only while the book and the date stay the same. After that, the order or the hours may be refused.
- They don't cover rows that another release saved. The server checks those for right totals, freshness and wordings when it starts.

That only a baker can set someone else's name is checked on every change, and isn't proved.

## What's only tested

- Working out today's date in the bakery's time zone.
- Which cakes move when hours are cut, that each had to, and that a cut is only refused when one of those is baked and still has its hours, is kept or has nowhere to go. Moving others instead isn't tried.
- That a change which is allowed is accepted and does what was asked, beyond what's said above. For example, it's proved when an undo is refused, but only tested that it takes the order back a step. src/model.tests compares random runs of orders, cuts, keeping, rewording and status changes, with the hours that they take and the mail that they send, against a plain model of the rules.
- The earliest date that the shop shows for each cake.
- That a baker is given the other two marks, that no other reply tells a customer that a cake is kept, was baked early or was reworded, and that ordering doesn't tell them of a move.
- Races: for the last hours, for the same move, between one customer's presses of Order, between an order and a cut, between an order and keeping a cake, between an order and undoing "ready", and between marking a cake ready and canceling or rewording it.
- That no other reply gives one customer's details to another, or to a demoted baker, and that only bakers can read the bakers' screens.
- That no other reply gives the directions to a customer with no booked or ready order, and that they're given when they're due.
- Email: who gets which, its subject, words and link, and that an unbaked cake's last mail never says that it's ready. An order's mails go to the relay one at a time, but nothing here controls the order in which it delivers them.
- That a cake which was ready before hours were given back keeps them. The test builds such an order, and doesn't open an earlier release's files.
- Lost replies, screens that are out of date, crashes and restarts.
- The screens and the links between them (src/screens/), the memory that a search needs (src/book.tests), and a book of 8,760 orders on the built server, where the shop has to stay quick while cakes may move (test/full_book.py). That also asks "Order another?" about 2,399 orders at once.

## Finding your way

The server is in src/. Start with state.stet for the data, schedule.stet for the baking day, refit.stet for moving cakes when hours are cut, room.stet for moving one to make room, and access.stet for who may do what. The page starts in site/src/app.stet.

The page uses Stet's look, data table, dialogs, menus, toasts, combobox and icons. It leaves out three parts that might have fitted:

- Tabs, since each of the daily list's days is a link with an address of its own.
- The data table for the calendars and the daily list, which are days and cards with nothing to sort.
- Uploads, since cakes are drawn and not photographed, so that an inscription can be shown on top.

## Putting it online
Stet's pages are experimental, and `stet doc KNOWN.pages` lists their known bugs.

For a hosting service, run `stet release --verify --target x86_64-linux-gnu` and then `stet deploy docker`, which adds a Dockerfile and out/backup. Ship everything in out/, and give it these settings. `stet doc DEPLOY BACKUPS` has the rest.
- HOST=0.0.0.0 serves other machines, and PORT is 8080 by default. HOSTS lists the names that people call it by, separated by commas, such as notes.example.com or a router's nas.lan or nas.fritz.box. The server refuses any other, apart from an address or a local name such as localhost.
- STET_BEHIND_PROXY=https says that a proxy in front of it handles TLS. With no proxy, as on a local network, set it to `none`. Passwords and cookies then travel unencrypted.
- DATA is the folder that it saves in, which has to be on a disk that lasts. After the first start, set DATA_THERE=1, so that it won't start empty if that disk is missing. Back it up with `out/backup --from FOLDER --to NEW_FOLDER`, and never with cp.
- ADMIN_EMAIL and ADMIN_PASSWORD add an admin. Use an address that's yours, since its mail can reset the password. If no admin can sign in, a new address adds another.
- SMTP is the mail relay's HOST:PORT, and SMTP_LOGIN is user:password@HOST if it needs a login. MAIL_FROM is the sender's address, and SITE_URL is where a mail's links lead.
