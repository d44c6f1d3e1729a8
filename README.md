# Cake Order Calendar

A home baker's order book. It offers a pickup date only when the cake's work fits into a day on which it would stay fresh.

- **Customers** choose a cake, pick one of its possible dates, and see their inscription on it as they type. They can follow, reword or cancel an order, and are emailed when it's ready, when that's undone, and when its baking day moves.
- **The baker** lists her cakes, enters her hours, and works from a daily list. If she cuts a day's hours, she's shown which cakes would move. She can let a new order move one booked cake out of its way, and can keep any booked cake on its day. A cake that she marks ready before its baking day gives its hours back.

[NOTES.md](NOTES.md) has the rules.

## Starting it

    ADMIN_EMAIL=you@example.com ADMIN_PASSWORD=… stet run --watch

Open http://127.0.0.1:8081 and sign in with those. The daily list then shows what's left to set up. Mail, such as a customer's code to join, is printed in the terminal. With no settings the server still starts, but has no baker. An admin is a baker who can also give roles, and can demote or disable any other admin.

To check a change, run `stet prove --thorough` and `stet test --thorough --scripts`. The tests need Node 22.15 or later, Chromium and Python 3.

## What's proved

These are proved for every change that the server can make, and are also checked before each is saved (src/rules.stet):

- Every cake's baking day is within its freshness limit, and no later than its pickup.
- When a cake is booked or moved, its day hasn't passed, and no later day up to its pickup has room for it.
- No order, undo, change of hours or change of time zone leaves a day with more work than hours, apart from days that have passed. A day's booked hours are the work of its cakes that aren't canceled or baked early, so no cake's hours are given back twice.
- A cake becomes baked early exactly when it's marked ready before its baking day. It stays so for as long as it's ready or picked up.
- Marking a cake ready changes no other order, and no other order's wording.
- A cake only moves while it's booked, and never when it's ready, picked up or canceled. The day that it leaves hasn't passed. Either that day no longer has the hours for the work that it was given, or the cake is making room for a new order.
- A cake makes room at most once, and only while the setting is on. Neither its old day nor its new one is today, tomorrow, or sooner than a customer's notice allows.
- A cake only makes room for a new order that takes its old day and fitted on no day as things stood. No other order changes with those two.
- A kept cake never moves. Only a baker keeps one or lets it move, and only while it's booked, so marking it ready and undoing that leave it kept.
- A customer's order starts as their own, and one that a baker takes is saved under "phone" and not under her. It's for a cake that's offered, at the menu's price and in the bakery's currency. Its pickup isn't after the last open date, and a customer's is first booked after the days of notice.
- A customer who is found to be at their daily limit places no order. Counting their orders is only tested.
- An order is never lost, and keeps its cake, price, currency and pickup date. It always has a wording, saved under its customer.
- A customer can only reword or cancel their own order, while it's booked and before its baking day. All that they can change about anyone else's is to have its cake make room.
- An inscription only changes while its cake is booked, so never while it's marked ready.
- Only a baker changes the menu, the hours or the settings.
- A status moves one step at a time. A canceled order stays canceled, and one that's picked up isn't canceled. No booked cake is marked ready on a day that would leave it stale at pickup.

These are proved of particular calls:

- An order is accepted exactly when its cake is still offered as it was shown, its date is open, the customer isn't at their daily limit, and its work fits a fresh day after the notice, or would once a cake that may make room had moved. It's saved with the cake, price, date and wording that were sent (src/orders.stet).
- The cake that makes room is on the latest day where one move is enough. Of several there, it's the one that keeps longest, and then the one with the last id (src/orders.stet). That ids are in the order of placing is left to Stet's library, and tested.
- A cake's calendar offers a date exactly when an order for it would be accepted, for a visitor, a baker or a customer who isn't at their limit (src/promises.stet).
- New hours make just the moves in the preview that's sent with them, however old that is. If it's up to date, hours for the usual week, or for a date that hasn't passed, are refused exactly when it shows a cake that's stuck or kept (src/promises.stet). That the page sends the preview that it showed is only tested.
- An order's marks include "Baked early" exactly when they're for a baker, and the cake is ready or picked up and takes no hours on any day (src/access.stet). That the screens show those marks is only tested.
- If a cake is marked ready and then canceled, its day gets back its work just once, and no other day's booked hours change. That happens at the marking if it's early, and otherwise at the canceling (src/promises.stet).
- From a screen that's up to date, a baker's undo of "ready" or "picked up" is refused exactly when the cake is ready, has given back its hours, and its day no longer has them (src/promises.stet).
- Enough cakes are taken off a day whose hours are cut (src/refit.stet).
- The only function that can read an order's inscription, name, phone and note gives them only to a baker, or to that order's customer (src/access.stet). When a customer opens, rewords or cancels any order, neither the reply nor a refusal depends on what someone else's says (src/privacy.stet).
- When a customer opens any order but one of their own that's booked or ready, neither the reply nor a refusal depends on the pickup directions (src/privacy.stet).
- When a customer opens an order, the reply doesn't depend on whether it's kept, has made room or was baked early (src/privacy.stet).

Where the proofs stop:

- A day's work goes by what was booked on it and when that was marked ready, and not by what's really baked on it.
- They take today's date as given, and trust Stet's libraries for storing rows and for who is signed in.
- They're about calls that finish. One that panics saves nothing, but it isn't proved that none does.
- A calendar or a preview holds only while the book and the date stay the same. After that, the order or the hours may be refused.
- They don't cover rows that another release saved. The server checks their totals, freshness and wordings when it starts. That enough cakes move rests on those totals.

That only a baker can set someone else's name is checked on every change, and isn't proved.

## What's only tested

- Working out today's date in the bakery's time zone.
- Which cakes move when hours are cut, that each had to, and that a cut is only refused when one of those is baked and still has its hours, is kept or has nowhere to go. Moving others instead isn't tried.
- That a change which is allowed is accepted and does what was asked, other than placing an order and the undo above. src/model.tests compares random runs of orders, cuts, keeping and status changes, with the hours that they take and the mail that they send, against a plain model of the rules.
- The earliest date that the shop shows for each cake.
- That a baker is given the other two marks, that no other reply tells a customer that a cake is kept or was baked early, and that ordering doesn't tell them of a move.
- Races: for the last hours, for the same move, between an order and a cut, between an order and keeping a cake, between an order and undoing "ready", and between marking a cake ready and canceling or rewording it.
- That no other reply gives one customer's details to another, or to a demoted baker, and that only bakers can read the bakers' screens.
- That no other reply, and no mail, gives the directions to a customer with no booked or ready order, and that they're given when they're due.
- Email: who gets which, its subject, words and link, and that an unbaked cake's last mail never says that it's ready. An order's mails go to the relay one at a time, but nothing here controls the order in which it delivers them.
- That a cake which was ready before hours were given back keeps them. The test builds such an order, and doesn't open an earlier release's files.
- Lost replies, screens that are out of date, crashes and restarts.
- Everything that the page shows (src/screens/), the memory that a search needs (src/book.tests), and a book of 8,760 orders on the built server, where the shop has to stay quick while cakes may move (test/full_book.py).

## Finding your way

The server is in src/. Start with state.stet for the data, schedule.stet for the baking day, refit.stet for moving cakes when hours are cut, room.stet for moving one to make room, and access.stet for who may do what. The page starts in site/src/app.stet.

The page uses Stet's look, data table, dialogs, menus, toasts, combobox and icons. It leaves out three parts that might have fitted:

- Tabs, since each of the daily list's days is a link with an address of its own.
- The data table for the calendars and the daily list, which are days and cards with nothing to sort.
- Uploads, since cakes are drawn and not photographed, so that an inscription can be shown on top.

## Putting it online
Stet's pages are experimental, and `stet doc KNOWN.pages` lists their known bugs.

For a hosting service, run `stet release --verify --target x86_64-linux-gnu` and then `stet deploy docker`, which adds a Dockerfile and out/backup. Ship everything in out/, and give it these settings. `stet doc DEPLOY BACKUPS` has the rest.
- HOST=0.0.0.0 serves other machines, and PORT is 8080 by default. HOSTS lists the names that people call it by, separated by commas, such as notes.example.com or a router's nas.lan or nas.fritz.box. The server refuses any other, apart from an address or a local name such as localhost.
- STET_BEHIND_PROXY=https says that a proxy in front of it handles TLS. With no proxy, as on a local network, set it to `none`. Passwords and cookies then travel unencrypted.
- DATA is the folder that it saves in, which has to be on a disk that lasts. After the first start, set DATA_THERE=1, so that it won't start empty if that disk is missing. Back it up with `out/backup --from FOLDER --to NEW_FOLDER`, and never with cp.
- ADMIN_EMAIL and ADMIN_PASSWORD add an admin. Use an address that's yours, since its mail can reset the password. If no admin can sign in, a new address adds another.
- SMTP is the mail relay's HOST:PORT, and SMTP_LOGIN is user:password@HOST if it needs a login. MAIL_FROM is the sender's address, and SITE_URL is where a mail's links lead.
