# Cake Order Calendar

This is an order book for a home baker, on the web. It offers a pickup date only when the cake's work fits into a day on which it would stay fresh.

The baker lists her cakes and her hours. Customers choose a cake, a date and an inscription, and are emailed as their order goes along. The app books each cake on the latest day that has room, and the baker works from a daily list. [NOTES.md](NOTES.md) has the rules.

## Try it

Start the server from this folder. It adds a baker who has this address and password, and saves its data in data/.

    ADMIN_EMAIL=baker@example.com ADMIN_PASSWORD=only-for-trying-it stet run

1. Open http://127.0.0.1:8080, choose **Sign in or join**, and sign in with that address and password.
2. Under **Menu**, choose **Add a cake**. Name it Lemon, and give it a price of 30, 3 hours of work and 2 days ahead. Press **Add to the menu**.
3. Under **Hours**, choose **Set your usual week**, enter 3 for every day, and save. Each day now has time for one Lemon.
4. Open the same address in a private window, as a customer. Choose the Lemon and the first date that's offered, which is tomorrow. Press **Sign in to order**, and create an account for ann@example.com. Its code is printed in the terminal, as all mail is for now. Then press **Order**. The cake's baking day is tomorrow.
5. Back in the baker's window, take an order by phone. Under **Shop**, choose the Lemon and the same date, enter Bo as the name, and press **Order**. Tomorrow is full, so this cake reaches back a day, and its baking day is today.
6. Open the **Daily list**, where today and tomorrow both show 3/3 h. Press **Mark ready** on Bo's cake, and the list says "Everything is baked".

Days go by UTC until you set your time zone under **Bakery settings**, in the account menu. That's also where you say where to pick up, and can let a new order move a booked cake out of its way.

## What's proved, and what's only tested

The proofs are about the server, and hold for every input. An order's *wording* is its inscription, name, phone and note.

**Cakes are fresh, and the work fits.** It's proved that whenever a cake is booked or moved, it takes the latest day that has room, keeps it fresh and hasn't passed, and that no change overbooks today or a later day. A day's booked hours are the work of its cakes that aren't canceled or baked early. No cake is marked ready so early that it would be stale.

**A date that's offered can be ordered.** It's proved that a cake's calendar offers a date exactly when an order for it would be accepted, apart from the daily limit and "Order another?" No order is placed without a yes to each one that it repeats. Counting orders toward the limit is only tested, as is the earliest date that the shop shows.

**An order stays as it was agreed.** It's proved that an order is saved as it was sent, is never lost, and keeps its cake, price and pickup date. Its status changes one step at a time, and its inscription only while it's booked. If its customer changes the inscription or the note, that date is saved for the baker.

**Cakes don't move by surprise.** It's proved that a kept or baked cake never moves, and that new hours make only the moves in the preview that's sent with them. A cake makes room for an order at most once, only if the baker allows that, and never to or from today or tomorrow. It's only tested which cakes a cut picks, and that it's refused only for a cake that's baked, kept or has nowhere to go.

**Customers are kept apart.** It's proved that only a baker changes the menu, the hours or the settings. A customer can only reword or cancel their own order, while it's booked and before its baking day, though their new order may move someone else's cake. Opening, rewording or canceling an order tells them nothing of another's wording. Opening one gives them no marks, and gives the pickup directions only if it's theirs and is booked or ready. What they could learn from other calls is only tested.

**Mail, screens and failures are only tested,** except that a mail's body is proved to leave out directions that aren't due. The tests also cover races, lost replies, crashes, restarts and a book of 8,760 orders, and compare random weeks at the bakery with a plain model of the rules.

### Where the proofs stop

- It's only tested that the page shows the server's answers, and sends back the preview or the yes that it was given.
- Apart from placing an order, it's mostly only tested that an allowed change is accepted and does what was asked.
- A day's work goes by what was booked on it and when that was marked ready, and not by what's really baked on it.
- They take today's date as given, and trust Stet's libraries for storing rows and for who is signed in.
- They're about calls that finish. One that panics saves nothing, but it isn't proved that none does.
- A calendar or a preview holds only while the book and the date stay the same. After that, the order or the hours may be refused.
- They don't cover rows that another release saved. The server checks those for right totals, freshness and wordings when it starts.
- A customer is given their cake's status and baking day, so they can work out that it has moved or was baked early.
- That only a baker can set someone else's name is checked on every change, and isn't proved.

The test "each route keeps users apart" can try `orders.place` only in part, and reports it as not tested. It needs a request that works again and again, and a repeated order is refused. So scenes in src/access.tests order with another's ids, and with a session that's missing, forged or ended.

## A cake that's ordered twice

Someone who gets no reply may press Order again. So if they already have that cake for that pickup date, they're shown it and asked "Order another?" A baker is asked the same about a phone order under the same name. That doesn't catch a second order:

- For another date or another cake. This is likeliest when the first order took a date's last hours. After a reload that date is "no longer available", and nothing says that her own order is why.
- From another account, or once by phone and once from an account.
- By phone, with the name written any other way, such as "cy" for "Cy", or after a phone order so old that it's in a baker's own account.
- From someone who says yes without reading.

## Changing it

To check a change, run `stet prove --thorough` and then `stet test --thorough --scripts`. The tests need Node 22.15 or later, Chromium and Python 3. `stet run --watch` serves the app at http://127.0.0.1:8081, and follows your edits.

The server is in src/. Start with state.stet for the data, schedule.stet for the baking day, refit.stet for moving cakes when hours are cut, room.stet for moving one to make room, and access.stet for who may do what. The rules that every change follows are in rules.stet, and the proofs that compare calls are in promises.stet and privacy.stet. The tests' shared helpers are in samples.tests. The page starts in site/src/app.stet.

The page uses Stet's look, data table, dialogs, menus, toasts, combobox and icons. It leaves out three parts that might have fitted:

- Tabs, since each of the daily list's days is a link with an address of its own.
- The data table for the calendars and the daily list, which are days and cards with nothing to sort.
- Uploads, since cakes are drawn and not photographed, so that an inscription can be shown on top.

## Putting it online

Stet's pages are experimental, and `stet doc KNOWN.pages` lists their known bugs.

For a hosting service, run `stet release --verify --target x86_64-linux-gnu` and then `stet deploy docker`, which adds a Dockerfile and out/backup. Ship everything in out/, and give it these settings. `stet doc DEPLOY BACKUPS` has the rest.
- HOST=0.0.0.0 serves other machines, and PORT is 8080 by default. HOSTS lists the names that people call it by, separated by commas, such as notes.example.com or a router's nas.lan or nas.fritz.box. The server refuses any other, apart from an address or a local name such as localhost.
- STET_BEHIND_PROXY=https says that a proxy in front of it handles TLS. With no proxy, as on a local network, set it to `none`. Passwords and cookies then travel unencrypted.
- DATA is the folder that it saves in, which has to be on a disk that lasts. After the first start, set DATA_THERE=1, so that it won't start empty if that disk is missing. Back it up with `out/backup --from FOLDER --to NEW_FOLDER`, and never with cp.
- ADMIN_EMAIL and ADMIN_PASSWORD add an admin. Use an address that's yours, since its mail can reset the password. An admin is a baker who can also give roles, and can demote or disable any other admin. If no admin can sign in, a new address adds another.
- SMTP is the mail relay's HOST:PORT, and SMTP_LOGIN is user:password@HOST if it needs a login. MAIL_FROM is the sender's address, and SITE_URL is where a mail's links lead.
