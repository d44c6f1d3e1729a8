// Tells a customer when their order is booked, ready or canceled, and corrects that if it changes.
// The inscription is left out, since it may be a surprise for someone who shares their inbox.
import error
import json { Json }
import smtp
import server/backend { Tx }
import server/jobs
import server/mail
import server/members { Member }
import ./access
import ./days { Day, day_text }
import ./mail_settings
import ./order { Order, Status }
import ./roles
import ./state { database, State }

// News of an order that's booked, which replaces something that its customer was told.
pub type Correction = not_ready | moved_to(Day)
pub Correction is Json

pub data Update { order_id: Text, status: Status, correction: Correction? = none }
pub Update is Json { is_saved = true }

data Updates {}

Updates is jobs.Queue {
  name = "order_updates"
  Value = Update
}

// The job is saved with the change, so a crash can't lose it.
pub fn queue(edit tx: Tx, order_id: Str, status: Status) {
  Updates {}.add(edit tx, order_id, Update { order_id, status })
}

pub fn queue_correction(edit tx: Tx, order_id: Str, correction: Correction) {
  Updates {}.add(edit tx, order_id, Update { order_id, status: :booked, correction })
}

// Runs until the server stops.
pub fn send_updates() {
  // A job's owner is its order. If two of its mails went at once, the older could arrive last.
  options = jobs.Options { max_concurrent_per_owner: 1 }
  Updates {}.run_calls(database, :one_peer, job => try_job(job), options: options)
}

// The queue gives up on a mail after three days, or as soon as the relay refuses it. That mustn't
// leave "ready" as the last word, so its correction is tried for as long as the order is booked.
fn try_job(job: jobs.Job<Update>) {
  send(job.value) catch failure {
    if job.value.correction is not some(:not_ready) { fail failure }
    fail if job.is_last_try { jobs.again_in(10m) } else { error.other("{failure}") }
  }
}

fn send(update: Update) {
  order = database.state().orders.get(update.order_id) else panic("an order is never lost")
  customer = database.members().get(order.customer_id) else return  // It was taken by phone.

  // Old news isn't sent, and a baker already has it on her list.
  if order.status != update.status or roles.is_baker(customer.role) { return }
  if update.correction is some(:moved_to(day)) and day != order.baking_day { return }

  mailer = mail_settings.mailer()
  address = smtp.Address.parse_international(customer.name)
    else fail jobs.give_up(error.other("bad address"))
  link: Href = "{mail_settings.site_url()}/orders/{update.order_id}"
  message = smtp.Mail {
    sender: smtp.Mailbox { name: "", address: mailer.sender },
    to: [smtp.Mailbox { name: "", address }],
    subject: subject(update),
    text: body(database.state(), customer, update, order, link, Clock.now()),
  }

  with mail.Transport = mailer.relay { jobs.require_sent(mail.try_send("", message)) }
}

fn subject(update: Update) -> Text {
  match update.correction {
    none => "Your cake is {update.status.name}"
    some(:not_ready) => "Your cake isn't ready yet"
    some(:moved_to(_)) => "Your cake has a new baking day"
  }
}

pub fn body(
  db: State,
  customer: Member,
  update: Update,
  order: Order,
  link: Href,
  now: Moment,
) -> Text {
  directions = access.mailed_directions(db, customer, order)
  "{opening(update, order, db.today(now))}\n\n{link}\n\n{db.bakery.name}\n{directions}\n"
}

fn opening(update: Update, order: Order, today: Day) -> Text {
  cake: Text = "Your {order.cake.name} for {day_text(order.pickup)}"
  match update.correction {
    none => "{cake} is {update.status.name}."
    some(:not_ready) => "{cake} isn't ready yet."
    some(:moved_to(day)) => "{cake} will now be baked on {day_text(day)}.\n{advice(order, today)}"
  }
}

fn advice(order: Order, today: Day) -> Str {
  if order.is_unstarted(today) {
    "You can change the wording or cancel until that day begins."
  } else {
    "Its baking day has come, so ask the baker if you need a change."
  }
}
