// Tells a customer when their order is booked, ready or canceled. The inscription is left out,
// since it may be a surprise for someone who shares their inbox.
import error
import json { Json }
import smtp
import server/backend { Tx }
import server/jobs
import server/mail
import ./days { day_text }
import ./mail_settings
import ./order { Order, Status }
import ./roles
import ./state { database }

data Update { order_id: Text, status: Status }
Update is Json { is_saved = true }

data Updates {}

Updates is jobs.Queue {
  name = "order_updates"
  Value = Update
}

// The job is saved with the change, so a crash can't lose it.
pub fn queue(edit tx: Tx, order_id: Str, status: Status) {
  Updates {}.add(edit tx, order_id, Update { order_id, status })
}

// Runs until the server stops.
pub fn send_updates() {
  Updates {}.run_calls(database, :one_peer, job => send(job.value))
}

fn send(update: Update) {
  order = database.state().orders.get(update.order_id) else panic("an order is never lost")
  customer = database.members().get(order.customer_id) else return  // It was taken by phone.

  // Old news isn't sent, and a baker already has it on her list.
  if order.status != update.status or roles.is_baker(customer.role) { return }

  (mailer, bakery) = (mail_settings.mailer(), copy database.state().bakery)
  address = smtp.Address.parse_international(customer.name)
    else fail jobs.give_up(error.other("bad address"))
  link: Href = "{mail_settings.site_url()}/orders/{update.order_id}"
  message = smtp.Mail {
    sender: smtp.Mailbox { name: "", address: mailer.sender },
    to: [smtp.Mailbox { name: "", address }],
    subject: "Your cake is {order.status.name}",
    text: "{headline(order)}\n\n{link}\n\n{bakery.name}\n{bakery.directions}\n",
  }

  with mail.Transport = mailer.relay { jobs.require_sent(mail.try_send("", message)) }
}

fn headline(order: Order) -> Text {
  "Your {order.cake.name} for {day_text(order.pickup)} is {order.status.name}."
}
