// The pieces of an order that several screens draw.
import editing { Draft }
import ../../src/access { Mark }
import ../../src/order { Status }
import ../../src/shown_order { ShownOrder }
import ../../src/wording { Wording }
import ./cake_picture { CakePicture }
import ./layout { Field }
import ./words { long_date }

pub table status_text(status: Status) -> Str {
  :booked    => "Booked"
  :ready     => "Ready"
  :picked_up => "Picked up"
  :canceled  => "Canceled"
}

pub view StatusBadge(status: Status) {
  <span
    class="badge"
    class.warning={status is :booked}
    class.success={status is :ready}
    class.danger={status is :canceled}
  >
    {status_text(status)}
  </span>
}

fn mark_text(mark: Mark) -> Text {
  match mark {
    :kept => "Kept on this day"
    :made_room => "Moved to make room"
    :baked_early => "Baked early"
    :reworded(date) => "Reworded on {long_date(date)}"
  }
}

pub view MarkBadges(marks: [Mark]) {
  for i, mark in marks key i {
    " "<span class="badge mark" class.danger={mark is :reworded(_)}>{mark_text(mark)}</span>
  }
}

// `details` goes under the inscription, and `buttons` at the end.
pub view OrderTicket(order: ShownOrder, details: view(), buttons: view()) {
  <li class="card ticket" tabindex="-1">
    <CakePicture look={order.look}/>
    <div class="ticket-text">
      <h3><a href="/orders/{order.id}">{order.cake_name}</a></h3>
      <InscriptionText text={order.wording.inscription}/>
      details()
    </div>
    <div class="row">buttons()</div>
  </li>
}

pub view InscriptionText(text: Str) {
  if text.is_blank() {
    <p class="muted">"No inscription"</p>
  } else {
    <p class="inscription" dir="auto">"“{text}”"</p>
  }
}

pub view InscriptionField(edit wording: Draft<Wording>) {
  <Field
    label="Inscription"
    hint="Up to 50 characters, piped just as you type them. It can be blank."
    autocomplete="off"
    dir="auto"
    value={edit @wording.inscription}
  />
}

pub view ContactFields(edit wording: Draft<Wording>) {
  <div class="field-pair">
    <Field label="Name for pickup" autocomplete="name" value={edit @wording.name} required/>
    <Field label="Phone (optional)" type="tel" autocomplete="tel" value={edit @wording.phone}/>
  </div>
  <div>
    <label>
      "Note for the baker (optional)"
      <textarea rows="2" dir="auto" value={edit @wording.note}></textarea>
    </label>
  </div>
}
