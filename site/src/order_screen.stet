// One order, for its customer or for the baker.
import calls
import editing { Draft }
import locale
import widgets/dialog
import ../../src/access { Mark }
import ../../src/account
import ../../src/book
import ../../src/kitchen
import ../../src/order { Status }
import ../../src/orders
import ../../src/shown_order { ListedOrder, ShownOrder }
import ./cake_picture { CakePicture }
import ./layout { FormButtons, Shell }
import ./order_parts { ContactFields, InscriptionField, InscriptionText, MarkBadges, StatusBadge }
import ./step_buttons { StepButtons }
import ./words { long_date }

view OrderScreen(id: Text) at "/orders/{id}" in Shell {
  live page = await Server.orders.one(id)
  live me = await Server.account.me()
  live order = @page.listed.order

  <title>"Order for {@order.cake_name}"</title>
  <main class="flow">
    <div class="beside-cake">
      <CakePicture look={@order.look} inscription={@order.wording.inscription}/>
      <div class="stack">
        <hgroup>
          <h1>{@order.cake_name}</h1>
          <p role="status">
            <StatusBadge status={@order.status}/>" {progress_text(@order.status)}"
          </p>
        </hgroup>
        <Facts order={@order} marks={@page.listed.marks} directions={@page.directions}/>
        if @me?.is_baker == true { <OrderedBy order_id={id}/> }
        <Changes listed={@page.listed}/>
      </div>
    </div>
  </main>
}

table progress_text(status: Status) -> Str {
  :booked    => "Baking time is set aside for this cake."
  :ready     => "It's baked and waiting."
  :picked_up => "We hope it was enjoyed."
  :canceled  => "This order isn't going ahead."
}

view Facts(order: ShownOrder, marks: [Mark], directions: Str) {
  <dl class="card facts">
    <dt>"Pickup"</dt><dd><strong>{long_date(order.pickup)}</strong></dd>
    if not directions.is_blank() { <dt>"Where"</dt><dd>{directions}</dd> }
    if order.status is :booked or not marks.is_empty() {
      <dt>"Baking day"</dt><dd>{long_date(order.baking_day)}<MarkBadges marks={marks}/></dd>
    }
    <dt>"Inscription"</dt><dd><InscriptionText text={order.wording.inscription}/></dd>
    <dt>"Name"</dt><dd><bdi>{order.wording.name}</bdi></dd>
    if not order.wording.phone.is_blank() {
      <dt>"Phone"</dt><dd><bdi>{order.wording.phone}</bdi></dd>
    }
    if not order.wording.note.is_blank() { <dt>"Note"</dt><dd><bdi>{order.wording.note}</bdi></dd> }
    <dt>"Price"</dt><dd>{locale.money(order.price, order.currency)}</dd>
  </dl>
}

view OrderedBy(order_id: Str) {
  live reply = Server.book.customer_email(order_id)

  if @reply is some(some(email)) {
    <p class="muted">"Ordered by "<a href="mailto:{email}">{email}</a></p>
  }
}

view Changes(listed: ListedOrder) {
  live decision = calls.deciding_on(listed.order)
  var is_editing = false

  action cancel() {
    skip if running

    detail = if listed.marks.has(:baked_early) {
      "Its baking time has already been given back."
    } else {
      "Its baking time will go to whoever orders next."
    }

    if await dialog.confirm(
      "Cancel this order?",
      detail,
      accept: "Yes, cancel it",
      decline: "Keep it",
      is_destructive: true,
    ) {
      await Server.orders.cancel(@decision.seen)
    }
  }

  <div class="row">
    <StepButtons listed={listed}/>
    if listed.actions.has(:reword) {
      <button on.click={@is_editing = true}>"Edit the wording"</button>
    }
    if listed.actions.has(:keep) {
      <button on.click={await Server.kitchen.keep(@decision.seen)}>"Keep on this day"</button>
    }
    if listed.actions.has(:let_move) {
      <button on.click={await Server.kitchen.let_move(@decision.seen)}>"Let it move"</button>
    }
    if listed.actions.has(:cancel) {
      <button class="ghost danger" on.click={cancel()}>"Cancel order"</button>
    }
  </div>
  if listed.order.status is :booked and listed.actions.is_empty() {
    <p class="muted">"Its baking day has come, so ask the baker if you need a change."</p>
  }
  if @is_editing {
    <WordingDialog order={listed.order} on.close={@is_editing = false}/>
  }
}

view WordingDialog(order: ShownOrder, on.close) {
  var draft = Draft.of(order.wording)

  <dialog.Dialog aria-label="Wording" class="roomy" on.close={on.close()}>
    <form
      edits={edit @draft}
      key={order.id}
      on.submit={
        await Server.orders.reword(order.id, form)
        on.close()
      }
    >
      <h2>"Wording"</h2>
      <InscriptionField wording={edit @draft}/>
      <ContactFields wording={edit @draft}/>
      <FormButtons label="Save" on.cancel={on.close()}/>
    </form>
  </dialog.Dialog>
}
