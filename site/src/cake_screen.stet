// Where a customer chooses a date for a cake, writes its inscription and orders it.
import calls { Seen }
import editing { Draft }
import locale
import router
import time { Date }
import widgets/dialog
import widgets/toasts
import ../../share/refusals { already_ordered }
import ../../src/account { Me }
import ../../src/orders
import ../../src/shop { CakePage, Offer }
import ../../src/shown_order { ShownOrder }
import ../../src/wording { Wording }
import ./cake_picture { CakePicture }
import ./layout { BackLink, Shell }
import ./order_parts { ContactFields, InscriptionField, OrderTicket, StatusBadge }
import ./pickup_picker { PickupPicker }
import ./sign_in { SignInForm }
import ./words { freshness_text, long_date }

// The date is kept in the address, so a visitor still has it after signing in.
view CakeScreen(id: Text, edit pickup: Date? = none) at "/cakes/{id}" in Shell {
  live page = await Server.shop.one(id)
  live me = await Server.account.me()
  var is_signing_in = false

  <title>{@page.offer.name}</title>
  <main class="flow">
    <BackLink href="/">"All cakes"</BackLink>
    <OrderForm page={@page} me={@me} pickup={edit @pickup} on.sign_in={@is_signing_in = true}/>
    if @is_signing_in {
      <dialog.Dialog aria-label="Welcome" class="bare" on.close={@is_signing_in = false}>
        <SignInForm/>
      </dialog.Dialog>
    }
  </main>
}

// What an order is for, and the earlier orders that are shown before it's placed.
data Request { offer: Seen<Offer>, pickup: Date, repeated: List<ShownOrder> = [] }

view OrderForm(page: CakePage, me: Me?, edit pickup: Date?, on.sign_in) {
  // A baker orders for other people, so her own name isn't filled in.
  var draft = Draft<Wording>.blank()
    .preset((edit new) => if me is some(member) and not member.is_baker {
      new.name.set(member.name)
    })

  var asking_about: Request? = none
  live decision = calls.deciding_on(page.offer)
  live chosen = if @pickup is some(date) and page.pickups.possible.has(date) {
    some(date)
  } else {
    none
  }

  <form
    class="beside-cake"
    edits={edit @draft}
    key={page.offer.id}
    on.submit={
      // While the question is open, only its yes can send the form.
      request = @asking_about.take() else Request {
        offer: @decision.seen,
        pickup: @chosen else fail calls.invalid("Choose a pickup date first."),
      }

      shown_ids = Set.of(request.repeated.map(order => order.id))
      id = await Server.orders.place(
        request.offer,
        request.pickup,
        form,
        shown_ids: shown_ids,
      ) catch refusal {
        if refusal.code != already_ordered { fail refusal }
        repeated = await Server.orders.repeated(page.offer.id, request.pickup, @draft.name.text())
        if repeated.is_empty() { fail refusal }  // It has just been canceled.
        @asking_about = Request { ..request, repeated }
        return
      }

      toasts.show("Thank you! Your order is booked.", kind: :success)
      router.push("/orders/{id}")
    }
  >
    <Showcase offer={page.offer} inscription={@draft.inscription.text()}/>
    <div class="stack">
      <h2>"When would you like it?"</h2>
      <PickupPicker pickups={page.pickups} chosen={@chosen} on.pick={@pickup = value}/>
      if @pickup is some(lost) and @chosen is none {
        <p class="alert warning" role="status">"{long_date(lost)} is no longer available."</p>
      }
      <h2>"What should it say?"</h2>
      if me is none {
        <p class="muted">"Sign in or create an account, and then write your inscription."</p>
        <button type="button" class="primary" on.click={on.sign_in()}>"Sign in to order"</button>
      } else {
        <InscriptionField wording={edit @draft}/>
        <ContactFields wording={edit @draft}/>
        <button class="primary">
          if @chosen is some(date) { "Order for {long_date(date)}" } else { "Order" }
        </button>
        <small class="muted">
          "You pay at pickup, and can change the wording or cancel until its baking day."
        </small>
      }
    </div>
    if @asking_about is some(request) {
      <OrderAnother request={request} on.decline={@asking_about = none}/>
    }
  </form>
}

view OrderAnother(request: Request, on.decline) {
  <dialog.AlertDialog aria-label="Order another?" class="roomy" on.close={on.decline()}>
    <hgroup>
      <h2>"Order another?"</h2>
      <p>"This cake is already ordered for {long_date(request.pickup)}."</p>
    </hgroup>
    <ul class="tickets">
      for order in request.repeated {
        <OrderTicket order={order}>
          view details() { <p class="muted">"For "<bdi>{order.wording.name}</bdi></p> }
          view buttons() { <StatusBadge status={order.status}/> }
        </OrderTicket>
      }
    </ul>
    <footer>
      <button type="button" autofocus on.click={on.decline()}>"No"</button>
      <button class="primary">"Yes, order another"</button>
    </footer>
  </dialog.AlertDialog>
}

view Showcase(offer: Offer, inscription: Str) {
  <div class="stack showcase">
    <CakePicture look={offer.look} inscription={inscription}/>
    <hgroup>
      <h1>{offer.name}</h1>
      <p>"{locale.money(offer.price, offer.currency)} · {freshness_text(offer.days_ahead)}"</p>
    </hgroup>
    <p>{offer.description}</p>
  </div>
}
