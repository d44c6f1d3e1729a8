// Where a customer chooses a date for a cake, writes its inscription and orders it.
import calls
import editing { Draft }
import locale
import router
import time { Date }
import widgets/dialog
import widgets/toasts
import ../../src/account { Me }
import ../../src/orders
import ../../src/shop { CakePage, Offer }
import ../../src/wording { Wording }
import ./cake_picture { CakePicture }
import ./layout { BackLink, Shell }
import ./order_parts { ContactFields, InscriptionField }
import ./pickup_picker { PickupPicker }
import ./sign_in { SignInForm }
import ./words { freshness_text, long_date }

// The date is kept in the address, so a visitor still has it after signing in.
view CakeScreen(id: Text, edit pickup: Date? = none) at "/cakes/{id}" in Shell {
  live page = await Server.shop.one(id)
  live me = await Server.account.me()
  var is_signing_in = false

  <title>{@page.offer.name}</title>
  <main class="flow">
    <BackLink href="/">"All cakes"</BackLink>
    <OrderForm page={@page} me={@me} pickup={edit @pickup} on.sign_in={@is_signing_in = true}/>
    if @is_signing_in {
      <dialog.Dialog aria-label="Welcome" class="bare" on.close={@is_signing_in = false}>
        <SignInForm/>
      </dialog.Dialog>
    }
  </main>
}

view OrderForm(page: CakePage, me: Me?, edit pickup: Date?, on.sign_in) {
  // A baker orders for other people, so her own name isn't filled in.
  var draft = Draft<Wording>.blank()
    .preset((edit new) => if me is some(member) and not member.is_baker {
      new.name.set(member.name)
    })

  live decision = calls.deciding_on(page.offer)
  live chosen = if @pickup is some(date) and page.pickups.possible.has(date) {
    some(date)
  } else {
    none
  }

  <form
    class="beside-cake"
    edits={edit @draft}
    key={page.offer.id}
    on.submit={
      date = @chosen else fail calls.invalid("Choose a pickup date first.")
      id = await Server.orders.place(@decision.seen, date, form)
      toasts.show("Thank you! Your order is booked.", kind: :success)
      router.push("/orders/{id}")
    }
  >
    <Showcase offer={page.offer} inscription={@draft.inscription.text()}/>
    <div class="stack">
      <h2>"When would you like it?"</h2>
      <PickupPicker pickups={page.pickups} chosen={@chosen} on.pick={@pickup = value}/>
      if @pickup is some(lost) and @chosen is none {
        <p class="alert warning" role="status">"{long_date(lost)} is no longer available."</p>
      }
      <h2>"What should it say?"</h2>
      if me is none {
        <p class="muted">"Sign in or create an account, and then write your inscription."</p>
        <button type="button" class="primary" on.click={on.sign_in()}>"Sign in to order"</button>
      } else {
        <InscriptionField wording={edit @draft}/>
        <ContactFields wording={edit @draft}/>
        <button class="primary">
          if @chosen is some(date) { "Order for {long_date(date)}" } else { "Order" }
        </button>
        <small class="muted">
          "You pay at pickup, and can change the wording or cancel until its baking day."
        </small>
      }
    </div>
  </form>
}

view Showcase(offer: Offer, inscription: Str) {
  <div class="stack showcase">
    <CakePicture look={offer.look} inscription={inscription}/>
    <hgroup>
      <h1>{offer.name}</h1>
      <p>"{locale.money(offer.price, offer.currency)} · {freshness_text(offer.days_ahead)}"</p>
    </hgroup>
    <p>{offer.description}</p>
  </div>
}
