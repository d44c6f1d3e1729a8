// Where a customer chooses a date for a cake, writes its inscription and orders it.
import calls { CallError, Seen }
import editing { Draft }
import locale
import router
import time { Date }
import widgets/dialog
import widgets/toasts
import ../../share/refusals { already_ordered }
import ../../src/account { Me }
import ../../src/orders
import ../../src/shop { CakePage, Offer }
import ../../src/shown_order { ShownOrder }
import ../../src/wording { Wording }
import ./cake_picture { CakePicture }
import ./layout { BackLink, Shell }
import ./order_parts { ContactFields, InscriptionField, OrderTicket, StatusBadge }
import ./pickup_picker { PickupPicker }
import ./sign_in { SignInForm }
import ./words { freshness_text, long_date }

// The date is kept in the address, so a visitor still has it after signing in.
view CakeScreen(id: Text, edit pickup: Date? = none) at "/cakes/{id}" in Shell {
  live page = await Server.shop.one(id)
  live me = await Server.account.me()
  var is_signing_in = false

  <title>{@page.offer.name}</title>
  <main class="flow">
    <BackLink href="/">"All cakes"</BackLink>
    <OrderForm page={@page} me={@me} pickup={edit @pickup} on.sign_in={@is_signing_in = true}/>
    if @is_signing_in {
      <dialog.Dialog aria-label="Welcome" class="bare" on.close={@is_signing_in = false}>
        <SignInForm/>
      </dialog.Dialog>
    }
  </main>
}

// The cake as it was shown, and the date that was chosen, when Order was pressed.
data Choice { offer: Seen<Offer>, pickup: Date }

// "Order another?", which waits for an answer. A yes orders this choice, and not a newer one.
data Question { choice: Choice, repeated: List<ShownOrder> }

// Returns the question that a refusal calls for, or else fails with that refusal.
fn question_for(refusal: CallError, choice: Choice, name: Str) -> Question {
  if refusal.code != already_ordered { fail refusal }
  repeated = await Server.orders.repeated(choice.offer.value.id, choice.pickup, name)
  if repeated.is_empty() { fail refusal }  // It has just been canceled.
  Question { choice, repeated }
}

fn ids_shown_in(answered: Question?) -> Set<Text> {
  question = answered else return Set()
  Set.of(question.repeated.map(order => order.id))
}

view OrderForm(page: CakePage, me: Me?, edit pickup: Date?, on.sign_in) {
  // A baker orders for other people, so her own name isn't filled in.
  var draft = Draft<Wording>.blank()
    .preset((edit new) => if me is some(member) and not member.is_baker {
      new.name.set(member.name)
    })

  var question: Question? = none
  live decision = calls.deciding_on(page.offer)
  live chosen = if @pickup is some(date) and page.pickups.possible.has(date) {
    some(date)
  } else {
    none
  }

  fn present_choice() -> Choice {
    pickup_date = @chosen else fail calls.invalid("Choose a pickup date first.")
    Choice { offer: @decision.seen, pickup: pickup_date }
  }

  <form
    class="beside-cake"
    edits={edit @draft}
    key={page.offer.id}
    on.submit={
      // While the question is open, only its yes can send the form.
      answered = @question.take()
      choice = answered?.choice else present_choice()
      shown_ids = ids_shown_in(answered)
      id = await Server.orders.place(
        choice.offer,
        choice.pickup,
        form,
        shown_ids: shown_ids,
      ) catch refusal {
        @question = await question_for(refusal, choice, @draft.name.text())
        return
      }

      toasts.show("Thank you! Your order is booked.", kind: :success)
      router.push("/orders/{id}")
    }
  >
    <Showcase offer={page.offer} inscription={@draft.inscription.text()}/>
    <div class="stack">
      <h2>"When would you like it?"</h2>
      <PickupPicker pickups={page.pickups} chosen={@chosen} on.pick={@pickup = value}/>
      if @pickup is some(lost) and @chosen is none {
        <p class="alert warning" role="status">"{long_date(lost)} is no longer available."</p>
      }
      <h2>"What should it say?"</h2>
      if me is none {
        <p class="muted">"Sign in or create an account, and then write your inscription."</p>
        <button type="button" class="primary" on.click={on.sign_in()}>"Sign in to order"</button>
      } else {
        <InscriptionField wording={edit @draft}/>
        <ContactFields wording={edit @draft}/>
        <button class="primary">
          if @chosen is some(date) { "Order for {long_date(date)}" } else { "Order" }
        </button>
        <small class="muted">
          "You pay at pickup, and can change the wording or cancel until its baking day."
        </small>
      }
    </div>
    if @question is some(question) {
      <OrderAnother question={question} on.decline={@question = none}/>
    }
  </form>
}

// Draw this inside the order's form. Its yes has no handler, but submits that form again, which so
// sends what was typed.
view OrderAnother(question: Question, on.decline) {
  <dialog.AlertDialog aria-label="Order another?" class="roomy" on.close={on.decline()}>
    <hgroup>
      <h2>"Order another?"</h2>
      <p>"This cake is already ordered for {long_date(question.choice.pickup)}."</p>
    </hgroup>
    <ul class="tickets">
      for order in question.repeated {
        <OrderTicket order={order}>
          view details() { <p class="muted">"For "<bdi>{order.wording.name}</bdi></p> }
          view buttons() { <StatusBadge status={order.status}/> }
        </OrderTicket>
      }
    </ul>
    <footer>
      <button type="button" autofocus on.click={on.decline()}>"No"</button>
      <button type="submit" class="primary">"Yes, order another"</button>
    </footer>
  </dialog.AlertDialog>
}

view Showcase(offer: Offer, inscription: Str) {
  <div class="stack showcase">
    <CakePicture look={offer.look} inscription={inscription}/>
    <hgroup>
      <h1>{offer.name}</h1>
      <p>"{locale.money(offer.price, offer.currency)} · {freshness_text(offer.days_ahead)}"</p>
    </hgroup>
    <p>{offer.description}</p>
  </div>
}
