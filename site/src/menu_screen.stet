// The baker's list of cakes.
import calls
import icons { Icon }
import locale
import widgets/dialog
import ../../share/hours { hours_text }
import ../../src/menu { ListedCake }
import ./cake_forms { EditCakeDialog, NewCakeDialog }
import ./cake_picture { CakePicture }
import ./layout { Shell }
import ./words { freshness_text }
import ../../src/bakery

view MenuScreen() at "/menu" in Shell {
  live cakes = await Server.menu.list()
  live bakery = await Server.bakery.details()
  var is_adding = false

  <title>"Menu"</title>
  <main class="flow">
    <header>
      <hgroup>
        <h1>"Menu"</h1><p>"What you bake, how long it takes, and how long it keeps."</p>
      </hgroup>
      <button class="primary" on.click={@is_adding = true}>
        <Icon name={icons.plus}/>"Add a cake"
      </button>
    </header>
    if @cakes.is_empty() {
      <p class="empty">"Add your first cake, and customers will see it in the shop."</p>
    }
    <ul class="tickets">
      for listed in @cakes { <MenuRow listed={listed} currency={@bakery.currency}/> }
    </ul>
    if @is_adding { <NewCakeDialog on.close={@is_adding = false}/> }
  </main>
}

view MenuRow(listed: ListedCake, currency: Str) {
  live cake = listed.cake
  live decision = calls.deciding_on(listed)
  live is_offered =
    Server.menu.set_offered.pending_for(listed.id)?.is_offered else listed.is_offered
  var is_editing = false

  action delete() {
    skip if running

    detail = "Orders that you already have for it will stay."
    if await dialog.confirm(
      "Delete {@cake.name}?",
      detail,
      accept: "Delete",
      is_destructive: true,
    ) {
      await Server.menu.delete(@decision.seen)
    }
  }

  <li class="card ticket">
    <CakePicture look={@cake.look}/>
    <div class="ticket-text">
      <h3>{@cake.name}</h3>
      <p class="muted">
        "{locale.money(@cake.price, currency)} · {hours_text(@cake.work)} of work · {freshness_text(@cake.days_ahead)}"
      </p>
    </div>
    <div class="row">
      <label>
        <input
          type="checkbox"
          role="switch"
          aria-label="In the shop: {@cake.name}"
          checked={@is_offered}
          on.change={Server.menu.set_offered(listed.id, checked)}
        />
        "In the shop"
      </label>
      <button aria-label="Edit {@cake.name}" on.click={@is_editing = true}>"Edit"</button>
      <button class="ghost icon" aria-label="Delete {@cake.name}" on.click={delete()}>
        <Icon name={icons.trash}/>
      </button>
    </div>
    if @is_editing {
      <EditCakeDialog listed={listed} on.close={@is_editing = false}/>
    }
  </li>
}
