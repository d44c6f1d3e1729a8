// The first screen, where anyone can look through the cakes.
import locale
import ../../src/shop { ShopCake }
import ./cake_picture { CakePicture }
import ./layout { Shell }
import ./words { long_date }

view ShopScreen() at "/" in Shell {
  live cakes = await Server.shop.cakes()

  <main class="flow">
    <hgroup class="welcome">
      <h1>"Baked at home, fresh for your day"</h1>
      <p>
        "Choose a cake, pick a date, and tell us what to write on top. If a date is offered, there's time to bake it fresh."
      </p>
    </hgroup>
    if @cakes.is_empty() { <p class="empty">"There are no cakes on the menu yet."</p> }
    <ul class="cakes">
      for cake in @cakes key cake.offer.id { <CakeCard cake={cake}/> }
    </ul>
  </main>
}

view CakeCard(cake: ShopCake) {
  live offer = cake.offer

  <li class="card">
    <CakePicture look={@offer.look}/>
    <div class="title">
      <h2><a href="/cakes/{@offer.id}">{@offer.name}</a></h2>
      <strong>{locale.money(@offer.price, @offer.currency)}</strong>
    </div>
    <p class="muted">{@offer.description}</p>
    if cake.earliest_pickup is some(date) {
      <p class="status success">"From {long_date(date)}"</p>
    } else {
      <p class="status">"No dates at the moment"</p>
    }
  </li>
}
