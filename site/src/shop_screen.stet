// The first screen, where anyone can look through the cakes.
import ../../src/shop
import ./layout { Shell }

view ShopScreen() at "/" in Shell {
  live cakes = await Server.shop.cakes()

  <main class="flow">
    <h1>"Cakes"</h1>
    if @cakes.is_empty() { <p class="empty">"There are no cakes on the menu yet."</p> }
    <ul class="list">
      for cake in @cakes key cake.offer.id { <li>{cake.offer.name}</li> }
    </ul>
  </main>
}
