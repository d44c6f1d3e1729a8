.picture {
  --cream: #fffdf7;
  position: relative;
  container-type: inline-size;
  border-radius: var(--radius);
  background: color-mix(in oklab, var(--topping) 18%, var(--card));
}

svg { display: block; width: 100%; height: auto; padding: 5% }

.shadow { fill: #0000001a }
.plate { fill: #fff }
.sponge { fill: var(--sponge) }
.filling { fill: var(--cream) }
.icing { fill: var(--icing) }
.drip { stroke: var(--icing); stroke-width: 17; stroke-linecap: round }
.rosette { fill: var(--cream); stroke: #0000001f }
.topping { fill: var(--topping) }

.piping {
  position: absolute;
  inset: 20% 25% 43%;
  display: grid;
  place-content: center;
  color: var(--piping);
  font: italic 600 6.2cqi / 1.08 var(--font-heading);
  text-align: center;
  text-wrap: balance;
  overflow-wrap: anywhere;
}

.piping.long { font-size: 4.6cqi }

.look-vanilla { --sponge: #e9c58a; --icing: #fbefd9; --topping: #d9577e; --piping: #a8325a }
.look-chocolate { --sponge: #7d4d34; --icing: #45271b; --topping: #c7364a; --piping: #fff3df; --cream: #c79a76 }
.look-strawberry { --sponge: #f0d29e; --icing: #f8b9c6; --topping: #dc2f45; --piping: #8f1d3a }
.look-lemon { --sponge: #ecca7c; --icing: #fdea8f; --topping: #eeb005; --piping: #6f5200 }
.look-carrot { --sponge: #b5703b; --icing: #faeedb; --topping: #ee7d22; --piping: #8f4210 }
.look-pistachio { --sponge: #a9b56e; --icing: #d6e6b5; --topping: #5c8f3a; --piping: #355720 }
.look-blueberry { --sponge: #e8cd9c; --icing: #cdbdea; --topping: #4a459b; --piping: #352f7a }
.look-caramel { --sponge: #efd3a4; --icing: #dfa35a; --topping: #874a1c; --piping: #4a250a }
