// Draws a cake, with its inscription piped on top. cake_picture.css has each look's colors.
import ../../src/cake { Look }

const rosette_count = 30

// Returns the center of a rosette on the rim of the cake's top.
fn on_rim(index: Int) -> (F64, F64) {
  angle = F64(index) / F64(rosette_count) * 6.2832
  (160.0 + 112.0 * angle.cos(), 88.0 + 57.0 * angle.sin())
}

pub view CakePicture(look: Look, inscription: Str = "") {
  <div class="picture look-{look.name}" aria-hidden="true">
    <svg viewBox="0 0 320 240">
      <ellipse class="shadow" cx="160" cy="166" rx="146" ry="66"/>
      <ellipse class="plate" cx="160" cy="160" rx="146" ry="66"/>
      <path class="sponge" d="M38 88v58a122 64 0 0 0 244 0V88z"/>
      <path class="filling" d="M38 124a122 64 0 0 0 244 0v7a122 64 0 0 1-244 0z"/>
      for index in 1..rosette_count / 2 key index {
        (x, y) = on_rim(index)
        <line class="drip" x1={x} y1={y} x2={x} y2={y + F64(10 + index * 7 % 4 * 5)}/>
      }
      <ellipse class="icing" cx="160" cy="88" rx="122" ry="64"/>
      for index in 0..rosette_count key index {
        (x, y) = on_rim(index)
        <ellipse class="rosette" cx={x} cy={y} rx="8" ry="6.5"/>
      }
      for index in 0..rosette_count / 3 key index {
        (x, y) = on_rim(index * 3)
        <circle class="topping" cx={x} cy={y - 6.0} r="6"/>
      }
    </svg>
    <span class="piping" dir="auto" class.long={inscription.char_count() > 24}>{inscription}</span>
  </div>
}
