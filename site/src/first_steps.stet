// Tells a new baker what's left to do before customers can order.
import ../../src/bakery { Setup }

pub view FirstSteps(setup: Setup) {
  if not (setup.has_details and setup.has_cakes and setup.has_hours) {
    <div class="card stack">
      <h2>"Finish setting up"</h2>
      <ul class="list">
        <Step is_done={setup.has_details}>
          <a href="/settings">"Set your time zone, and say where to pick up"</a>
        </Step>
        <Step is_done={setup.has_cakes}><a href="/menu">"List your cakes"</a></Step>
        <Step is_done={setup.has_hours}><a href="/calendar">"Enter your hours"</a></Step>
      </ul>
    </div>
  }
}

view Step(is_done: Bool, children: view()) {
  <li>
    <div>children()</div>
    if is_done {
      <span class="badge success">"Done"</span>
    } else {
      <span class="badge">"To do"</span>
    }
  </li>
}
