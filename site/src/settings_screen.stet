// The bakery's settings.
import editing { Draft }
import locale
import text_search
import widgets/combobox
import widgets/toasts
import ../../src/bakery
import ./layout { Field, Shell }

view SettingsScreen() at "/settings" in Shell {
  live saved = await Server.bakery.details()
  live zones = await Server.bakery.time_zones()
  var draft = Draft.of(@saved)

  <title>"Bakery settings"</title>
  <main class="flow narrow">
    <h1>"Bakery settings"</h1>
    <form
      class="card"
      edits={edit @draft}
      key={1}
      on.submit={
        await Server.bakery.update(form)
        toasts.show("Your settings are saved.", kind: :success)
      }
    >
      <Field label="Bakery name" value={edit @draft.name} required/>
      <div>
        <label>
          "Where and when to pick up"
          <textarea
            aria-label="Where and when to pick up"
            rows="3"
            value={edit @draft.directions}
          ></textarea>
          <small>
            "Customers see this while their cake is booked or ready. Say how they can reach you, too."
          </small>
        </label>
      </div>
      <div class="field-pair">
        <TimeZoneField zone={edit @draft.time_zone} zones={@zones}/>
        <Field
          label="Currency"
          hint="Such as USD, EUR or GBP."
          value={edit @draft.currency}
          required
        />
      </div>
      <div class="field-pair">
        <Field
          label="Days of notice"
          hint="With 1, a cake that's ordered today is baked tomorrow at the earliest."
          inputmode="numeric"
          value={edit @draft.notice_days}
          required
        />
        <Field
          label="Days open for orders"
          hint="How far ahead a pickup can be."
          inputmode="numeric"
          value={edit @draft.open_days}
          required
        />
      </div>
      <div>
        <label>
          <input type="checkbox" aria-describedby="moves-hint" checked={edit @draft.moves_cakes}/>
          "Move a cake to make room for a new order"
        </label>
        <small id="moves-hint" class="muted">
          "Each cake makes room once at most, and never to or from today or tomorrow."
        </small>
      </div>
      <footer><button class="primary">"Save"</button></footer>
    </form>
  </main>
}

view TimeZoneField(edit zone: Draft<Text>, zones: [Text]) {
  live typed = @zone.text()
  live matches = zones.filter(name => text_search.contains(name, @typed.replace(" ", "_")))

  <div>
    <label>
      "Time zone"
      <combobox.Combobox
        aria-label="Time zone"
        form-part={edit @zone}
        text={@typed}
        options={@matches}
        on.input={@zone.set(value)}
        on.pick={@zone.set(value)}
      >
        view row(name) { {name} }
      </combobox.Combobox>
      <small>"This decides when each day begins."</small>
    </label>
    if locale.zone_name() is some(here) and here != @typed {
      <button type="button" class="link" on.click={@zone.set(here)}>"Use {here}"</button>
    }
  </div>
}
