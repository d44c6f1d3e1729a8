// The dialogs in which the baker enters her hours. Each shows which cakes would move as she types.
import calls
import editing { Draft }
import widgets/dialog
import ../../share/hours { hours_number, hours_text }
import ../../src/calendar { DayLoad, Preview, StuckCake }
import ../../src/days { DayHours, Week }
import ../../src/shown_order { ShownOrder }
import ./layout { Field, FormButtons }
import ./words { long_date }

// This is what she sees until a preview comes.
const no_moves = Preview.moves([])

pub view UsualWeekDialog(week: Week, on.close) {
  var draft = Draft.of(week)
  live preview = Server.calendar.preview_usual_week(@draft.value() else week)
  live shown = @preview else no_moves
  live decision = calls.deciding_on(@shown)

  <dialog.Dialog aria-label="Your usual week" class="roomy" on.close={on.close()}>
    <form
      edits={edit @draft}
      key={1}
      on.submit={
        await Server.calendar.set_usual_week(@decision.seen, form)
        on.close()
      }
    >
      <hgroup>
        <h2>"Your usual week"</h2>
        <p>"How many hours do you have for baking? Enter 0 for a day off."</p>
      </hgroup>
      <div class="weekdays">
        <Field label="Monday" inputmode="decimal" value={edit @draft.monday} required/>
        <Field label="Tuesday" inputmode="decimal" value={edit @draft.tuesday} required/>
        <Field label="Wednesday" inputmode="decimal" value={edit @draft.wednesday} required/>
        <Field label="Thursday" inputmode="decimal" value={edit @draft.thursday} required/>
        <Field label="Friday" inputmode="decimal" value={edit @draft.friday} required/>
        <Field label="Saturday" inputmode="decimal" value={edit @draft.saturday} required/>
        <Field label="Sunday" inputmode="decimal" value={edit @draft.sunday} required/>
      </div>
      <Consequences preview={@shown}/>
      <FormButtons label="Save" on.cancel={on.close()}/>
    </form>
  </dialog.Dialog>
}

pub view DayDialog(load: DayLoad, on.close) {
  var draft = Draft.of(load.own_hours)
  live typed: DayHours? = if @draft.text().is_blank() {
    none
  } else {
    @draft.value() else load.own_hours
  }

  live preview = Server.calendar.preview_own_hours(load.date, @typed)
  live shown = @preview else no_moves
  live decision = calls.deciding_on(@shown)

  <dialog.Dialog aria-label={long_date(load.date)} on.close={on.close()}>
    <form
      edits={edit @draft}
      key={load.date}
      on.submit={
        await Server.calendar.set_own_hours(@decision.seen, load.date, form)
        on.close()
      }
    >
      <hgroup>
        <h2>{long_date(load.date)}</h2>
        <p>
          "{hours_text(load.booked)} booked. "<a href="/kitchen?day={load.date}">"Open its list"</a>
        </p>
      </hgroup>
      <Field
        label="Hours on this day"
        hint="Leave it blank for your usual {hours_text(load.usual_hours)}, or enter 0 for a day off."
        inputmode="decimal"
        placeholder={hours_number(load.usual_hours)}
        value={edit @draft}
        autofocus
      />
      <Consequences preview={@shown}/>
      <FormButtons label="Save" on.cancel={on.close()}/>
    </form>
  </dialog.Dialog>
}

view Consequences(preview: Preview) {
  <div class="consequences" role="status">
    match preview {
      :moves(moves) => for move in moves key move.order.id {
        <p class="alert warning">
          <span><OrderLink order={move.order}/>" will move to {long_date(move.to)}."</span>
        </p>
      }
      :stuck(stuck) => <p class="alert danger"><WhyStuck stuck={stuck}/></p>
    }
  </div>
}

view WhyStuck(stuck: StuckCake) {
  match stuck {
    :baked(order) => <span>
      <OrderLink order={order}/>" is already baked, so its hours have to stay."
    </span>
    :kept(order_id, cake) => <span>
      <a href="/orders/{order_id}">{cake}</a>" is kept on that day. Let it move first."
    </span>
    :no_room(order) => <span>
      <OrderLink order={order}/>" has no other day with room that keeps it fresh."
    </span>
  }
}

view OrderLink(order: ShownOrder) {
  <a href="/orders/{order.id}">"{order.cake_name} for "<bdi>{order.wording.name}</bdi></a>
}
