// The calendar on which a customer chooses one of the possible pickup dates.
import time { Date }
import ../../src/shop { Pickups }
import ./month_grid { MonthGrid, MonthSwitcher }
import ./words { long_date }

pub view PickupPicker(pickups: Pickups, chosen: Date?, on.pick: Date) {
  var browsed: Date? = none
  live month = @browsed else chosen else pickups.possible.first() else pickups.today

  <div class="card stack picker">
    <MonthSwitcher
      month={@month}
      from={pickups.today}
      to={pickups.last_open}
      on.change={@browsed = value}
    />
    <MonthGrid month={@month}>
      view day(date) {
        <button
          type="button"
          class="plain date"
          aria-label={long_date(date)}
          aria-pressed={chosen == date}
          aria-current={if date == pickups.today { "date" }}
          disabled={not pickups.possible.has(date)}
          on.click={on.pick(date)}
        >
          {date.day}
        </button>
      }
    </MonthGrid>
    <small class="muted">
      if pickups.possible.is_empty() {
        "There's no baking time for this cake at the moment. Do look again soon."
      } else {
        "The colored dates are those for which there's time to bake it fresh."
      }
    </small>
  </div>
}
