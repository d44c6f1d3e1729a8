// The baker's month, where she sees how full each day is and enters her hours.
import time { Date }
import ../../src/calendar { DayLoad }
import ./day_load { LoadBar, load_text }
import ./hours_forms { DayDialog, UsualWeekDialog }
import ./layout { Shell }
import ./month_grid { MonthGrid, MonthSwitcher }
import ./words { long_date }

view CalendarScreen(edit month: Date? = none) at "/calendar" in Shell {
  live shown = await Server.calendar.month(@month)
  var is_editing_week = false
  var opened: Date? = none

  <title>"Hours"</title>
  <main class="flow">
    <header>
      <hgroup>
        <h1>"Hours"</h1>
        <p>"Each day has your usual week's hours. Choose a day to give it its own."</p>
      </hgroup>
      <button class="primary" on.click={@is_editing_week = true}>"Set your usual week"</button>
    </header>
    <div class="stack">
      <MonthSwitcher month={@shown.first} on.change={@month = value}/>
      <MonthGrid month={@shown.first}>
        view day(date) {
          if @shown.days.get(date.day - 1) is some(load) {
            <DayCell load={load} today={@shown.today} on.open={@opened = date}/>
          }
        }
      </MonthGrid>
      <small class="muted">"A day with a dashed edge has hours of its own."</small>
    </div>
    if @is_editing_week {
      <UsualWeekDialog week={@shown.usual_week} on.close={@is_editing_week = false}/>
    }
    if @shown.days.first_where(day => day.date == @opened) is some(load) {
      <DayDialog load={load} on.close={@opened = none}/>
    }
  </main>
}

view DayCell(load: DayLoad, today: Date, on.open) {
  <button
    class="plain cell"
    class.off={load.hours == 0}
    class.own={load.own_hours is not none}
    aria-label="{long_date(load.date)}: {load_text(load)}"
    aria-current={if load.date == today { "date" }}
    disabled={load.date < today}
    on.click={on.open()}
  >
    <span class="top">
      <strong>{load.date.day}</strong>
      if load.cake_count > 0 {
        <span class="count wide-only">{load.cake_count.with_noun("cake", "cakes")}</span>
      }
    </span>
    <LoadBar load={load}/>
  </button>
}
