// A month's days in rows of seven, and the buttons that move between months.
import icons { Icon }
import locale
import time { Date }

// `month` is any date in the month.
pub view MonthGrid(month: Date, day: view(Date)) {
  live first = month.with_day(1)
  live first_weekday = locale.first_weekday()

  <div class="month">
    for column in 0..7 key column {
      <span class="weekday" aria-hidden="true">
        {locale.weekday_name((@first_weekday - 1 + column) % 7 + 1, short: true)}
      </span>
    }
    for blank in 0..(@first.weekday() - @first_weekday).floor_mod(7) key blank {
      <span class="blank"></span>
    }
    for date in @first.through(month.with_day(31)) key date { day(date) }
  </div>
}

// `on.change` is given the first day of another month. Those outside `from` and `to` aren't
// offered.
pub view MonthSwitcher(month: Date, from: Date? = none, to: Date? = none, on.change: Date) {
  live is_first = from is some(date) and date >= month.with_day(1)
  live is_last = to is some(date) and date <= month.with_day(31)

  fn step(months: Int) {
    if month.with_day(1).plus_months(months) is some(other) { on.change(other) }
  }

  <div class="switcher">
    <button
      type="button"
      class="ghost icon"
      aria-label="Previous month"
      disabled={@is_first}
      on.click={step(-1)}
    >
      <Icon name={icons.chevron_left}/>
    </button>
    <strong aria-live="polite">{locale.date(month, :month_and_year)}</strong>
    <button
      type="button"
      class="ghost icon"
      aria-label="Next month"
      disabled={@is_last}
      on.click={step(1)}
    >
      <Icon name={icons.chevron_right}/>
    </button>
  </div>
}
