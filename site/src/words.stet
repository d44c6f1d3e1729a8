// How the screens put numbers and dates into words.
import locale
import time { Date }

pub fn freshness_text(days_ahead: Int) -> Text {
  if days_ahead == 0 { return "Made on the day" }
  "Made up to {days_ahead.with_noun("day", "days")} ahead"
}

// Gives "Saturday, Mar 6".
pub fn long_date(date: Date) -> Text {
  "{locale.date(date, :weekday)}, {locale.date(date, :month_and_day)}"
}
