// How the screens put numbers and dates into words.

pub fn freshness_text(days_ahead: Int) -> Text {
  if days_ahead == 0 { return "Made on the day" }
  "Made up to {days_ahead.with_noun("day", "days")} ahead"
}
