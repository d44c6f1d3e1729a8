// Lengths of work. They're exact decimals, so that quarter hours add up with no rounding.

pub type Hours = Decimal(2)

// Writes hours without trailing zeros, as in "1.5".
pub fn hours_number(hours: Hours) -> Text {
  text: Text = "{hours}"
  text.strip_suffix(".00") else text.strip_suffix("0") else text
}

pub fn hours_text(hours: Hours) -> Text { "{hours_number(hours)} h" }

expect hours_text(0) == "0 h" and hours_text(10) == "10 h"
expect hours_text(1.5) == "1.5 h" and hours_text(0.25) == "0.25 h"
