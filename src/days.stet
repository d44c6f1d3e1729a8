// Days, and the hours that the baker has in them.
import json { Json }
import time
import zone
import ../share/hours { Hours }

// Saved dates are numbers, so that a day's neighbors are a sum away. The page gets `time.Date`s.
pub type Day = time.DayNumber

pub fn date_of(day: Day) -> time.Date { time.Date.from_day_number(day) }

// Writes a day for a refusal or an email, as in "Saturday, March 6".
pub fn day_text(day: Day) -> Text { zone.format("%A, %B %-d", date_of(day).start_of_day()) }

pub type DayHours = Hours where 0 <= it <= 24, "Enter from 0 to 24 hours."

pub data Week {
  monday: DayHours = 0,
  tuesday: DayHours = 0,
  wednesday: DayHours = 0,
  thursday: DayHours = 0,
  friday: DayHours = 0,
  saturday: DayHours = 0,
  sunday: DayHours = 0,
}

pub Week is Json

pub fn Week.hours_on(self, day: Day) -> DayHours {
  spec by_weekday = [@monday, @tuesday, @wednesday, @thursday, @friday, @saturday, @sunday]
  claim result == by_weekday[date_of(day).weekday() - 1]

  // Day 0 was a Thursday.
  match (day + 3).floor_mod(7) {
    0 => @monday
    1 => @tuesday
    2 => @wednesday
    3 => @thursday
    4 => @friday
    5 => @saturday
    else => @sunday
  }
}

test "each day gets its own weekday's hours" (day: Day) {
  week = Week {
    monday: 1,
    tuesday: 2,
    wednesday: 3,
    thursday: 4,
    friday: 5,
    saturday: 6,
    sunday: 7,
  }

  expect week.hours_on(day).units == date_of(day).weekday() * 100
}
