// The baker's hours: her usual week, and the dates that differ from it.
import calls { Edit }
import time { Date }
import server/backend { Now, Staff, Tx }
import ../share/hours { Hours }
import ./days { Day, DayHours, Week, date_of }
import ./state { State }

pub data DayLoad { key date: Date, hours: Hours, usual_hours: Hours, own_hours: DayHours? }

pub fn DayLoad.new(db: State, day: Day) -> DayLoad {
  DayLoad {
    date: date_of(day),
    hours: db.hours_on(day),
    usual_hours: db.usual_week.hours_on(day),
    own_hours: db.own_hours.get(day),
  }
}

pub data Month { today: Date, first: Date, days: List<DayLoad>, usual_week: Week }

// Gives the month that has this date in it, or else the present one.
export query month(_: Staff, db: State, now: Now, around: Date?) -> Month {
  today = date_of(db.today(now))
  shown = (around else today).year_month()
  days = shown.first_day().through(shown.last_day()).map(date => DayLoad(db, date.day_number()))
  Month { today, first: shown.first_day(), days, usual_week: db.usual_week }
}

// allow(mass-assignment): a baker may set every field.
export mutation set_usual_week(_: Staff, edit db: State, change: Edit<Week>) -> Week {
  db.usual_week = change.over(db.usual_week)
  db.usual_week
}

// With none, the date goes back to its weekday's usual hours.
export mutation set_own_hours(
  _: Staff,
  edit db: State,
  edit tx: Tx,
  date: Date,
  change: Edit<DayHours?>,
) -> DayHours? {
  day = date.day_number()
  if day < db.today(tx.now) { fail calls.invalid("That day has passed.") }

  own_hours = change.over(db.own_hours.get(day))
  if own_hours is some(hours) { db.own_hours.put(day, hours) } else { db.own_hours.remove(day) }
  own_hours
}
