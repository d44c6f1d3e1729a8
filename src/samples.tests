// What the tests share. A scene starts on Monday, March 1, 2027, just after 09:00 UTC.
import calls { Edit }
import time { Date }
import server/scenarios { TestClient }
import ./account { signed_in }
import ./cake { Cake }
import ./calendar
import ./days { DayHours, Week }
import ./menu

pub const lemon = Cake { name: "Lemon", look: :lemon, price: 30, work: 3, days_ahead: 2 }
pub const cream = Cake { name: "Cream", price: 24.50, work: 1.5, days_ahead: 0 }

pub const usual_week = Week { wednesday: 2, thursday: 3, friday: 4, saturday: 6 }

// The 1st is a Monday, so the 6th is the first Saturday.
pub fn march(day: Int) -> Date { Date.of(2027, 3, day) else panic("March has no such day") }

// Puts both cakes on the menu, enters the usual week, and returns the baker.
pub fn open_bakery() -> TestClient {
  baker = signed_in("admin")
  for cake in [lemon, cream] { _ = baker.send(Server.menu.add(cake)) }
  _ = baker.send(Server.calendar.set_usual_week(Edit.of(Week {}, usual_week)))
  baker
}

pub fn set_hours(baker: TestClient, date: Date, hours: DayHours?) {
  was = baker.send(Server.calendar.month(date)).days[date.day - 1].own_hours
  _ = baker.send(Server.calendar.set_own_hours(date, Edit.of(was, hours)))
}
