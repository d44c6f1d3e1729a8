import server/scenarios { TestClient }
import ./bakery
import ./bakery_details { Bakery }
import ./main { play }
import ./samples { march, open_bakery, set_hours }

with scenarios

fn first_week_hours(baker: TestClient) -> List<Hours> {
  baker.send(Server.calendar.month(march(1))).days[..7].map(day => day.hours)
}

test "a date's own hours replace the usual ones until they're cleared" {
  play(() => {
    baker = open_bakery()
    set_hours(baker, march(2), 5.5)
    set_hours(baker, march(6), 0)
    expect first_week_hours(baker) == [0, 5.5, 2, 3, 4, 0, 0]
    set_hours(baker, march(6), none)
    expect first_week_hours(baker) == [0, 5.5, 2, 3, 4, 6, 0]
  })
}

test "a day's hours can be set until it has passed in the bakery's time zone" {
  play(() => {
    baker = open_bakery()
    sunday = march(1).plus_days(-1) else never
    expect set_hours(baker, sunday, 4) fails e and e.message == "That day has passed."

    // In Honolulu it's still 11 on Sunday night.
    _ = baker.send(
      Server.bakery.update(Edit.of(Bakery {}, Bakery { time_zone: "Pacific/Honolulu" }))
    )
    expect baker.send(Server.calendar.month(none)).today == sunday
    set_hours(baker, sunday, 4)
  })
}

test "a screen that's behind doesn't overwrite a day's hours" {
  play(() => {
    baker = open_bakery()
    set_hours(baker, march(2), 5)
    expect baker.send(Server.calendar.set_own_hours(march(2), Edit.of(none, some(8)))) fails e
      and e.code == "changed_elsewhere"
  })
}
