import tasks
import server/scenarios { TestClient }
import ./account { joined }
import ./cake { Cake }
import ./main { play }
import ./samples {
  baking_days, change_settings, cream, lemon, march, no_moves_seen, offer_of, open_bakery, ordering,
  place_order, set_hours, set_week, usual_week,
}

with scenarios

fn first_week_hours(baker: TestClient) -> List<Hours> {
  baker.send(Server.calendar.month(march(1))).days[..7].map(day => day.hours)
}

test "a date's own hours replace the usual ones until they're cleared" {
  play(() => {
    baker = open_bakery()
    set_hours(baker, march(2), 5.5)
    set_hours(baker, march(6), 0)
    expect first_week_hours(baker) == [0, 5.5, 2, 3, 4, 0, 0]
    set_hours(baker, march(6), none)
    expect first_week_hours(baker) == [0, 5.5, 2, 3, 4, 6, 0]
  })
}

test "a day's hours can be set until it has passed in the bakery's time zone" {
  play(() => {
    baker = open_bakery()
    sunday = march(1).plus_days(-1) else never
    expect set_hours(baker, sunday, 4) fails e and e.message == "That day has passed."

    // In Honolulu it's still 11 on Sunday night.
    change_settings(baker, it => { it.time_zone = "Pacific/Honolulu" })
    expect baker.send(Server.calendar.month(none)).today == sunday
    set_hours(baker, sunday, 4)
  })
}

test "a screen that's behind doesn't overwrite a day's hours" {
  play(() => {
    baker = open_bakery()
    set_hours(baker, march(2), 5)
    expect baker.send(
      Server.calendar.set_own_hours(no_moves_seen(), march(2), Edit.of(none, some(8)))
    ) fails e and e.code == "changed_elsewhere"
  })
}

// Returns each order's id, and the day of the month that it would move to.
fn moves_in(shown_before: Preview) -> List<(Text, Int)> {
  :moves(moves) = shown_before else panic("a cake is stuck")
  moves.map(move => (move.order.id, Int(move.to.day)))
}

test "a new usual week makes the moves that were shown, in every week, and showing them makes none" {
  play(() => {
    baker = open_bakery()
    set_hours(baker, march(20), 3)
    ids = [6, 6, 13, 20].map(pickup => place_order(baker, lemon, pickup))

    week = Week { ..usual_week, saturday: 2 }
    expect moves_in(baker.send(Server.calendar.preview_usual_week(week)))
      == [(ids[0], 5), (ids[1], 4), (ids[2], 12)]
    expect baking_days(baker, ids) == [6, 6, 13, 20]
    set_week(baker, week)
    expect baking_days(baker, ids) == [5, 4, 12, 20]
  })
}

test "a cake can move into the hours that another leaves behind, as was shown" {
  bun = Cake { ..lemon, name: "Bun", work: 1, days_ahead: 1 }
  play(() => {
    baker = open_bakery(cakes: [lemon, bun])
    ids = [place_order(baker, lemon, 5), place_order(baker, bun, 6)]

    week = Week { ..usual_week, friday: 1, saturday: 0 }
    expect moves_in(baker.send(Server.calendar.preview_usual_week(week)))
      == [(ids[0], 4), (ids[1], 5)]
    set_week(baker, week)
    expect baking_days(baker, ids) == [4, 5]
  })
}

test "if a day is taken off just as a cake is ordered for it, only one of those happens" {
  play(() => {
    (baker, ann) = (open_bakery(), joined("ann"))
    requests = [
      ann.new_call(ordering(offer_of(ann, cream), march(6))),
      baker.new_call(
        Server.calendar.set_own_hours(no_moves_seen(), march(6), Edit.of(none, some(0)))
      ),
    ]
    statuses = simulate(only: [], () => tasks.map_index(2, i => requests[i].send().status()))
    expect statuses.sorted() == [200, 400]
    saturday = copy baker.send(Server.calendar.month(none)).days[5]
    expect (saturday.booked, saturday.hours) == if statuses[0] == 200 { (1.5, 6) } else { (0, 0) }
  })
}
