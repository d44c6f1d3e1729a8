import server/scenarios { wait }
import ./account { joined }
import ./cake { Cake }
import ./days { Week }
import ./main { play }
import ./samples {
  FullSaturday, baking_days, cream, full_saturday, lemon, march, open_bakery, place_order, press,
  set_hours, set_week, usual_week,
}
import ./calendar

test "cutting a day moves its later order, which stays put when the hours return" with scenarios {
  play(() => {
    (baker, ann) = (open_bakery(), joined("ann"))
    ids = [lemon, lemon].map(cake => place_order(ann, cake, 6))
    set_hours(baker, march(6), 5)
    expect baking_days(ann, ids) == [6, 5]
    set_hours(baker, march(6), none)
    expect baking_days(ann, ids) == [6, 5]

    // With Friday off, the latest day that has room is Saturday again.
    set_hours(baker, march(5), 0)
    expect baking_days(ann, ids) == [6, 6]
  })
}

test "a cake that has to be made on the day keeps its place over one that can move" with scenarios {
  play(() => {
    (baker, ann) = (open_bakery(), joined("ann"))
    ids = [lemon, cream].map(cake => place_order(ann, cake, 6))
    set_hours(baker, march(6), 3)
    expect baking_days(ann, ids) == [5, 6]
  })
}

test "a shorter usual week moves cakes in every week" with scenarios {
  play(() => {
    (baker, ann) = (open_bakery(), joined("ann"))
    ids = [6, 13].map(pickup => place_order(ann, lemon, pickup))
    set_week(baker, Week { ..usual_week, saturday: 0 })
    expect baking_days(ann, ids) == [5, 12]
  })
}

test "if one cake has nowhere to go, no hours are cut and no cake moves" with scenarios {
  play(() => {
    (baker, ann) = (open_bakery(), joined("ann"))
    ids = [lemon, lemon].map(cake => place_order(ann, cake, 7))
    expect set_hours(baker, march(6), 0) fails e
      and e.message.starts_with("Lemon on Saturday, March 6 would no longer fit")
    expect baking_days(ann, ids) == [6, 6]
    expect baker.send(Server.calendar.month(none)).days[5].hours == 6
  })
}

const is_kept_on_saturday = "Lemon on Saturday, March 6 is kept on that day. Let it move first."

test "a kept cake gets its hours first, and stops a cut even after ready is undone" with scenarios {
  play(() => {
    FullSaturday { baker, anns, bos, .. } = full_saturday()
    press(baker, bos, :keep)
    set_hours(baker, march(6), 3)
    expect baking_days(baker, [anns, bos]) == [5, 6]
    expect set_hours(baker, march(6), 0) fails e and e.message == is_kept_on_saturday
    expect baking_days(baker, [anns, bos]) == [5, 6]
    expect baker.send(Server.calendar.month(none)).days[5].hours == 3

    wait(72h)
    press(baker, bos, :mark_ready)
    expect baker.send(Server.calendar.preview_own_hours(march(6), 0)) == :moves([])
    press(baker, bos, :undo)
    expect set_hours(baker, march(6), 0) fails e and e.message == is_kept_on_saturday

    press(baker, bos, :let_move)
    set_hours(baker, march(6), 0)
    expect baking_days(baker, [anns, bos]) == [5, 4]

    // Once it's baked on its own day, letting it move wouldn't help.
    press(baker, bos, :keep)
    press(baker, bos, :mark_ready)
    expect baker.send(Server.calendar.preview_own_hours(march(4), 0)) is :stuck(:baked(_))
    expect set_hours(baker, march(4), 0) fails e and e.message.contains("already baked")
  })
}

test "a kept cake comes after a baked one, and before one that keeps less long" with scenarios {
  play(() => {
    baker = open_bakery()
    ids = [cream, lemon].map(cake => place_order(baker, cake, 6))
    press(baker, ids[1], :keep)
    week = Week { ..usual_week, saturday: 3 }
    expect set_week(baker, week) fails e and e.message.starts_with("Cream on Saturday, March 6")

    wait(120h)
    press(baker, ids[0], :mark_ready)
    expect set_week(baker, week) fails e and e.message == is_kept_on_saturday
  })
}

type Small = Int where 0 <= it <= 4
data Wish { work: Small, days_ahead: Small, pickup: Small }

test "after any cut, every cake fits, and each that moved had to" (
  wishes: List<Wish>,
  cuts: List<(Small, Small)>,
) {
  var db = State {}
  for day in 0..=8 { db.own_hours.put(day, 8) }
  for i, wish in wishes[..min(wishes.size, 10)] {
    (cake, pickup) = (
      Cake { ..lemon, work: Hours.units(100 + wish.work * 100), days_ahead: wish.days_ahead },
      wish.pickup + 4,
    )
    baking_day = schedule.baking_day(db, cake, pickup, 0) else continue
    booking.put_in(edit db, "{i}", Order {
      customer_id: "",
      placed_at: Moment.epoch(),
      cake_id: "",
      cake,
      currency: "",
      pickup,
      baking_day,
    })
  }

  before = copy db
  for (day, hours) in cuts[..min(cuts.size, 2)] {
    db.own_hours.put(day + 4, Hours.units(hours * 150))
  }

  moved = refit(edit db, 0) catch stuck {
    expect before.booked_on(stuck.order.baking_day) > db.hours_on(stuck.order.baking_day)
    return
  }

  for day in 0..=8 {
    work = db.orders.all()
      .values()
      .filter(order => order.baking_day == day)
      .sum(order => order.hours_held())
    expect work == db.booked_on(day) and work <= db.hours_on(day)
  }

  for (id, was) in before.orders.all().to_list() {
    order = db.orders.get(id) else panic("an order was lost")
    expect moved.has(id) == (order.baking_day != was.baking_day)
    if moved.has(id) {
      expect db.has_no_later_day(order) and not db.has_room(was.baking_day, was.cake.work)
    }
  }
}
