// Reading and changing the bakery's settings.
import calls { Edit }
import tzdata
import server/backend { Staff, Tx }
import ./bakery_details { Bakery }
import ./days { Week, day_text }
import ./state { State }

export query details(_: Staff, db: State) -> Bakery { db.bakery }

pub data Setup { has_details: Bool, has_cakes: Bool, has_hours: Bool }

export query setup(_: Staff, db: State) -> Setup {
  Setup {
    has_details: not db.bakery.directions.is_blank(),
    has_cakes: db.menu.size() > 0,
    has_hours: db.usual_week != Week {} or db.own_hours.size() > 0,
  }
}

export query time_zones(_: Staff) -> List<Text> { tzdata.names() }

// allow(mass-assignment): a baker may set every field.
export mutation update(_: Staff, edit db: State, edit tx: Tx, change: Edit<Bakery>) -> Bakery {
  bakery = change.over(db.bakery)
  if tzdata.load(bakery.time_zone) is none {
    fail calls.invalid("Choose a time zone from the list.", field: "time_zone")
  }

  is_new_zone = bakery.time_zone != db.bakery.time_zone
  db.bakery = bakery

  // It may still be yesterday there, and a shorter usual week doesn't move yesterday's cakes.
  if is_new_zone and db.overbooked_days(db.today(tx.now)).first() is some(day) {
    fail calls.invalid(
      "{day_text(day)} isn't over there, and has more work than hours. Try again when it is.",
      field: "time_zone",
    )
  }

  bakery
}
