// Reading and changing the bakery's settings.
import calls { Edit }
import tzdata
import server/backend { Staff }
import ./bakery_details { Bakery }
import ./days { Week }
import ./state { State }

export query details(_: Staff, db: State) -> Bakery { db.bakery }

pub data Setup { has_details: Bool, has_cakes: Bool, has_hours: Bool }

export query setup(_: Staff, db: State) -> Setup {
  Setup {
    has_details: not db.bakery.directions.is_blank(),
    has_cakes: db.menu.size() > 0,
    has_hours: db.usual_week != Week {} or db.own_hours.size() > 0,
  }
}

export query time_zones(_: Staff) -> List<Text> { tzdata.names() }

// allow(mass-assignment): a baker may set every field.
export mutation update(_: Staff, edit db: State, change: Edit<Bakery>) -> Bakery {
  bakery = change.over(db.bakery)
  if tzdata.load(bakery.time_zone) is none {
    fail calls.invalid("Choose a time zone from the list.", field: "time_zone")
  }

  db.bakery = bakery
  bakery
}
