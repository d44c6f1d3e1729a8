// Chooses the day on which a cake is baked.
import ./cake { Cake }
import ./days { Day }
import ./state { State }

// The brief's words: the day has enough free hours, is within the cake's freshness limit, and is no
// later than pickup.
pub spec fn suits(db: State, cake: Cake, pickup: Day, day: Day) -> Bool {
  db.booked_on(day) + cake.work <= db.hours_on(day)
    and pickup - day <= cake.days_ahead
    and day <= pickup
}

// Returns the latest day that suits the cake, from `earliest` on, or none if no day does.
pub fn baking_day(db: State, cake: Cake, pickup: Day, earliest: Int) -> Day? {
  claim if result is some(chosen) { chosen >= earliest and suits(db, cake, pickup, chosen) }
  claim every other: Day {
    if other >= earliest and suits(db, cake, pickup, other) {
      result is some(chosen) and chosen >= other
    }
  }

  for days_early in 0..=cake.days_ahead {
    day = try Day.of(pickup - days_early)
    if day >= earliest and db.has_room(day, cake.work) { return day }
  }

  none
}
