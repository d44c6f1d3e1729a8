import ./days { DayHours, date_of }
import ./samples { cream, lemon, march, usual_week }

// Takes and returns days of March. Wednesday the 3rd to Saturday the 6th have 2, 3, 4 and 6 hours.
fn chosen(cake: Cake, pickup: Int, booked: [(Int, DayHours)] = [], earliest: Int = 1) -> Int? {
  var db = State { usual_week }
  for (day, hours) in booked { db.booked.put(march(day).day_number(), hours) }
  date_of(try baking_day(db, cake, march(pickup).day_number(), march(earliest).day_number())).day
}

test "a cake is baked on its pickup day if it fits, even exactly" {
  expect chosen(lemon, 6) == 6
  expect chosen(lemon, 6, booked: [(6, 3)]) == 6
}

test "a cake reaches back from a day that's full or off" {
  expect chosen(lemon, 6, booked: [(6, 3.01)]) == 5
  expect chosen(lemon, 6, booked: [(6, 6), (5, 4)]) == 4
  expect chosen(lemon, 8) == 6
}

test "a cake doesn't reach back further than it keeps" {
  expect chosen(lemon, 7, booked: [(6, 6), (5, 4)]) is none
  expect chosen(lemon, 9) is none
  expect chosen(cream, 7) is none
}

test "a cake isn't split over days that each have some of its hours" {
  expect chosen(lemon, 6, booked: [(6, 4), (5, 2), (4, 1)]) is none
}

test "a cake doesn't reach back past the earliest day" {
  expect chosen(lemon, 6, booked: [(6, 6)], earliest: 5) == 5
  expect chosen(lemon, 6, booked: [(6, 6)], earliest: 6) is none
  expect chosen(lemon, 6, earliest: 7) is none
}

test "the ends of the calendar are handled" {
  expect baking_day(State {}, lemon, each(-719_528, 2_932_896), -1_000_000) is none
}
