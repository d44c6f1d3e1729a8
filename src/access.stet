// Who may see and do what. Queries and mutations get their rows from these functions, and don't
// test the user themselves. An export that's only for bakers takes `Staff` instead.
import ./cake { Cake }
import ./state { State }

// The cakes that anyone may see and order, with their ids.
pub fn offered_cakes(db: State) -> List<(Text, Cake)> {
  db.menu.all()
    .to_list()
    .filter_map(((id, entry)) => if entry.is_offered { (id, entry.cake) } else { none })
}
