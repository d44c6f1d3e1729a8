// The baker's list of cakes.
import calls { Edit, Seen }
import server/backend { Staff, Tx }
import ./cake { Cake }
import ./state { MenuEntry, State }

pub data ListedCake { key id: Text, cake: Cake, is_offered: Bool }

fn ListedCake.new(id: Str, entry: MenuEntry) -> ListedCake {
  ListedCake { id, cake: entry.cake, is_offered: entry.is_offered }
}

fn find_entry(db: State, id: Str) -> MenuEntry {
  db.menu.get(id) else fail calls.not_found("That cake has been deleted.")
}

export query list(_: Staff, db: State) -> List<ListedCake> {
  db.menu.all().map(row => ListedCake(row.key(), row.value()))
}

// Returns the new cake's id.
export mutation add(_: Staff, edit db: State, edit tx: Tx, cake: Cake) -> Text {
  id = tx.new_id()
  db.menu.insert(id, MenuEntry { cake })
  id
}

export mutation update(_: Staff, edit db: State, id: Text, change: Edit<Cake>) -> Cake {
  entry = find_entry(db, id)
  cake = change.over(entry.cake)
  db.menu.put(id, MenuEntry { ..entry, cake })
  cake
}

export mutation set_offered(_: Staff, edit db: State, id: Text, is_offered: Bool) {
  db.menu.put(id, MenuEntry { ..find_entry(db, id), is_offered })
}

export mutation delete(_: Staff, edit db: State, seen: Seen<ListedCake>) {
  id = seen.value.id
  seen.check_unchanged(ListedCake(id, find_entry(db, id)))
  db.menu.remove(id)
}
