// The phone carriers, which moderators look after.
import calls { Edit, Seen }
import unicode
import server/backend { Staff, Tx }
import ./access
import ./state { State }

pub type CarrierName = state.CarrierName

pub data Carrier { key id: Text, name: CarrierName, is_retired: Bool }

fn shown(id: Str, saved: state.Carrier) -> Carrier {
  Carrier { id, name: saved.name, is_retired: saved.is_retired }
}

export query list(_: Staff, db: State) -> List<Carrier> {
  access.carriers(db).map(((id, saved)) => shown(id, saved))
}

export mutation add(_: Staff, edit db: State, edit tx: Tx, name: CarrierName) -> Text {
  id = tx.new_id()
  check_name_is_free(db, id, name)
  db.carriers.insert(id, state.Carrier { name })
  id
}

export mutation rename(
  _: Staff,
  edit db: State,
  id: Text,
  change: Edit<CarrierName>,
) -> CarrierName {
  saved = access.carrier(db, id)
  name = change.over(saved.name)
  check_name_is_free(db, id, name)
  db.carriers.put(id, state.Carrier { ..saved, name })
  name
}

export mutation set_retired(_: Staff, edit db: State, seen: Seen<Carrier>, is_retired: Bool) {
  id = seen.value.id
  saved = access.carrier(db, id)
  seen.check_unchanged(shown(id, saved))
  db.carriers.put(id, state.Carrier { ..saved, is_retired })
}

fn check_name_is_free(db: State, id: Str, name: Str) {
  (holder_id, holder) = db.carriers.find(it => it.name, unicode.name_key(name)) else return
  if holder_id == id { return }
  if holder.is_retired {
    fail calls.invalid("A retired carrier has that name. You can restore it.")
  }

  fail calls.invalid("That carrier is already listed.")
}
