// The phone carriers, which moderators look after.
import calls { Edit, Seen }
import server/backend { Staff, Tx }
import ./access
import ./naming
import ./state { State }

pub type CarrierName = state.CarrierName

pub data Carrier { key id: Text, name: CarrierName, is_retired: Bool, revision: Size }

fn shown(id: Str, saved: state.Carrier) -> Carrier {
  Carrier { id, name: saved.name, is_retired: saved.is_retired, revision: saved.revision }
}

export query list(_: Staff, db: State) -> List<Carrier> {
  access.carriers(db).map(((id, saved)) => shown(id, saved))
}

export mutation add(_: Staff, edit db: State, edit tx: Tx, name: CarrierName) -> Text {
  id = tx.new_id()
  check_new_name(db, id, name)
  db.carriers.insert(id, state.Carrier { name })
  id
}

export mutation rename(
  _: Staff,
  edit db: State,
  id: Text,
  change: Edit<CarrierName>,
) -> CarrierName {
  saved = access.carrier(db, id)
  name = change.over(saved.name)
  if name == saved.name { return name }
  check_new_name(db, id, name)
  db.carriers.put(id, state.Carrier { ..saved, name, revision: saved.revision + 1 })
  name
}

export mutation set_retired(_: Staff, edit db: State, seen: Seen<Carrier>, is_retired: Bool) {
  id = seen.value.id
  saved = access.carrier(db, id)
  seen.check_unchanged(shown(id, saved))
  db.carriers.put(id, state.Carrier { ..saved, is_retired, revision: saved.revision + 1 })
}

fn check_new_name(db: State, id: Str, name: Str) {
  naming.check_is_readable(name)
  holders = db.carriers.all_with_key(it => it.name_key, naming.key(name)).to_list()
  twins = holders.filter(((holder_id, _)) => holder_id != id)
  if twins.is_empty() { return }
  if twins.all(((_, twin)) => twin.is_retired) {
    fail calls.invalid("A retired carrier has that name. You can restore it.")
  }

  fail calls.invalid("That carrier is already listed.")
}
