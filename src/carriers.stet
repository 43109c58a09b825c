// The phone carriers, which moderators look after.
import calls { Edit, Seen }
import server/backend { Staff, Tx }
import ./access
import ./listing { check_new_name }
import ./state { State }

pub type CarrierName = state.CarrierName

pub data Carrier { key id: Text, name: CarrierName, is_retired: Bool, revision: Size }

fn shown(id: Str, saved: state.Carrier) -> Carrier {
  Carrier { id, name: saved.name, is_retired: saved.is_retired, revision: saved.revision }
}

export query list(_: Staff, db: State) -> List<Carrier> {
  access.carriers(db).map(((id, saved)) => shown(id, saved))
}

export mutation add(_: Staff, edit db: State, edit tx: Tx, name: CarrierName) -> Text {
  id = tx.new_id()
  check_new_name(db, :carrier(id), name)
  db.carriers.insert(id, state.Carrier { name })
  id
}

export mutation rename(
  _: Staff,
  edit db: State,
  id: Text,
  change: Edit<CarrierName>,
) -> CarrierName {
  saved = access.carrier(db, id)
  name = change.over(saved.name)
  if name == saved.name { return name }
  check_new_name(db, :carrier(id), name)
  db.carriers.put(id, state.Carrier { ..saved, name, revision: saved.revision + 1 })
  name
}

export mutation set_retired(_: Staff, edit db: State, seen: Seen<Carrier>, is_retired: Bool) {
  // Only the one that the moderator saw changes, and only if it's still as they saw it.
  claim every other: Text {
    other == seen.value.id or identical(db.carriers.row(other), (old db).carriers.row(other))
  }

  claim identical(db.places, (old db).places) and identical(db.reports, (old db).reports)
  claim succeeds
    == ((old db).carriers.row(seen.value.id) is some(was)
      and was.name == seen.value.name
      and was.is_retired == seen.value.is_retired
      and was.revision == seen.value.revision)
  claim if succeeds {
    db.carriers.row(seen.value.id) is some(now)
      and now.name == seen.value.name
      and now.is_retired == is_retired
      and now.revision > seen.value.revision
  }

  id = seen.value.id
  saved = access.carrier(db, id)
  seen.check_unchanged(shown(id, saved))
  db.carriers.put(id, state.Carrier { ..saved, is_retired, revision: saved.revision + 1 })
}
