// Which carriers a resident compares. `outlook.mine` shows their choice.
import server/backend { User }
import ./access
import ./facts { week_of }
import ./state { State, Week }

// The carrier may be retired, since the choice outlasts that.
export mutation set(user: User, edit db: State, carrier_id: Text, is_ticked: Bool) {
  spec before = week_of(old db, user.id)
  claim succeeds == ((old db).carriers.row(carrier_id) is not none)
  claim if succeeds {
    every id: Text {
      week_of(db, user.id).unticked.has(id)
        == if id == carrier_id { not is_ticked } else { before.unticked.has(id) }
    }
  }

  // The harm: no hours and no results are lost with a tick.
  claim identical(before, Week { ..week_of(db, user.id), unticked: before.unticked })
  claim identical(db.reports, (old db).reports)

  _ = access.carrier(db, carrier_id)
  var week = access.own_week(db, user)
  if is_ticked {
    _ = week.unticked.swap_remove(carrier_id)
  } else {
    _ = week.unticked.add(carrier_id)
  }

  access.save_own_week(edit db, user, week)
}
