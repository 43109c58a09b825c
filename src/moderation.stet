// Moderators read every report, and remove those that are mistaken or abusive.
import calls
import server/backend { Staff }
import ../share/coverage { Square }
import ../share/test_call { TestCall }
import ./access
import ./account
import ./facts { key_of, result_of }
import ./state { Report, SquareKey, State }

// A report as a moderator saw it when they chose to remove it.
pub data SignedReport { square: Square, tester_id: Text, call: TestCall, sent_at: Moment }

pub data ListedReport { report: SignedReport, tester: Text, place: Text, carrier: Text }

// The one that was sent last is first.
export query reports(moderator: Staff, db: State) -> List<ListedReport> {
  listed = access.signed_reports(db, moderator).map((((key, tester_id), saved)) => ListedReport {
    report: SignedReport {
      square: key.square(),
      tester_id,
      call: saved.call,
      sent_at: saved.sent_at,
    },
    tester: account.name_of(db, tester_id),
    place: access.place(db, key.place_id).details.name,
    carrier: access.carrier(db, key.carrier_id).name,
  })

  listed.sorted_by(it => it.report.sent_at).reversed()
}

// Removes all of them or none. One that has already gone is no obstacle.
export mutation remove(moderator: Staff, edit db: State, seen: List<SignedReport>) {
  spec is_current = every report in seen {
    if result_of(old db, report.square, report.tester_id) is some(saved) {
      says_the_same(report, saved)
    }
  }

  claim if is_current { succeeds }
  claim if succeeds {
    every report in seen { result_of(db, report.square, report.tester_id) is none }
  }

  // No result goes unless the moderator saw that very one.
  claim every key: (SquareKey, Text) {
    db.reports.row(key) == (old db).reports.row(key) or any report in seen {
      key == (key_of(report.square), report.tester_id)
        and (old db).reports.row(key) is some(saved)
        and says_the_same(report, saved)
    }
  }

  for report in seen {
    key = (SquareKey(report.square), copy report.tester_id)
    saved = access.signed_report(db, moderator, key) else continue
    if saved.call != report.call or saved.sent_at != report.sent_at {
      fail calls.invalid("A tester has just replaced one of those results, so none were removed.")
    }

    db.reports.remove(key)
  }
}

spec fn says_the_same(seen: SignedReport, saved: Report) -> Bool {
  seen.call == saved.call and seen.sent_at == saved.sent_at
}
