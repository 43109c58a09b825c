// These call the server directly, as anyone could.
import tasks
import server/scenarios { TestClient, anonymous, kill, start, wait }
import ../share/coverage { Setting, square_at }
import ./account { joined, signed_in }
import ./carriers
import ./main { play }
import ./moderation
import ./helpers/lists { add_place, set_carrier_retired, set_place_retired }
import ./helpers/results { report, reporting }
import ./helpers/small_town { small_town }

with scenarios

fn library_square() -> Square {
  town = small_town()
  square_at(town.library, :indoors, town.summit)
}

// Returns how many calls worked and how many failed.
fn counts(reader: TestClient, square: Square) -> (Int, Int) {
  tally = reader.send(Server.reports.in_square(square)).tally
  (tally.worked, tally.failed)
}

test "only each tester's latest result counts, even after a restart" {
  play(() => {
    (square, ann, bo) = (library_square(), joined("ann"), joined("bo"))
    for _ in 0..3 { report(ann, square, :worked) }
    expect counts(ann, square) == (1, 0)
    report(bo, square, :failed)
    expect counts(ann, square) == (1, 1)
    kill()
    start([])
    report(ann, square, :failed)
    expect counts(ann, square) == (0, 2)
  })
}

test "a result counts in its own square and no other" {
  play(() => {
    (town, ann) = (small_town(), joined("ann"))
    report(ann, square_at(town.library, :indoors, town.summit), :worked)
    expect counts(ann, square_at(town.library, :outdoors, town.summit)) == (0, 0)
    expect counts(ann, square_at(town.library, :indoors, town.prairie)) == (0, 0)
    expect counts(ann, square_at(town.school, :indoors, town.summit)) == (0, 0)
  })
}

test "a test's day has to be in the last year, and no earlier than the tester's last" {
  play(() => {
    (square, ann) = (library_square(), joined("ann"))
    for day in ["2027-03-02", "9999-12-31"] {
      expect report(ann, square, :worked, day) fails e and e.message == "That day hasn't come yet."
    }

    for day in ["2026-02-28", "0027-03-01"] {
      expect report(ann, square, :worked, day) fails e and e.message.contains("over a year ago")
    }

    report(ann, square, :worked, "2026-03-01")
    report(ann, square, :failed, "2027-02-01")
    expect report(ann, square, :worked, "2027-01-31") fails e
      and e.message.contains("only your latest counts")
    expect counts(ann, square) == (0, 1)

    wait(1h)  // It's now March 2 in Kiribati.
    report(ann, square, :worked, "2027-03-02")
  })
}

test "a report or a withdrawal that arrives late doesn't undo a newer report" {
  play(() => {
    (square, ann) = (library_square(), joined("ann"))
    report(ann, square, :failed)
    seen = Seen.of(ann.send(Server.reports.in_square(square)).mine)
    late_report = reporting(ann, square, :worked)
    wait(1s)
    report(ann, square, :failed)
    expect ann.send(late_report) fails e and e.message == changed_elsewhere
    expect ann.send(Server.reports.withdraw(square, seen)) fails e
      and e.message == changed_elsewhere
    expect counts(ann, square) == (0, 1)
  })
}

test "a withdrawal removes only the caller's result, and brings no older one back" {
  play(() => {
    (square, ann, bo) = (library_square(), joined("ann"), joined("bo"))
    report(ann, square, :worked)
    report(ann, square, :failed)
    withdrawal =
      Server.reports.withdraw(square, Seen.of(ann.send(Server.reports.in_square(square)).mine))
    bo.send(withdrawal)
    expect counts(ann, square) == (0, 1)
    ann.send(withdrawal)
    expect counts(ann, square) == (0, 0)
  })
}

test "three testers who each report twice at the same time are each counted once" {
  play(() => {
    square = library_square()
    testers = ["ann", "bo", "cy"].map(name => joined(name))
    call = reporting(testers[0], square, :worked)
    simulate(only: [], () => {
      replies = tasks.map_index(6, i => testers[i % 3].post_call(call))
      expect replies.count(reply => reply.status() == 200) == 3
    })

    expect counts(testers[0], square) == (3, 0)
  })
}

test "a report that's sent again after a crash or a disk fault counts once" {
  play(() => {
    (square, ann) = (library_square(), joined("ann"))
    (call, retrying) = (reporting(ann, square, :failed), ann.with_header("idempotency-key", "k1"))
    _ = simulate(() => retrying.post_call(call))
    retrying.send(call)
    expect counts(ann, square) == (0, 1)
  })
}

test "a report is refused from a visitor, or for a square that isn't listed" {
  play(() => {
    (town, ann) = (small_town(), joined("ann"))
    square = square_at(town.library, :indoors, town.summit)
    call = reporting(ann, square, :worked)
    expect anonymous().send(call) fails e and e.kind is :signed_out
    expect anonymous().send(Server.reports.in_square(square)) fails e and e.kind is :signed_out
    set_carrier_retired(town.admin, town.summit, true)
    expect ann.send(call) fails e and e.message == "That carrier is no longer listed."
    set_place_retired(town.admin, town.library, true)
    expect ann.send(call) fails e and e.message == "That spot is no longer listed."
  })
}

test "in one day, one person can list 100 places and 6 carriers, and report every square" {
  set_time_limit(5m)
  play(() => {
    admin = signed_in("admin")
    carrier_ids = List.filled_by(6, i => admin.send(Server.carriers.add("Carrier {i}")))
    call = TestCall { outcome: :worked, day: time.date(Clock.now()) }
    for number in 0..100 {
      place_id = add_place(admin, "Farm {number}")
      for setting in Setting.all {
        for carrier_id in carrier_ids {
          square = square_at(place_id, setting, carrier_id)
          admin.send(Server.reports.send(square, Seen.of(none), call))
        }
      }
    }

    expect admin.send(Server.moderation.reports()).size == 1_200
  })
}
