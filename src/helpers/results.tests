// Reporting and withdrawing test calls.
import calls { ExportCall, Seen }
import time
import server/scenarios { TestClient }
import ../../share/coverage { Outcome, Square }
import ../../share/test_call { TestCall }
import ../reports

// Returns the call that `tester`'s page would make now.
pub fn reporting(
  tester: TestClient,
  square: Square,
  outcome: Outcome,
  day: Str = "2027-03-01",
  note: Str = "",
) -> ExportCall<()> {
  seen = Seen.of(tester.send(Server.reports.in_square(square)).mine)
  Server.reports.send(square, seen, TestCall {
    outcome,
    day: time.Date.parse(day) else never,
    note,
  })
}

pub fn report(
  tester: TestClient,
  square: Square,
  outcome: Outcome,
  day: Str = "2027-03-01",
  note: Str = "",
) {
  tester.send(reporting(tester, square, outcome, day, note))
}

pub fn withdraw_result(tester: TestClient, square: Square) {
  seen = Seen.of(tester.send(Server.reports.in_square(square)).mine)
  tester.send(Server.reports.withdraw(square, seen))
}
