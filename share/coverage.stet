// The squares of the grid, and how the results in one decide its status.

pub table Setting | label: Str {
  indoors         | "Indoors"
  outdoors        | "Outdoors"
}

pub data Spot { place_id: Text, setting: Setting }

// One square of the grid, which is what a test call is about.
pub data Square { spot: Spot, carrier_id: Text }

pub fn square_at(place_id: Str, setting: Setting, carrier_id: Str) -> Square {
  Square { spot: Spot { place_id, setting }, carrier_id }
}

pub table Outcome | label: Str {
  worked          | "Worked"
  failed          | "Failed"
}

pub table Status | label: Str {
  working        | "Working"
  failing        | "Failing"
  disputed       | "Disputed"
  untested       | "Untested"
}

// How many testers' latest calls worked in a square, and how many failed.
pub data Tally { worked: Size = 0, failed: Size = 0 }

pub fn tally_of(outcomes: [Outcome]) -> Tally {
  claim (result.status() is :untested) == outcomes.is_empty()
  claim (result.status() is :working) == (outcomes.has(:worked) and not outcomes.has(:failed))
  claim (result.status() is :failing) == (outcomes.has(:failed) and not outcomes.has(:worked))
  claim (result.status() is :disputed) == (outcomes.has(:worked) and outcomes.has(:failed))

  Tally {
    worked: outcomes.count(outcome => outcome is :worked),
    failed: outcomes.count(outcome => outcome is :failed),
  }
}

pub fn Tally.status(self) -> Status {
  status_when(any_worked: @worked > 0, any_failed: @failed > 0)
}

table status_when(any_worked: Bool, any_failed: Bool) -> Status {
  true  | false => :working
  false | true  => :failing
  true  | true  => :disputed
  false | false => :untested
}

expect tally_of([]).status() is :untested
expect tally_of([:worked, :failed, :worked]) == Tally { worked: 2, failed: 1 }
expect Tally { worked: 9, failed: 1 }.status() is :disputed
