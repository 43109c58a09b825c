// Who may see what. Queries and mutations get their rows from these functions, and don't test the
// user themselves.
import calls
import unicode
import server/backend { Staff, User }
import server/private_rows
import ../share/coverage { Square, Tally, tally_of }
import ./state { Carrier, Place, Report, SquareKey, State, Week }

// ## The town

// Anyone may see the places. They come in order of name, each with its id.
pub fn places(db: State) -> List<(Text, Place)> {
  db.places.all().to_list().sorted_by(((_, place)) => unicode.name_key(place.details.name))
}

pub fn listed_places(db: State) -> List<(Text, Place)> {
  places(db).filter(((_, place)) => not place.is_retired)
}

pub fn place(db: State, id: Str) -> Place {
  db.places.get(id) else fail calls.not_found("There's no such place.")
}

// Anyone may see the carriers too.
pub fn carriers(db: State) -> List<(Text, Carrier)> {
  db.carriers.all().to_list().sorted_by(((_, carrier)) => unicode.name_key(carrier.name))
}

pub fn listed_carriers(db: State) -> List<(Text, Carrier)> {
  carriers(db).filter(((_, carrier)) => not carrier.is_retired)
}

pub fn carrier(db: State, id: Str) -> Carrier {
  db.carriers.get(id) else fail calls.not_found("There's no such carrier.")
}

// ## Reports

// Anyone may see how many calls worked and failed.
pub fn tally(db: State, square: Square) -> Tally {
  tally_of(db.reports.all().under(SquareKey(square)).values().map(report => report.call.outcome))
}

pub fn own_report(db: State, user: User, square: Square) -> Report? {
  db.reports.get((SquareKey(square), user.id))
}

// These come without names, since where someone tests hints at where they spend the week.
pub fn neighbors_reports(db: State, user: User, square: Square) -> List<Report> {
  rows = db.reports.all().under(SquareKey(square)).to_list()
  rows.filter_map((((_, tester_id), report)) => if tester_id != user.id {
    some(copy report)
  } else {
    none
  })
}

// Only a moderator gets reports with their keys, which say who sent them.
pub fn signed_reports(db: State, _: Staff) -> List<((SquareKey, Text), Report)> {
  db.reports.all().to_list()
}

pub fn signed_report(db: State, _: Staff, key: (SquareKey, Text)) -> Report? { db.reports.get(key) }

// ## Weeks

// No role gives anyone a way into another's week.
pub fn own_week(db: State, user: User) -> Week {
  claim if db.weeks.row(user.id)?.owner != user.id { result.hours.size == 0 }

  stored = db.weeks.get(user.id) else return Week {}
  stored.read(private_rows.read_as(user.id)) else Week {}
}
