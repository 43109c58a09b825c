// What the server saves, and the rules that it follows. Rows are held in memory, and each change is
// synced to a log on disk before the reply is sent.
import unicode
import server/members
import server/private_rows { Private }
import server/saved_state
import server/store
import ../share/coverage { Setting, Spot, Square }
import ../share/hours { Hours, SpotHours, whole_week }
import ../share/place { PlaceDetails, PlaceName, max_own_places }
import ../share/test_call { TestCall, has_begun }
import ./naming
import ./roles { Role }

// A form shows the message that follows each `where`.
pub type UserName = Text
  where not it.is_blank() and it.char_count() <= 100, "Enter a name of up to 100 characters."

// `revision` counts its changes, so that a late decision is refused even if they've been undone.
pub data Place { details: PlaceDetails, is_retired: Bool = false, revision: Size = 0 }

// This isn't unique, or a town that already has twins wouldn't open. `State.rules` stops new ones.
pub data PlaceIndexes { name_key: store.Index<Text> }

pub PlaceIndexes is store.Indexes<Text, Place> {
  fn add_keys(edit self, _id: Text, place: Place) { @name_key.add(naming.key(place.details.name)) }
}

pub type CarrierName = Text
  where not unicode.trim(it).is_empty() and it.char_count() <= 30,
    "Enter a name of up to 30 characters."

pub data Carrier { name: CarrierName, is_retired: Bool = false, revision: Size = 0 }

pub data CarrierIndexes { name_key: store.Index<Text> }

pub CarrierIndexes is store.Indexes<Text, Carrier> {
  fn add_keys(edit self, _id: Text, carrier: Carrier) { @name_key.add(naming.key(carrier.name)) }
}

pub data Report { call: TestCall, sent_at: Moment }

// A Square as a key, which can't hold a variant.
pub data SquareKey { place_id: Text, is_indoors: Bool, carrier_id: Text }

pub SquareKey is Ordered

pub fn SquareKey.new(square: Square) -> SquareKey {
  claim result.square() == square

  Square { spot, carrier_id } = square
  SquareKey { place_id: spot.place_id, is_indoors: spot.setting is :indoors, carrier_id }
}

pub fn SquareKey.square(self) -> Square {
  spot = Spot { place_id: @place_id, setting: if @is_indoors { :indoors } else { :outdoors } }
  Square { spot, carrier_id: @carrier_id }
}

// Its results are kept inside it, and so can't reach the grid, or outlast it.
pub data OwnPlace {
  name: PlaceName,
  is_outdoors_only: Bool,
  results: Map<(Setting, Text), Report> = Map(),  // The text is a carrier's id.
}

pub fn OwnPlace.details(self) -> PlaceDetails {
  PlaceDetails { name: @name, is_outdoors_only: @is_outdoors_only }
}

pub fn OwnPlace.result_in(self, square: Square) -> Report? {
  @results.get((square.spot.setting, square.carrier_id))
}

// All that's private to one resident.
pub data Week {
  hours: Map<Spot, SpotHours> = Map(),
  unticked: Set<Text> = Set(),  // Carriers' ids. Any other is ticked, so a new one begins that way.
  places: Map<Text, OwnPlace> = Map(),  // by id, in the order that they were added
  places_added: Size = 0,  // This counts deleted ones too, so that their ids aren't used again.
} where total_of(hours) <= whole_week and places.size <= max_own_places

pub fn total_of(hours: Map<Spot, SpotHours>) -> Hours {
  Hours.units(hours.values().sum(it => it.units))
}

pub type State {
  // By user id. Show these to others, and not email addresses.
  pub names: store.Table<Text, UserName> = store.Table(),

  // By user id, the id of whoever last invited them. Earlier releases didn't record that.
  pub inviters: store.Table<Text, Text> = store.Table(),

  // These are by their own ids.
  pub places: store.Table<Text, Place, store.InMemory, PlaceIndexes> = store.Table(),
  pub carriers: store.Table<Text, Carrier, store.InMemory, CarrierIndexes> = store.Table(),

  // The key ends with the tester's id, so there's no room for anyone to be counted twice.
  pub reports: store.Table<(SquareKey, Text), Report> = store.Table(),

  // By user id. This isn't `pub`, since even a count of its rows says who has entered hours.
  weeks: store.Table<Text, Private<Week>> = store.Table(),
}

pub State is store.Tables

// src/main.stet says who may call this.
pub fn State.sealed_week(self, user_id: Str) -> Private<Week>? { @weeks.get(user_id) }

pub fn State.put_week(edit self, user_id: Str, week: Private<Week>) { @weeks.put(user_id, week) }

pub fn State.lists_spot(self, spot: Spot) -> Bool {
  place = @places.get(spot.place_id) else return false
  not place.is_retired and place.details.has(spot.setting)
}

pub fn State.lists_carrier(self, id: Str) -> Bool {
  @carriers.get(id) is some(carrier) and not carrier.is_retired
}

pub const database = saved_state.Database<State>.new()

// Users sign in with an email address that they've shown is theirs. Their session is in a cookie.
pub const store_options: saved_state.Options = saved_state.Options {
  members: members.Options {
    token_transport: :cookie,
    names: :confirmed_emails,
    // So that an admin who leaves can be removed by another. Any admin can then demote or disable
    // the rest, so say that in your README.
    top_role: Role.admin.rank(),
  },
  // Each change's reply is kept for a day, so this is how many changes an account may make in one.
  // It's enough to report every square of 100 places and 6 carriers.
  max_idempotency_keys_per_caller: 2_000,
}

pub State is saved_state.Stored {
  keeps_members = true
  keeps_jobs = true
  staff_role = Role.moderator.rank()  // The lowest rank for an export that takes `Staff`.

  // This runs after every change, whichever mutation or job made it. If a rule is broken,
  // nothing is saved. Each `proved require` also proves that no mutation ever breaks its rule.
  fn rules(before: State, after: State, edit tx: saved_state.Tx) {
    State { names, inviters, places, carriers, reports, weeks } = after
    is_moderator = tx.role >= Role.moderator.rank()

    only_own_name = names.all_changes(before.names, (member_id, _, _) => member_id == tx.user_id)
    tx.guard_rule("only a moderator can set someone else's name", only_own_name or is_moderator)

    sent_in_own_name = inviters.all_changes(before.inviters, (_, _, inviter_id) => {
      is_moderator and (inviter_id is none or inviter_id == tx.user_id)
    })

    kept_inviters = tx.keeps_rule(
      "an invitation is in its sender's name, and only a moderator changes that",
      sent_in_own_name,
    )
    proved require kept_inviters

    town_is_moderated = places.all_changes(
      before.places,
      (_, _, place) => is_moderator and place is not none,
    )
      and carriers.all_changes(
        before.carriers,
        (_, _, carrier) => is_moderator and carrier is not none,
      )
    kept_town = tx.keeps_rule(
      "only a moderator changes the town's lists, and never deletes from them",
      town_is_moderated,
    )
    proved require kept_town

    // Older rows may be twins, or have unreadable names, so this only tests a name as it's given.
    new_names_are_clear = places.all_new_values(
      before.places,
      place => place.details.name,
      name => naming.is_readable(name)
        and places.count_by(it => it.name_key, naming.key(name)) <= 1,
    )
      and carriers.all_new_values(
        before.carriers,
        carrier => carrier.name,
        name => naming.is_readable(name)
          and carriers.count_by(it => it.name_key, naming.key(name)) <= 1,
      )
    kept_names = tx.keeps_rule("a new name can be read, and has no twin", new_names_are_clear)
    proved require kept_names

    // The next rule lets a moderator remove results, so it wouldn't stop this.
    town_is_unchanged = places.all_changes(before.places, (_, _, _) => false)
      and carriers.all_changes(before.carriers, (_, _, _) => false)
    kept_results = tx.keeps_rule(
      "no result is lost in a change to the town's lists",
      town_is_unchanged or reports.all_old_rows(before.reports, _ => false),
    )
    proved require kept_results

    only_own_reports = reports.all_changes(before.reports, ((_, tester_id), _, report) => {
      tester_id == tx.user_id or (is_moderator and report is none)
    })

    kept_testers = tx.keeps_rule(
      "a report is its tester's own, though a moderator may remove it",
      only_own_reports,
    )
    proved require kept_testers

    latest_stays = reports.all_changes(before.reports, (_, old_report, new_report) => {
      (some(earlier), some(later)) = (old_report, new_report) else return true
      earlier.call.day <= later.call.day
    })

    kept_latest = tx.keeps_rule("an older test never replaces a newer one", latest_stays)
    proved require kept_latest

    are_possible = reports.all_changes(before.reports, ((key, _), _, new_report) => {
      report = new_report else return true
      before.lists_spot(key.square().spot)
        and before.lists_carrier(key.carrier_id)
        and has_begun(report.call.day, tx.now)
    })

    kept_possible =
      tx.keeps_rule("a report is for a listed square, and not for a future day", are_possible)
    proved require kept_possible

    only_own_week = weeks.all_changes(before.weeks, (id, _, week) => {
      id == tx.user_id and (week is none or week?.owner == id)
    })

    kept_weeks = tx.keeps_rule("only its owner changes a week", only_own_week)
    proved require kept_weeks
  }
}
