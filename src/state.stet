// What the server saves, and the rules that it follows. Rows are held in memory, and each change is
// synced to a log on disk before the reply is sent.
import unicode
import server/members
import server/saved_state
import server/store
import ../share/place { PlaceDetails }
import ./roles { Role }

// A form shows the message that follows each `where`.
pub type UserName = Text
  where not it.is_blank() and it.char_count() <= 100, "Enter a name of up to 100 characters."

pub data Place { details: PlaceDetails, is_retired: Bool = false }

// This keeps two places from having the same name.
pub data PlaceIndexes { name: store.Index<Text> }

pub PlaceIndexes is store.Indexes<Text, Place> {
  fn add_keys(edit self, _id: Text, place: Place) {
    @name.add_unique(unicode.name_key(place.details.name))
  }
}

pub type CarrierName = Text
  where not unicode.trim(it).is_empty() and it.char_count() <= 30,
    "Enter a name of up to 30 characters."

pub data Carrier { name: CarrierName, is_retired: Bool = false }

pub data CarrierIndexes { name: store.Index<Text> }

pub CarrierIndexes is store.Indexes<Text, Carrier> {
  fn add_keys(edit self, _id: Text, carrier: Carrier) {
    @name.add_unique(unicode.name_key(carrier.name))
  }
}

pub type State {
  // By user id. Show these to others, and not email addresses.
  pub names: store.Table<Text, UserName> = store.Table(),

  // These are by their own ids.
  pub places: store.Table<Text, Place, store.InMemory, PlaceIndexes> = store.Table(),
  pub carriers: store.Table<Text, Carrier, store.InMemory, CarrierIndexes> = store.Table(),
}

pub State is store.Tables

pub const database = saved_state.Database<State>.new()

// Users sign in with an email address that they've shown is theirs. Their session is in a cookie.
pub const store_options: saved_state.Options = saved_state.Options {
  members: members.Options {
    token_transport: :cookie,
    names: :confirmed_emails,
    // So that an admin who leaves can be removed by another. Any admin can then demote or disable
    // the rest, so say that in your README.
    top_role: Role.admin.rank(),
  },
}

pub State is saved_state.Stored {
  keeps_members = true
  keeps_jobs = true
  staff_role = Role.moderator.rank()  // The lowest rank for an export that takes `Staff`.

  // This runs after every change, whichever mutation, job or sign-up made it. If a rule is broken,
  // nothing is saved. Each `proved require` also proves that no mutation ever breaks its rule.
  fn rules(before: State, after: State, edit tx: saved_state.Tx) {
    State { names, places, carriers } = after
    is_moderator = tx.role >= Role.moderator.rank()

    only_own_name = names.all_changes(before.names, (member_id, _, _) => member_id == tx.user_id)
    tx.guard_rule("only a moderator can set someone else's name", only_own_name or is_moderator)

    town_is_moderated = places.all_changes(
      before.places,
      (_, _, place) => is_moderator and place is not none,
    )
      and carriers.all_changes(
        before.carriers,
        (_, _, carrier) => is_moderator and carrier is not none,
      )
    kept_town = tx.keeps_rule(
      "only a moderator changes the town's lists, and never deletes from them",
      town_is_moderated,
    )
    proved require kept_town
  }
}
