import server/scenarios { anonymous }
import ../share/coverage { square_at }
import ./account { joined }
import ./main { play }
import ./moderation
import ./people { id_of, invited }
import ./ticks
import ./week { PlaceHours }
import ./helpers/lists { set_carrier_retired, set_outdoors_only, set_place_retired }
import ./helpers/results { report, withdraw_result }
import ./helpers/small_town { Town, UsedTown, used_town }
import ./helpers/weeks { add_own, entering }

with scenarios

// Returns the residents, and then the results.
fn figures(town: Town, listing: Listing) -> (Int, Int) {
  Usage { residents, results } = town.admin.send(Server.usage.of(listing))
  (residents, results)
}

test "each resident is counted once, however many results they have" {
  play(() => {
    UsedTown { town, clinic, .. } = used_town()
    expect figures(town, :place(town.school)) == (2, 4)
    expect figures(town, :place(town.library)) == (3, 5)
    expect figures(town, :place(town.field)) == (1, 1)
    expect figures(town, :place(clinic)) == (0, 0)
    expect figures(town, :carrier(town.prairie)) == (2, 4)
    expect figures(town, :carrier(town.summit)) == (3, 6)
  })
}

test "results that are already hidden aren't counted, and nor are their testers" {
  play(() => {
    town = used_town().town
    set_place_retired(town.admin, town.library, true)
    expect figures(town, :carrier(town.summit)) == (2, 2)
    expect figures(town, :carrier(town.prairie)) == (2, 3)
    expect figures(town, :place(town.library)) == (0, 0)

    set_place_retired(town.admin, town.library, false)
    set_carrier_retired(town.admin, town.summit, true)
    expect figures(town, :place(town.library)) == (1, 1)
    expect figures(town, :place(town.school)) == (2, 2)

    set_carrier_retired(town.admin, town.summit, false)
    set_outdoors_only(town.admin, town.library, true)
    expect figures(town, :place(town.library)) == (1, 1)
    expect figures(town, :carrier(town.summit)) == (3, 3)
  })
}

test "a disabled tester is counted, but not a replaced, withdrawn or removed result" {
  play(() => {
    UsedTown { town, cy, .. } = used_town()
    report(cy, square_at(town.school, :indoors, town.prairie), :worked)
    town.admin.send(Server.people.set_disabled(id_of(town.admin, "di"), true))
    expect figures(town, :place(town.school)) == (2, 4)
    expect figures(town, :place(town.library)) == (3, 5)

    withdraw_result(cy, square_at(town.school, :indoors, town.prairie))
    withdraw_result(cy, square_at(town.school, :indoors, town.summit))
    all = town.admin.send(Server.moderation.reports()).map(it => it.report)
    outside = square_at(town.library, :outdoors, town.summit)
    town.admin.send(Server.moderation.remove(all.filter(it => it.square == outside)))
    expect figures(town, :place(town.school)) == (1, 2)
    expect figures(town, :place(town.library)) == (3, 4)
    expect figures(town, :carrier(town.prairie)) == (1, 3)
    expect figures(town, :carrier(town.summit)) == (3, 4)
  })
}

test "the figures give away nobody's hours, own places, results there or ticks" {
  play(() => {
    (UsedTown { town, clinic, cy, .. }, ann) = (used_town(), joined("ann"))
    home = add_own(ann, "Home")
    report(ann, square_at(home, :indoors, town.prairie), :failed)
    _ = ann.send(entering(ann, [PlaceHours { place_id: clinic, indoors: 40 }]))
    cy.send(Server.ticks.set(town.prairie, false))
    expect figures(town, :carrier(town.prairie)) == (2, 4)
    expect figures(town, :place(clinic)) == (0, 0)
    expect figures(town, :place(home)) fails e and e.kind is :not_found
  })
}

test "only moderators and admins get the figures" {
  play(() => {
    (UsedTown { town, bo, .. }, (mo, _)) = (used_town(), invited("mo", :moderator))
    for listing in [Listing.place(town.school), :carrier(town.summit)] {
      expect anonymous().send(Server.usage.of(listing)) fails e and e.kind is :signed_out
      expect bo.send(Server.usage.of(listing)) fails e and e.kind is :forbidden
      expect mo.send(Server.usage.of(listing)) == town.admin.send(Server.usage.of(listing))
    }
  })
}
