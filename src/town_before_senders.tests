// test/town_before_senders/ was saved by the last release that didn't record who sent an
// invitation. It's `tested_town` with `ann_in`, and Zed, an admin, has just invited Yan as a
// moderator. That release ran in a scene, so that Yan's link hasn't expired when these begin.
import server/scenarios { anonymous, wait }
import ./account { signed_in }
import ./main { play_in_saved_town }
import ./moderation
import ./people { id_of }
import ./reset
import ./helpers/weeks { rows_of }

with scenarios

const saved_town = embed "../test/town_before_senders/"

const link_to_yan = "b2494cb83f0c3f53a9dcd31286fb80an"

test "the town opens whole, and an earlier invitation works even if its sender is disabled" {
  play_in_saved_town(saved_town, () => {
    admin = signed_in("admin")
    names = admin.send(Server.people.list()).map(person => person.name)
    expect names == ["Admin", "bo", "cy", "di", "ann", "zed", "yan"]
    expect admin.send(Server.moderation.reports()).size == 10
    expect rows_of(signed_in("ann")).map(row => row.indoors else 0) == [0, 6, 35]

    admin.send(Server.people.set_disabled(id_of(admin, "zed"), true))
    anonymous().send(Server.reset.set_password(link_to_yan, "a-password"))
    expect signed_in("yan").send(Server.account.my_profile())?.is_moderator == true
  })
}

test "an earlier invitation that's sent again belongs to its new sender" {
  play_in_saved_town(saved_town, () => {
    wait(25h)  // Scenes reuse their Idempotency-Keys, so Zed's call would be taken for a repeat.
    admin = signed_in("admin")
    signed_in("zed").send(Server.people.invite("yan", "yan@example.com", :moderator))
    admin.send(Server.people.set_disabled(id_of(admin, "zed"), true))
    expect admin.send(Server.people.list()).all(person => person.name != "yan")
  })
}
