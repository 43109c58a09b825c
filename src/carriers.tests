import tasks
import test_tabs { css }
import server/scenarios
import ./account { joined, signed_in }
import ./main { play }
import ./people { invited }
import ./helpers/lists { set_carrier_retired }

with scenarios

test "a moderator lists, renames, retires and restores a carrier" with test_tabs {
  play(() => {
    tab = signed_in("admin").open_tab("/town")
    for name in ["Summit", "Prarie", "summit "] {
      tab.type("New carrier", name)
      tab.click("Add carrier")
    }

    expect tab.is_visible("That carrier is already listed.")
    tab.click("Retire Summit")
    tab.click("Retire")
    expect tab.is_visible("Retired")

    tab.click("Rename Prarie")
    tab.type("Carrier's name", "Summit")
    tab.click("Save")
    expect tab.is_visible("A retired carrier has that name. You can restore it.")
    tab.type("Carrier's name", "Prairie")
    tab.click("Save")
    expect tab.texts(css(".carrier-name")) == ["Prairie", "Summit"]

    tab.click("Restore Summit")
    expect not tab.is_visible("Retired")
  })
}

test "a carrier that's added several times at once is listed once" {
  gap = each("", " ")
  play(() => {
    admin = signed_in("admin")
    replies = tasks.map_index(4, i => admin.post_call(Server.carriers.add("Sum{gap.repeat(i)}mit")))
    expect replies.count(reply => reply.contains("That carrier is already listed.")) == 3
    expect admin.send(Server.carriers.list()).size == 1
  })
}

test "a late decision to retire a carrier is refused, even if the change since has been undone" {
  was_retired = each(true, false)
  play(() => {
    admin = signed_in("admin")
    id = admin.send(Server.carriers.add("Summit"))
    seen = Seen.of(admin.send(Server.carriers.list())[0])
    if was_retired {
      for is_retired in [true, false] { set_carrier_retired(admin, id, is_retired) }
    } else {
      _ = admin.send(Server.carriers.rename(id, Edit.of("Summit", "Peak")))
      _ = admin.send(Server.carriers.rename(id, Edit.of("Peak", "Summit")))
    }

    expect admin.send(Server.carriers.set_retired(seen, true)) fails e
      and e.code == "changed_elsewhere"

    // A save that changes nothing doesn't stop one.
    seen_again = Seen.of(admin.send(Server.carriers.list())[0])
    _ = admin.send(Server.carriers.rename(id, Edit.of("Summit", "Summit")))
    expect admin.send(Server.carriers.set_retired(seen_again, true)) succeeds
  })
}

test "of several moderators who confirm at once, one retires it, and the rest are told so" {
  play(() => {
    admin = signed_in("admin")
    moderators = ["mo", "jo", "flo"].map(name => invited(name, :moderator).0)
    _ = admin.send(Server.carriers.add("Summit"))
    retiring = Server.carriers.set_retired(Seen.of(admin.send(Server.carriers.list())[0]), true)
    replies = tasks.map_index(3, i => moderators[i].post_call(retiring))
    expect replies.count(reply => reply.contains("changed_elsewhere")) == 2
    expect admin.send(Server.carriers.list())[0].is_retired
  })
}

test "residents can't change the carriers" {
  play(() => {
    (admin, ann) = (signed_in("admin"), joined("ann"))
    id = admin.send(Server.carriers.add("Summit"))
    seen = Seen.of(admin.send(Server.carriers.list())[0])
    expect ann.send(Server.carriers.add("Mine")) fails e and e.kind is :forbidden
    expect ann.send(Server.carriers.rename(id, Edit.of("Summit", "Mine"))) fails e
      and e.kind is :forbidden
    expect ann.send(Server.carriers.set_retired(seen, true)) fails e and e.kind is :forbidden
  })
}
