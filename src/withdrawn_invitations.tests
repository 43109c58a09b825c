// An invitation is withdrawn when whoever last sent it is disabled or demoted.
import test_tabs { css }
import server/scenarios { TestClient, anonymous, checkpoint, kill, start, wait }
import ./account { mailed_code, signed_in }
import ./main { play }
import ./people { id_of, invited }
import ./reset
import ./roles { Role }

with scenarios

// Returns the code in the link that's mailed.
fn invite(sender: TestClient, name: Str, role: Role = :resident) -> Text {
  since = checkpoint()
  sender.send(Server.people.invite(name, "{name}@example.com", role))
  mailed_code(name, since)
}

// Returns whether the link worked.
fn accept(code: Str) -> Bool {
  anonymous().send(Server.reset.set_password(code, "a-password")) catch refusal {
    expect refusal.code == "bad-link"
    return false
  }

  true
}

fn names_on_people(staff: TestClient) -> List<Text> {
  staff.send(Server.people.list()).map(person => person.name).sorted()
}

test "disabling Zed withdraws his invitations for good, and nobody else's" with test_tabs {
  play(() => {
    (me, (zed, _)) = (signed_in("admin"), invited("zed", :admin))
    (to_yan, to_wes) = (invite(zed, "yan", :admin), invite(zed, "wes"))
    _ = invite(zed, "tam")
    expect accept(to_wes)
    (to_tam, to_uma) = (invite(me, "tam"), invite(me, "uma"))

    tab = me.open_tab("/people")
    tab.click("Disable zed@example.com")
    expect not tab.has_text(css("main"), "yan@example.com")
    expect names_on_people(me) == ["Admin", "tam", "uma", "wes", "zed"]
    expect not accept(to_yan)
    wait(11m)  // A second link isn't mailed within ten minutes of the first.
    since = checkpoint()
    anonymous().send(Server.reset.send_link("yan@example.com"))
    wait(1m)
    expect since.outgoing_calls("MAIL").is_empty()
    expect signed_in("wes").send(Server.account.my_name()) == "wes"
    expect accept(to_tam) and accept(to_uma)

    tab.click("Enable zed@example.com")
    expect not accept(to_yan)
    expect accept(invite(me, "yan"))
    expect signed_in("yan").send(Server.account.my_profile())?.is_moderator == false
  })
}

test "a demotion withdraws an invitation, even after a restart, and a promotion doesn't" {
  play(() => {
    (me, (zed, zed_id)) = (signed_in("admin"), invited("zed", :admin))
    to_yan = invite(zed, "yan")
    kill()
    start([])
    me.send(Server.people.set_role(zed_id, :moderator))
    expect not accept(to_yan)

    to_sam = invite(invited("mo", :moderator).0, "sam")
    me.send(Server.people.set_role(id_of(me, "mo"), :admin))
    expect accept(to_sam)
  })
}
