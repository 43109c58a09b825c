// Residents join by invitation only.
import test_tabs { css, open_tab }
import server/scenarios { anonymous, checkpoint, wait }
import ./account { mailed_code, sign_in_by_form, signed_in }
import ./main { play }
import ./people { invited }
import ./reset
import ./helpers/small_town { small_town, tested_town }

with scenarios

fn all_addresses() -> List<Text> {
  signed_in("admin").send(Server.people.list()).map(person => person.email).sorted()
}

test "a visitor sees the grid, and is told to ask for an invitation" with test_tabs {
  play(() => {
    (_, tab) = (tested_town(), open_tab("/"))
    expect tab.texts(css(".total")) == ["3", "2", "1", "4"]
    tab.click("Sign in to your account")
    expect tab.is_visible("New here? Ask a town moderator for an invitation.")
    expect tab.texts(css("main button, main a")) == ["Sign in", "Forgot your password?"]
  })
}

test "a stranger who calls the server gets no account and no mail" {
  play(() => {
    (mal, email, since) = (anonymous(), "mal+1@example.com", checkpoint())
    code: Text? = each(none, some("k7qm-2x9d-ht4b"))
    expect mal.send(Server.account.join("Mal", email, "a-password", code)) fails e
      and e.kind is :forbidden
    expect mal.send(Server.people.invite("Mal", email, :resident)) fails e and e.kind is :signed_out
    mal.send(Server.reset.send_link(email))
    expect mal.send(Server.reset.set_password(code else "", "a-password")) fails _
    wait(1m)
    expect since.outgoing_calls("MAIL").is_empty()
    expect mal.send(Server.account.sign_in(email, "a-password")) fails _
    expect all_addresses() == ["admin@example.com"]
  })
}

test "someone whom a moderator invites can report a call, but can't invite anyone" with test_tabs {
  play(() => {
    (_, office) = (small_town(), invited("mo", :moderator).0.open_tab("/people"))
    since = checkpoint()
    office.type("Their name", "Ann")
    office.type("Their email", "ann@example.com")
    office.click("Invite")

    tab = open_tab("/reset#{mailed_code("ann", since)}")
    tab.type("Password", "a-password")
    tab.click("Set password")
    tab.click("Sign in with it")
    sign_in_by_form(tab, "ann", "a-password")
    tab.click("Coverage")
    tab.click("School outdoors on Prairie: untested")
    tab.click("It worked")
    tab.click("Send result")
    expect tab.is_visible("School outdoors on Prairie: working")

    inviting = Server.people.invite("Bo", "bo@example.com", :resident)
    expect signed_in("ann").send(inviting) fails e and e.kind is :forbidden
    wait(1m)
    expect since.outgoing_calls("MAIL").size == 1
    expect all_addresses() == ["admin@example.com", "ann@example.com", "mo@example.com"]
  })
}

test "an account that's in use can't be invited again, or withdrawn like an invitation" {
  play(() => {
    (admin, (_, ann_id)) = (signed_in("admin"), invited("ann"))
    expect admin.send(Server.people.invite("Mal", "Ann@example.com", :resident)) fails _
    expect admin.send(Server.people.withdraw(ann_id)) fails _
    expect signed_in("ann").send(Server.account.my_name()) == "ann"
  })
}
