// An invitation is withdrawn when whoever last sent it is disabled or demoted.
import random
import tasks
import test_tabs { css }
import server/scenarios { TestClient, anonymous, checkpoint, kill, start, wait }
import ./account { mailed_code, signed_in }
import ./main { play }
import ./people { id_of, invited }
import ./reset
import ./roles { Role }
import ./helpers/small_town { tested_town }

with scenarios

// Returns the code in the link that's mailed.
fn invite(sender: TestClient, name: Str, role: Role = :resident) -> Text {
  since = checkpoint()
  sender.send(Server.people.invite(name, "{name}@example.com", role))
  mailed_code(name, since)
}

// Returns whether the link worked.
fn accept(code: Str) -> Bool {
  anonymous().send(Server.reset.set_password(code, "a-password")) catch refusal {
    expect refusal.code == "bad-link"
    return false
  }

  true
}

fn names_on_people(staff: TestClient) -> List<Text> {
  staff.send(Server.people.list()).map(person => person.name).sorted()
}

test "disabling Zed withdraws his invitations for good, and nobody else's" with test_tabs {
  play(() => {
    (me, (zed, _)) = (signed_in("admin"), invited("zed", :admin))
    (to_yan, to_wes) = (invite(zed, "yan", :admin), invite(zed, "wes"))
    _ = invite(zed, "tam")
    expect accept(to_wes)
    (to_tam, to_uma) = (invite(me, "tam"), invite(me, "uma"))

    tab = me.open_tab("/people")
    tab.click("Disable zed@example.com")
    expect not tab.has_text(css("main"), "yan@example.com")
    expect names_on_people(me) == ["Admin", "tam", "uma", "wes", "zed"]
    expect not accept(to_yan)
    wait(11m)  // A second link isn't mailed within ten minutes of the first.
    since = checkpoint()
    anonymous().send(Server.reset.send_link("yan@example.com"))
    wait(1m)
    expect since.outgoing_calls("MAIL").is_empty()
    expect signed_in("wes").send(Server.account.my_name()) == "wes"
    expect accept(to_tam) and accept(to_uma)

    tab.click("Enable zed@example.com")
    expect not accept(to_yan)
    expect accept(invite(me, "yan"))
    expect signed_in("yan").send(Server.account.my_profile())?.is_moderator == false
  })
}

test "a demotion withdraws an invitation, even after a restart, and a promotion doesn't" {
  play(() => {
    (me, (zed, zed_id)) = (signed_in("admin"), invited("zed", :admin))
    to_yan = invite(zed, "yan")
    kill()
    start([])
    me.send(Server.people.set_role(zed_id, :moderator))
    expect not accept(to_yan)

    to_sam = invite(invited("mo", :moderator).0, "sam")
    me.send(Server.people.set_role(id_of(me, "mo"), :admin))
    expect accept(to_sam)
  })
}

test "an invitation whose role Zed raises keeps that role, and still belongs to its sender" {
  play(() => {
    (me, (mo, mo_id)) = (tested_town().admin, invited("mo", :moderator))
    (zed, zed_id) = invited("zed", :admin)
    (to_sam, to_tam) = (invite(mo, "sam"), invite(mo, "tam"))
    for name in ["sam", "tam"] {
      zed.send(Server.people.set_role(id_of(zed, name), :moderator))
    }

    me.send(Server.people.set_disabled(zed_id, true))
    expect accept(to_sam) and names_on_people(me).has("tam")

    me.send(Server.people.set_role(mo_id, :resident))
    expect not names_on_people(me).has("tam") and not accept(to_tam)
    expect signed_in("sam").send(Server.account.my_profile())?.is_moderator == true
  })
}

test "an invitation that's sent just as its sender is shut out doesn't outlive that" {
  (position, is_demotion) = (each(0..4), each(false, true))
  play(() => {
    (me, (zed, zed_id)) = (signed_in("admin"), invited("zed", :admin))
    _ = tasks.map_index(4, i => if i != position {
      zed.post_call(Server.people.invite("guest", "guest{i}@example.com", :admin))
    } else if is_demotion {
      me.post_call(Server.people.set_role(zed_id, :resident))
    } else {
      me.post_call(Server.people.set_disabled(zed_id, true))
    })

    expect names_on_people(me) == ["Admin", "zed"]
  })
}

test "a link that's used just as its sender is disabled gives a whole account, or none" {
  position = each(0, 1)
  play(() => {
    (me, (zed, zed_id)) = (signed_in("admin"), invited("zed", :admin))
    to_yan = invite(zed, "yan")
    replies = tasks.map_index(2, i => if i == position {
      me.post_call(Server.people.set_disabled(zed_id, true))
    } else {
      anonymous().post_call(Server.reset.set_password(to_yan, "a-password"))
    })

    expect replies[position].status() == 200
    has_joined = replies[1 - position].status() == 200
    expect names_on_people(me).has("yan") == has_joined
  })
}

// ## Drawn histories

// What the model knows of someone. `link` is none once they've accepted.
data Account { role: Role, is_disabled: Bool = false, link: Link? = none }
data Link { code: Text, sender: Text }

const everyone: List<Text> = ["admin", "amy", "bo", "cy", "di", "ed", "flo"]

fn is_allowed(reply: scenarios.Reply) -> Bool {
  expect reply.status() < 500
  reply.status() == 200
}

// The server decides who may do what, which people.tests checks. The model follows what it allowed.
test "a link works just until it's used, replaced or withdrawn, or its sender is shut out" {
  set_time_limit(2m)
  seed = each(1..=20)
  play(() => {
    me = signed_in("admin")
    var rng = random.new(seed), accounts = Map<Text, Account>(), codes: List<Text> = []
    accounts["admin"] = Account { role: :admin }
    for name in everyone[1..4] {
      _ = invited(name, :admin)
      accounts[name] = Account { role: :admin }
    }

    for _ in 0..50 {
      staff = accounts
        .filter((_, it) => it.role != :resident and not it.is_disabled)
        .filter((_, it) => it.link is none)
        .keys()
      actor = copy staff[rng.below(staff.size)]
      (client, name, role) = (signed_in(actor), everyone[1 + rng.below(6)], Role.all[rng.below(3)])
      before = copy accounts.get(name)
      if before is none or (before?.link is not none and rng.below(2) == 0) {
        (since, email) = (checkpoint(), "{name}@example.com")
        if not is_allowed(client.post_call(Server.people.invite(name, email, role))) { continue }
        codes.push(mailed_code(name, since))
        accounts[name] = Account { role, link: Link { code: codes[codes.size - 1], sender: actor } }
      } else if before is some(was) {
        (id, is_disabled) = (id_of(me, name), not was.is_disabled)
        var now = copy was
        match rng.below(7) {
          0 | 1 | 2 => if is_allowed(client.post_call(Server.people.set_role(id, role))) {
            now.role = role
          }
          3 | 4 => if is_allowed(client.post_call(Server.people.set_disabled(id, is_disabled))) {
            now.is_disabled = is_disabled
            if edit now.link is some(link) and is_disabled { link.code = "" }
          }
          5 => if is_allowed(client.post_call(Server.people.withdraw(id))) {
            _ = accounts.swap_remove(name)
            continue
          }
          else => if was.link is some(link) and link.code != "" {
            expect accept(link.code)
            now.link = none
          }
        }

        accounts[name] = now
        if now.is_disabled or Int(now.role) < Int(was.role) {
          accounts.retain((_, it) => it.link?.sender != name)
        }
      }

      listed = me.send(Server.people.list()).map(it => (it.email, it.role, it.is_invited))
      expected = accounts.map((who, it) => ("{who}@example.com", it.role, it.link is not none))
      expect listed.sorted_by(it => it.0) == expected.sorted_by(it => it.0)
    }

    for code in codes {
      expect accept(code) == accounts.any((_, it) => it.link?.code == code)
    }
  })
}
