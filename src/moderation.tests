import test_tabs { css }
import server/scenarios { TestClient, anonymous, becomes_true, checkpoint, wait }
import ../share/coverage { square_at }
import ./account { joined, mailed_code, signed_in }
import ./main { play }
import ./people { invited }
import ./reports
import ./reset
import ./week { PlaceHours }
import ./helpers/results { report, reporting }
import ./helpers/small_town { small_town, tested_town }
import ./helpers/weeks { entering, rows_of }

with scenarios

test "a moderator finds a prankster's results and removes them, and no others" with test_tabs {
  play(() => {
    (town, mal) = (tested_town(), joined("mal"))
    report(mal, square_at(town.school, :indoors, town.summit), :failed, note: "lol")
    report(mal, square_at(town.field, :outdoors, town.prairie), :failed, "2027-02-02", "ha")

    tab = invited("mo", :moderator).0.open_tab("/")
    expect tab.texts(css(".total")) == ["1", "2", "3", "4"]
    tab.click("Reports")
    expect tab.count(css("tbody tr")) == 12
    expect tab.texts(css("tbody tr:first-child > :not(:first-child)"))
      == ["Field, outdoors", "Prairie", "Failed", "Feb 2, 2027", "mal mal@example.com", "ha"]

    tab.type(css("input[type=search]"), "mal@")
    expect becomes_true(2s, () => tab.count(css("tbody tr")) == 2)
    tab.click(css("thead input[type=checkbox]"))
    tab.click("Remove selected")
    tab.click("Remove")
    expect tab.is_visible("Removed 2 results.")
    tab.click("Coverage")
    expect tab.texts(css(".total")) == ["3", "2", "1", "4"]
  })
}

test "nothing is removed if a tester has replaced a result since the moderator saw it" {
  play(() => {
    (town, ann, bo) = (small_town(), joined("ann"), joined("bo"))
    square = square_at(town.school, :indoors, town.summit)
    report(ann, square, :worked)
    report(bo, square, :worked)
    seen = town.admin.send(Server.moderation.reports()).map(it => it.report)
    report(ann, square, :failed)
    expect town.admin.send(Server.moderation.remove(seen)) fails e
      and e.message.contains("none were removed")
    expect town.admin.send(Server.moderation.reports()).size == 2
  })
}

test "a resident can't see who reported, or remove a neighbor's result" {
  play(() => {
    (town, ann) = (tested_town(), joined("ann"))
    seen = town.admin.send(Server.moderation.reports()).map(it => it.report)
    expect ann.send(Server.moderation.reports()) fails e and e.kind is :forbidden
    expect ann.send(Server.moderation.remove(seen)) fails e and e.kind is :forbidden
  })
}

// Whoever invites someone types their name, and nothing stops two from being the same.
fn prankster_named(name: Str) -> TestClient {
  since = checkpoint()
  signed_in("admin").send(Server.people.invite(name, "mal@example.com", :resident))
  anonymous().send(Server.reset.set_password(mailed_code("mal", since), "a-password"))
  signed_in("mal")
}

test "removing a prankster's results spares a neighbor who has the same name" with test_tabs {
  play(() => {
    town = tested_town()
    report(prankster_named("di"), square_at(town.school, :indoors, town.summit), :failed)
    tab = town.admin.open_tab("/reports")
    tab.click("Filter by Tester")
    tab.click(css("label", text: tab.texts(css("label:has([type=checkbox])")).last() else never))
    tab.press("escape")
    tab.click(css("thead input[type=checkbox]"))
    tab.click("Remove selected")
    tab.click("Remove")
    expect town.admin.send(Server.moderation.reports()).size == 10
  })
}

test "each choice in the filter of testers is one account, whatever its name" with test_tabs {
  name = each("bo", "BO", "bo ", "bo,cy", "bo@example.com", "bo (bo@example.com)")
  play(() => {
    town = tested_town()
    report(prankster_named(name), square_at(town.school, :indoors, town.summit), :failed)
    tab = town.admin.open_tab("/reports")
    tab.click("Filter by Tester")
    var found = List<Text>()
    for number in 1..=tab.texts(css("label:has([type=checkbox])")).size {
      choice = css("label:nth-of-type({number}) > [type=checkbox]")
      tab.click(choice)
      emails = tab.texts(css(".tester small"))
      expect Set.of(emails).size == 1
      found.push(emails[0])
      tab.click(choice)
    }

    expect found.sorted() == ["bo", "cy", "di", "mal"].map(it => "{it}@example.com")
  })
}

test "a disabled resident can't read or change anything of theirs, and it's all kept" {
  play(() => {
    (town, (ann, ann_id)) = (small_town(), invited("ann"))
    square = square_at(town.school, :indoors, town.summit)
    report(ann, square, :failed)
    hours = ann.send(entering(ann, [PlaceHours { place_id: town.school, indoors: 30 }]))
    (replacing, clearing) = (reporting(ann, square, :worked), entering(ann, []))

    town.admin.send(Server.people.set_disabled(ann_id, true))
    expect ann.send(replacing) fails e and e.kind is :signed_out
    expect ann.send(clearing) fails e and e.kind is :signed_out
    expect rows_of(ann) fails e and e.kind is :signed_out
    expect ann.send(Server.reports.in_square(square)) fails e and e.kind is :signed_out
    expect town.admin.send(Server.reports.in_square(square)).tally.failed == 1

    town.admin.send(Server.people.set_disabled(ann_id, false))
    expect rows_of(signed_in("ann")) == hours
  })
}

test "an open list of reports goes when its moderator is demoted or disabled" with test_tabs {
  play(() => {
    (town, (mo, mo_id)) = (tested_town(), invited("mo", :moderator))
    tab = mo.open_tab("/reports")
    expect tab.screen().contains("bo@example.com")
    town.admin.send(
      if each(true, false) {
        Server.people.set_role(mo_id, :resident)
      } else {
        Server.people.set_disabled(mo_id, true)
      }
    )
    report(joined("ed"), square_at(town.school, :indoors, town.summit), :failed, note: "In the gym")
    wait(5s)
    expect not tab.screen().contains("bo@example.com")
    expect not tab.received_text().contains("In the gym")
  })
}
