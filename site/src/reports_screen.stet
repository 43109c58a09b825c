// The moderators' list of every saved result, with who sent it.
import fields
import locale
import time
import extra/data_table
import widgets/dialog
import widgets/toasts
import ../../src/moderation { ListedReport, SignedReport }
import ../../src/people
import ./layout { Layout }

data ReportRow {
  place: Text,
  carrier: Text,
  outcome: Text,
  day: time.Date,
  tester: Text,  // The filter goes by this. Two people can share a name, so it has the address too.
  name: Text,
  email: Text,
  report: SignedReport,
}

ReportRow is fields.Fields

view ReportsScreen() at "/reports" in Layout {
  live listed = await Server.moderation.reports()
  live everyone = await Server.people.list()
  live emails = Map.of(@everyone, person => (person.id, person.email))
  live rows = @listed.map(it => row_for(it, @emails.get(it.report.tester_id) else ""))
  live columns = [
    data_table.column("place", "Spot", cell_class: "wrap"),
    data_table.column("carrier", "Carrier", filter: true, cell_class: "wrap"),
    data_table.column("outcome", "Result", filter: true),
    data_table.column("day", "Day"),
    data_table.column("tester", "Tester", filter: true, cell_class: "wrap"),
    data_table.column("report.call.note", "Note", sortable: false, cell_class: "wrap"),
  ]
  live table = data_table.table(@rows, row => id_of(row.report), @columns, selectable: true)

  fn remove_selected() {
    chosen = @table.rows_when_selected().map(row => row.report)
    what = chosen.size.with_noun("result", "results")
    detail = "This can't be undone, but testers can report again."
    if not await dialog.confirm("Remove {what}?", detail, accept: "Remove", is_destructive: true) {
      return
    }

    @table.clear_selection()
    await Server.moderation.remove(chosen)
    toasts.show("Removed {what}.")
  }

  <title>"Reports"</title>
  <header>
    <hgroup>
      <h1>"Reports"</h1>
      <p>
        "Each tester's latest results. To stop someone reporting, disable them under "
        <a href="/people">"People"</a> "."
      </p>
    </hgroup>
  </header>
  <data_table.DataTable
    table={@table}
    class="reports"
    label="Reports"
    empty="Nobody has reported a call yet."
  >
    view buttons() {
      <button
        class="danger"
        disabled={@table.selected.size == 0}
        on.click={await remove_selected()}
      >
        "Remove selected"
      </button>
    }
    view cell(row, field) {
      match field {
        "day" => "{locale.date(row.day)}"
        "outcome" => <span class="badge {if row.report.call.outcome is :worked { "success" } else { "danger" }}">
          {row.outcome}
        </span>
        // The address says whom to disable.
        "tester" => <div class="tester">
          {row.name} <br/> <small class="muted">{row.email}</small>
        </div>
        else => "{@table.cell_text(row, field)}"
      }
    }
  </data_table.DataTable>
}

fn row_for(listed: ListedReport, email: Str) -> ReportRow {
  ListedReport { report, tester, place, carrier } = listed
  ReportRow {
    place: "{place}, {report.square.spot.setting.name}",
    carrier,
    outcome: report.call.outcome.label,
    day: report.call.day,
    tester: "{tester} ({email})",
    name: tester,
    email,
    report,
  }
}

fn id_of(report: SignedReport) -> Text {
  spot = report.square.spot
  "{spot.place_id} {spot.setting.name} {report.square.carrier_id} {report.tester_id}"
}
