// The clerks' trays of requests.
import fields
import locale
import extra/data_table { column }
import widgets/tabs
import ../../share/progress { Tray }
import ../../src/desk { Queued }
import ../../src/requests { Summary }
import ./layout { Shell }
import ./request_parts { StatusBadge, balance_text }
import ./wording { dollars }

view DeskScreen(edit tray: Tray = :to_estimate) at "/desk" in Shell {
  live queue = await Server.desk.queue(@tray)

  <title>"Requests"</title>
  <h1>"Requests"</h1>
  <tabs.Tabs
    id="trays"
    aria-label="Trays"
    items={Tray.all}
    selected={@tray}
    on.select={@tray = value}
  >
    view label(it) {
      "{it.label} "
      <span class="badge">"{@queue.counts[Int(it)]}"</span>
    }
  </tabs.Tabs>
  <tabs.Panel id="trays" class="stack">
    <TrayTable key={@tray} tray={@tray} requests={@queue.requests}/>
  </tabs.Panel>
}

// The table sorts by the summary's fields. The texts are as they're shown, so that a search finds
// them.
data Row { summary: Summary, requester: Text, status: Text, fee: Text, balance: Text }
Row is fields.Fields

view TrayTable(tray: Tray, requests: List<Queued>) {
  live rows = requests.map(queued => Row {
    summary: queued.summary,
    requester: queued.requester,
    status: queued.summary.status.label,
    fee: queued.summary.fee.map(fee => dollars(fee)) else "",
    balance: balance_text(queued.summary),
  })

  live columns = [
    column("summary.subject", "Request", cell_class: "wrap"),
    column("requester", "Asked by", cell_class: "wrap requester"),
    column("summary.asked_at", "Received"),
    column("summary.status", "Status", also_shows: ["status"]),
    column(
      "summary.fee",
      "Fee",
      hidden: tray is :to_estimate,
      numeric: true,
      searchable: false,
      also_shows: ["fee"],
    ),
    column(
      "summary.balance",
      "Balance",
      hidden: tray is :to_estimate | :finished,
      numeric: true,
      searchable: false,
      also_shows: ["balance"],
    ),
  ]

  // Whoever has waited longest comes first.
  live order = if tray is :finished { "-summary.asked_at" } else { "summary.asked_at" }
  live table = data_table.table(@rows, it => it.summary.id, @columns, default_sort: @order)

  <data_table.Search table={@table}/>
  <data_table.Table table={@table} label={tray.label} empty="This tray is empty.">
    view cell(row, field) {
      summary = row.summary
      match field {
        "summary.subject" => <a class="row-link title" href="/desk/{summary.id}">
          {summary.subject}
        </a>
        "summary.asked_at" => "{locale.moment_date(summary.asked_at)}"
        "summary.status" => <StatusBadge status={summary.status}/>
        "summary.fee" => "{row.fee}"
        "summary.balance" => "{row.balance}"
        else => "{@table.cell_text(row, field)}"
      }
    }
  </data_table.Table>
  <data_table.Footer table={@table}/>
}
