// The clerks' trays of requests.
import locale
import extra/data_table { column }
import widgets/tabs
import ../../share/progress { Tray }
import ../../src/desk { Queued }
import ./layout { Shell }
import ./request_parts { StatusBadge, balance_text }
import ./wording { dollars }

view DeskScreen(edit tray: Tray = :to_estimate) at "/desk" in Shell {
  live queue = await Server.desk.queue(@tray)

  <title>"Requests"</title>
  <h1>"Requests"</h1>
  <tabs.Tabs
    id="trays"
    aria-label="Trays"
    items={Tray.all}
    selected={@tray}
    on.select={@tray = value}
  >
    view label(it) {
      "{it.label} "
      <span class="badge">"{@queue.counts[Int(it)]}"</span>
    }
  </tabs.Tabs>
  <tabs.Panel id="trays" class="stack">
    <TrayTable key={@tray} tray={@tray} requests={@queue.requests}/>
  </tabs.Panel>
}

view TrayTable(tray: Tray, requests: List<Queued>) {
  live columns = [
    column("summary.subject", "Request", cell_class: "wrap"),
    column("requester", "Asked by", cell_class: "wrap requester"),
    column("summary.asked_at", "Received"),
    column("summary.status", "Status"),
    column("summary.fee", "Fee", hidden: tray is :to_estimate, numeric: true),
    column("summary.balance", "Balance", hidden: tray is :to_estimate | :finished, numeric: true),
  ]

  // Whoever has waited longest comes first.
  live order = if tray is :finished { "-summary.asked_at" } else { "summary.asked_at" }
  live table = data_table.table(requests, it => it.summary.id, @columns, default_sort: @order)

  <data_table.Search table={@table}/>
  <data_table.Table table={@table} label={tray.label} empty="This tray is empty.">
    view cell(queued, field) {
      summary = queued.summary
      match field {
        "summary.subject" => <a class="row-link title" href="/desk/{summary.id}">
          {summary.subject}
        </a>
        "summary.asked_at" => "{locale.moment_date(summary.asked_at)}"
        "summary.status" => <StatusBadge status={summary.status}/>
        "summary.fee" => "{summary.fee.map(fee => dollars(fee)) else ""}"
        "summary.balance" => "{balance_text(summary)}"
        else => "{@table.cell_text(queued, field)}"
      }
    }
  </data_table.Table>
  <data_table.Footer table={@table}/>
}
