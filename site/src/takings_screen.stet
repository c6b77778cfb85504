// One day's entries, by the clerk's own time zone.
import locale
import time
import extra/data_table { column }
import ../../share/books { BookEntry, Method }
import ../../src/takings { Taking }
import ./layout { Shell }
import ./wording { dollars, kind_name }

view TakingsScreen(edit day: time.Date? = none) at "/takings" in Shell {
  live now = await Server.takings.clock()
  live shown_day = if @day is none { locale.local_date(@now) } else { @day }

  <title>"Takings"</title>
  <header>
    <hgroup>
      <h1>"Takings"</h1>
      <p>"A void counts on the day that it's made, so a past day never changes."</p>
    </hgroup>
    <input type="date" aria-label="Day" class="day" value={@shown_day} on.change={@day = value}/>
  </header>
  if bounds(@shown_day) is some((start, end)) {
    <DayTakings start={start} end={end}/>
  } else {
    <p class="alert">"That day can't be shown."</p>
  }
}

// When the clocks change, a day isn't 24 hours long.
fn bounds(shown_day: time.Date?) -> (Moment, Moment)? {
  (day, midnight) = (try shown_day, time.TimeOfDay.from_ms_since_midnight(0))
  (try locale.moment_at(day, midnight), try locale.moment_at(try day.plus_days(1), midnight))
}

view DayTakings(start: Moment, end: Moment) {
  live takings = Server.takings.between(start, end)

  if @takings is some(takings) {
    <dl class="stats">
      for method in Method.all {
        <div>
          <dt>{method.label}</dt><dd class="total">{dollars(takings.totals[Int(method)])}</dd>
        </div>
      }
    </dl>
    <TakingsTable key={start} rows={takings.rows}/>
  } else if @takings.failure is some(failure) {
    <p class="alert danger">{failure.message}</p>
  }
}

view TakingsTable(rows: List<Taking>) {
  live columns = [
    column("entry.at", "Time"),
    column("requester", "Asked by", cell_class: "wrap"),
    column("kind", "Entry", sortable: false, cell_class: "wrap", has_data: false),
    column("entry.method", "Method"),
    column("entry.clerk", "Clerk", cell_class: "wrap"),
    column("entry.cents", "Amount", numeric: true),
  ]
  live table = data_table.table(rows, it => "{it.request_id}-{it.position}", @columns)

  <data_table.Table table={@table} label="Entries" empty="Nothing was recorded on this day.">
    view cell(row, field) {
      match field {
        "entry.at" => "{locale.moment_time(row.entry.at)}"
        "requester" => <a class="row-link title" href="/desk/{row.request_id}">{row.requester}</a>
        "kind" => "{describe(row.entry)}"
        "entry.method" => "{row.entry.method.label}"
        "entry.cents" => "{dollars(row.entry.cents)}"
        else => "{@table.cell_text(row, field)}"
      }
    }
  </data_table.Table>
  <data_table.Footer table={@table}/>
}

fn describe(entry: BookEntry) -> Text {
  :void(_, reason) = entry.kind else return kind_name(entry.kind)
  "Void of a {if entry.cents < 0 { "payment" } else { "refund" }}: {reason}"
}
