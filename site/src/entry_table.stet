// An order's payments and refunds, as the clerk and the requester both see them.
import fields
import locale
import extra/data_table { column }
import ../../share/books { BookEntry }
import ./wording { dollars, kind_name }

// A void has no row, and is shown on the one that it strikes out.
data Row { position: Int, entry: BookEntry, void: BookEntry? }
Row is fields.Fields

fn rows_for(entries: [BookEntry]) -> List<Row> {
  var rows = List<Row>()
  for position, entry in entries {
    rows.push(Row { position, entry, void: none })
    if entry.kind is :void(voided, _) { rows[voided].void = entry }
  }

  rows.filter(row => row.entry.kind is not :void(_, _))
}

// `for_clerk` goes beside each entry that could be voided, and is given its position.
pub view EntryTable(entries: [BookEntry], for_clerk: view(Int)) {
  live columns = [
    column("position", "Entry", sortable: false, cell_class: "wrap"),
    column("entry.at", "Date", sortable: false),
    column("entry.method", "Method", sortable: false),
    column("entry.clerk", "Clerk", sortable: false, cell_class: "wrap"),
    column("entry.cents", "Amount", sortable: false, numeric: true),
  ]
  live table = data_table.table(rows_for(entries), it => "{it.position}", @columns, is_paged: false)

  <data_table.Table table={@table} label="Payments and refunds" class="entries">
    view cell(row, field) {
      <div class="document">
        <div class="row">
          if row.void is none {
            <span>{cell_text(row.entry, field)}</span>
            if field == "position" { for_clerk(row.position) }
          } else {
            <del>{cell_text(row.entry, field)}</del>
          }
        </div>
        if field == "position" and row.void is some(void) and void.kind is :void(_, reason) {
          <small class="written">
            "Voided by {void.clerk} on {locale.moment_date(void.at)}: {reason}"
          </small>
        }
      </div>
    }
  </data_table.Table>
}

fn cell_text(entry: BookEntry, field: Str) -> Text {
  match field {
    "position" => kind_name(entry.kind)
    "entry.at" => locale.moment_date(entry.at)
    "entry.method" => entry.method.label
    "entry.clerk" => entry.clerk
    else => dollars(entry.cents)
  }
}
