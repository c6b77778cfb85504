// An order's payments and refunds, as the clerk and the requester both see them.
import fields
import locale
import extra/data_table { column }
import ../../share/books { BookEntry }
import ./wording { dollars, kind_name }

// A void has no row, and is shown on the one that it strikes out.
data Row { position: Int, entry: BookEntry, void: BookEntry? }
Row is fields.Fields

fn rows_for(entries: [BookEntry]) -> List<Row> {
  var rows = List<Row>()
  for position, entry in entries {
    rows.push(Row { position, entry, void: none })
    if entry.kind is :void(voided, _) { rows[voided].void = entry }
  }

  rows.filter(row => row.entry.kind is not :void(_, _))
}

// `beside_entry` goes beside each entry that could be voided, and is given its position.
pub view EntryTable(entries: [BookEntry], beside_entry: view(Int)) {
  live columns = [
    column("kind", "Entry", sortable: false, cell_class: "wrap", has_data: false),
    column("entry.at", "Date", sortable: false, width: 128),
    column("entry.method", "Method", sortable: false, width: 88),
    column("entry.clerk", "Clerk", sortable: false, width: 128, cell_class: "wrap"),
    column("entry.cents", "Amount", sortable: false, width: 128, numeric: true),
  ]
  live table = data_table.table(rows_for(entries), it => "{it.position}", @columns, is_paged: false)

  <data_table.Table table={@table} label="Payments and refunds" class="entries">
    // As in item_table.stet, a build refuses to pass `beside_entry` through the table's own body.
    view body() {
      <data_table.Rows table={@table}>
        view row(index, drawn) {
          <data_table.TableRow table={@table} index={index} row={drawn}>
            view cell(row, field) {
              text = cell_text(row.entry, field)
              if row.void is some(void) and void.kind is :void(_, reason) {
                <del>{text}</del>
                if field == "kind" {
                  <small class="written">
                    "Voided by {void.clerk} on {locale.moment_date(void.at)}: {reason}"
                  </small>
                }
              } else if field == "kind" {
                <div class="row"><span>{text}</span> beside_entry(row.position)</div>
              } else {
                "{text}"
              }
            }
          </data_table.TableRow>
        }
      </data_table.Rows>
    }
  </data_table.Table>
}

fn cell_text(entry: BookEntry, field: Str) -> Text {
  match field {
    "kind" => kind_name(entry.kind)
    "entry.at" => locale.moment_date(entry.at)
    "entry.method" => entry.method.label
    "entry.clerk" => entry.clerk
    else => dollars(entry.cents)
  }
}
