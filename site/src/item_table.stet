// The itemized prices, as the clerk and the requester both see them.
import extra/data_table { column }
import ../../share/estimate { Item }
import ./wording { dollars, minutes, pages }

// `document` draws the first cell of a row.
pub view ItemTable(items: List<Item>, document: view(Item)) {
  live columns = [
    column("line.title", "Document", sortable: false, cell_class: "wrap"),
    column("charge.copying", "Copying", sortable: false, width: 104, cell_class: "copying"),
    column("charge.review", "Review", sortable: false, width: 104, cell_class: "review"),
    column("price", "Price", width: 104, numeric: true, cell_class: "price", has_data: false),
  ]
  live table = data_table.table(items, it => it.line.document_id, @columns, is_paged: false)

  <data_table.Table
    table={@table}
    label="Documents"
    empty="No documents are listed yet."
    class="items"
  >
    // The table's own body would pass `document` to two closures at once, which a build refuses.
    view body() {
      <data_table.Rows table={@table}>
        view row(index, drawn) {
          <data_table.TableRow table={@table} index={index} row={drawn}>
            view cell(item, field) {
              if field == "line.title" {
                document(item)
              } else {
                "{dollars(amount_in(field, item))}"
              }
            }
          </data_table.TableRow>
        }
      </data_table.Rows>
    }
  </data_table.Table>
}

fn amount_in(field: Str, item: Item) -> Int {
  match field {
    "charge.copying" => item.charge.copying
    "charge.review" => item.charge.review
    else => item.charge.total()
  }
}

// A document's title and size, with anything else that a screen has to say about it.
pub view ItemTitle(item: Item, children: view()) {
  <div class="document">
    <span class="title">{item.line.title}</span>
    <small class="size muted">
      "{page_figures(item)} · {minutes(item.line.review_minutes)} of review"
    </small>
    if item.review is :already_released {
      <span class="badge success">"Already released: no review charge"</span>
    }
    if item.review is :waived { <span class="badge success">"Review waived"</span> }
    children()
  </div>
}

fn page_figures(item: Item) -> Text {
  count = item.copied_pages else return pages(item.line.pages)
  "{pages(count)} copied, {item.line.pages.with_commas()} estimated"
}
