// The itemized prices, as the clerk and the requester both see them.
import extra/data_table { column }
import ../../share/estimate { Item }
import ./wording { dollars, minutes, pages }

// `document` draws the first cell of a row.
pub view ItemTable(items: List<Item>, document: view(Item)) {
  live columns = [
    column("line.title", "Document", sortable: false, cell_class: "wrap"),
    column("charge.copying", "Copying", sortable: false, width: 104, cell_class: "copying"),
    column("charge.review", "Review", sortable: false, width: 104, cell_class: "review"),
    column("price", "Price", width: 104, numeric: true, cell_class: "price", has_data: false),
  ]
  live table = data_table.table(items, it => it.line.document_id, @columns, is_paged: false)

  <data_table.Table
    table={@table}
    label="Documents"
    empty="No documents are listed yet."
    class="items"
  >
    view cell(item, field) {
      match field {
        "line.title" => document(item)
        "charge.copying" => "{dollars(item.charge.copying)}"
        "charge.review" => "{dollars(item.charge.review)}"
        else => "{dollars(item.charge.total())}"
      }
    }
  </data_table.Table>
}

// A document's title and size, with anything else that a screen has to say about it.
pub view ItemTitle(item: Item, children: view()) {
  <div class="document">
    <span class="title">{item.line.title}</span>
    <small class="muted">
      "{pages(item.line.pages)} · {minutes(item.line.review_minutes)} of review"
    </small>
    if item.review is :already_released {
      <span class="badge success">"Already released: no review charge"</span>
    }
    if item.review is :waived { <span class="badge success">"Review waived"</span> }
    children()
  </div>
}
