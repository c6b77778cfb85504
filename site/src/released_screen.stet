// The front page, where anyone can browse what has been released.
import icons { Icon }
import locale
import extra/data_table { DataTable, column }
import ../../src/released { Released }
import ./document_cells { department_column }
import ./layout { Shell }
import ./wording { dollars }

view ReleasedScreen() at "/" in Shell {
  live documents = await Server.released.list()

  <Welcome/>
  <div class="stack">
    <hgroup>
      <h2>"Already released"</h2>
      <p>"These cost only their copying. The list never says who asked for them."</p>
    </hgroup>
    <ReleasedTable documents={@documents}/>
  </div>
}

view Welcome() {
  <div class="welcome">
    <div class="stack">
      <h1>"Town records, priced piece by piece"</h1>
      <p>
        "See what each document costs before you agree to anything, and pay only for the ones you want."
      </p>
      <a class="button primary" href="/ask">"Ask for records" <Icon name={icons.arrow_right}/></a>
    </div>
    <ol>
      <li><strong>"Ask"</strong> "Tell the clerk what you're looking for. Asking is free."</li>
      <li><strong>"Trim"</strong> "Untick what you don't need, and watch the fee fall."</li>
      <li><strong>"Accept"</strong> "From then on, your fee can never rise."</li>
    </ol>
  </div>
}

view ReleasedTable(documents: List<Released>) {
  live columns = [
    column("title", "Document", cell_class: "wrap"),
    department_column("department"),
    column("released_at", "First released"),
    column("pages", "Pages"),
    column("price", "Copying", searchable: false),
    data_table.actions_column("Ask for a copy", width: 140),
  ]
  live table = data_table.table(documents, it => it.id, @columns, default_sort: "-released_at")

  <DataTable table={@table} label="Released documents" empty="Nothing has been released yet.">
    view cell(document, field) {
      match field {
        "title" => <span class="title">{document.title}</span>
        "released_at" => "{locale.moment_date(document.released_at)}"
        "price" => "{dollars(document.price)}"
        "actions" => <a
          href="/ask?copy_of={document.title}"
          aria-label="Ask for a copy of {document.title}"
        >
          "Ask for a copy"
        </a>
        else => "{@table.cell_text(document, field)}"
      }
    }
  </DataTable>
}
