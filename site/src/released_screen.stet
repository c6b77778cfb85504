// The front page, where anyone can browse what has been released.
import fields
import icons { Icon }
import locale
import extra/data_table { DataTable, column }
import ../../src/released { Released }
import ./document_cells { department_column }
import ./layout { Shell }
import ./wording { dollars }

view ReleasedScreen() at "/" in Shell {
  live documents = await Server.released.list()

  <Welcome/>
  <div class="stack">
    <hgroup>
      <h2>"Already released"</h2>
      <p>"These cost only their copying. The list never says who asked for them."</p>
    </hgroup>
    <ReleasedTable documents={@documents}/>
  </div>
}

view Welcome() {
  <div class="welcome">
    <div class="stack">
      <h1>"Town records, priced piece by piece"</h1>
      <p>
        "See what each document costs before you agree to anything, and pay only for the ones you want."
      </p>
      <a class="button primary" href="/ask">"Ask for records" <Icon name={icons.arrow_right}/></a>
    </div>
    <ol>
      <li><strong>"Ask"</strong> "Tell the clerk what you're looking for. Asking is free."</li>
      <li><strong>"Trim"</strong> "Untick what you don't need, and watch the fee fall."</li>
      <li><strong>"Accept"</strong> "From then on, your fee can never rise."</li>
    </ol>
  </div>
}

// `month` is the month as it's shown, so that a search finds it.
data Row { document: Released, month: Text }
Row is fields.Fields

view ReleasedTable(documents: List<Released>) {
  live rows = documents.map(document => Row {
    document,
    month: locale.date(document.released_in.first_day(), :month_and_year),
  })

  live columns = [
    column("document.title", "Document", cell_class: "wrap"),
    department_column("document.department"),
    column("document.released_in", "First released", also_shows: ["month"]),
    column("document.pages", "Pages"),
    column("document.price", "Copying", searchable: false),
    data_table.actions_column("Ask for a copy", width: 140),
  ]
  live table = data_table.table(
    @rows,
    it => it.document.title,
    @columns,
    default_sort: "-document.released_in",
  )

  <DataTable table={@table} label="Released documents" empty="Nothing has been released yet.">
    view cell(row, field) {
      document = row.document
      match field {
        "document.title" => <span class="title">{document.title}</span>
        "document.released_in" => "{row.month}"
        "document.price" => "{dollars(document.price)}"
        "actions" => <a
          href="/ask?copy_of={document.title}"
          aria-label="Ask for a copy of {document.title}"
        >
          "Ask for a copy"
        </a>
        else => "{@table.cell_text(row, field)}"
      }
    }
  </DataTable>
}
