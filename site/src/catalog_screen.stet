// The clerks' catalog. For anyone else the query is refused, and they get the error page.
import extra/data_table { DataTable, column }
import ../../src/catalog
import ./document_cells { EditButton, TitleWithNote, department_column }
import ./document_forms { EditDocumentDialog, NewDocumentButton }
import ./layout { Shell }

view CatalogScreen() at "/catalog" in Shell {
  live documents = await Server.catalog.list()
  live columns = [
    column("particulars.title", "Document", cell_class: "wrap", also_shows: [
      "particulars.note", "former_titles",
    ]),
    department_column("particulars.department"),
    column("particulars.pages", "Pages"),
    column("particulars.review_minutes", "Review minutes"),
    column("times_listed", "Requests"),
    data_table.actions_column("Actions"),
  ]
  live table =
    data_table.table(@documents, it => it.id, @columns, default_sort: "particulars.title")
  var edited_id: Text? = none

  <title>"Catalog"</title>
  <header>
    <hgroup>
      <h1>"Catalog"</h1>
      <p>"Every document that the office has found, ready to use for the next request."</p>
    </hgroup>
    <NewDocumentButton class="primary" on.add={_ = await Server.catalog.add(value)}/>
  </header>
  <DataTable
    table={@table}
    label="Documents"
    empty="The documents that you list will be kept here."
  >
    view cell(document, field) {
      match field {
        "particulars.title" => <TitleWithNote document={document}/>
        "actions" => <EditButton document={document} on.click={@edited_id = document.id}/>
        else => "{@table.cell_text(document, field)}"
      }
    }
  </DataTable>
  if @documents.first_where(it => it.id == @edited_id) is some(document) {
    <EditDocumentDialog document={document} on.close={@edited_id = none}/>
  }
}
