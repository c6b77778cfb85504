// Where a clerk lists the documents that match a request.
import icons { Icon }
import extra/data_table { column }
import widgets/combobox
import ../../src/catalog { Cataloged }
import ../../src/worksheets { Worksheet }
import ./document_cells { EditButton, TitleWithNote }
import ./document_forms { EditDocumentDialog, NewDocumentButton }
import ./wording { minutes, pages }

pub view WorksheetEditor(id: Str, sheet: Worksheet) {
  <div class="stack">
    <h2>"Matching documents"</h2>
    <div class="row">
      <CatalogPicker id={id}/>
      <NewDocumentButton on.add={await Server.worksheets.add_new(id, value)}/>
    </div>
    <ListedDocuments id={id} sheet={sheet}/>
  </div>
}

view CatalogPicker(id: Str) {
  var typed = ""
  live suggestions = Server.worksheets.suggest(id, @typed)

  <div class="picker">
    <combobox.Combobox
      aria-label="Reuse a document from the catalog"
      placeholder="Reuse a document from the catalog…"
      text={@typed}
      options={@suggestions else []}
      no_options={if @suggestions is none { "" } else { "Nothing else in the catalog matches." }}
      on.input={@typed = value}
      on.pick={
        @typed = ""
        await Server.worksheets.reuse(id, value.id)
      }
    >
      view row(document) { <Suggestion document={document}/> }
    </combobox.Combobox>
  </div>
}

view Suggestion(document: Cataloged) {
  live entry = document.entry
  live requests = document.times_listed.with_noun("request", "requests")

  <div class="document">
    {@entry.title}
    <small class="muted">
      "{pages(@entry.pages)} · {minutes(@entry.review_minutes)} · listed in {@requests}"
    </small>
  </div>
}

view ListedDocuments(id: Str, sheet: Worksheet) {
  live columns = [
    column("entry.title", "Document", sortable: false, cell_class: "wrap"),
    column("entry.pages", "Pages", sortable: false),
    column("entry.review_minutes", "Minutes", sortable: false),
    data_table.actions_column("Actions", width: 96),
  ]
  live table = data_table.table(sheet.documents, it => it.id, @columns, is_paged: false)
  var edited_id: Text? = none

  <data_table.Table table={@table} label="Matching documents" empty="No documents are listed yet.">
    view cell(document, field) {
      match field {
        "entry.title" => <TitleWithNote document={document}/>
        "actions" => {
          <EditButton document={document} on.click={@edited_id = document.id}/>
          <RemoveButton id={id} document={document}/>
        }
        else => "{@table.cell_text(document, field)}"
      }
    }
  </data_table.Table>
  if sheet.documents.first_where(it => it.id == @edited_id) is some(document) {
    <EditDocumentDialog document={document} on.close={@edited_id = none}/>
  }
}

view RemoveButton(id: Str, document: Cataloged) {
  <button
    class="ghost icon small"
    aria-label="Remove {document.entry.title}"
    on.click={await Server.worksheets.remove(id, document.id)}
  >
    <Icon name={icons.x}/>
  </button>
}
