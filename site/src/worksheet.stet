// Where a clerk lists the documents that match a request.
import calls
import icons { Icon }
import widgets/combobox
import ../../share/estimate { Item, deposit_for }
import ../../src/catalog { Cataloged }
import ../../src/marks { Mark }
import ../../src/worksheets { Worksheet }
import ./document_cells { CatalogTitle, EditButton, PrivateNote }
import ./document_forms { EditDocumentDialog, NewDocumentButton }
import ./fee_card { DepositNotice, FeeCard }
import ./item_table { ItemTable, ItemTitle }
import ./wording { dollars, minutes, pages }

pub view WorksheetEditor(id: Str, sheet: Worksheet, is_sent: Bool) {
  live estimate = sheet.proposal.estimate
  live marks = sheet.proposal.marks
  live released_ids = sheet.documents.filter(it => it.is_released).map(it => copy it.id)
  live items = @estimate.lines.map(line => @estimate.price(line, @released_ids))
  live decision = calls.deciding_on(sheet.proposal)

  <div class="with-fee">
    <div class="stack">
      <h2>"Matching documents"</h2>
      <div class="row">
        <CatalogPicker id={id}/>
        <NewDocumentButton on.add={await Server.worksheets.add_new(id, value)}/>
      </div>
      <ListedDocuments id={id} items={@items} documents={sheet.documents} marks={@marks}/>
    </div>
    <FeeCard title="Estimate {@estimate.version}" items={@items} rates={@estimate.rates}>
      <DepositNotice deposit={deposit_for(@items, @estimate.deposit_limit)}/>

      // A long list may have its marks out of sight.
      if not @marks.is_empty() {
        <p class="alert warning">
          "The requester set the pages or minutes of {@marks.size.with_noun("document", "documents")}."
        </p>
      }
      if sheet.owed > 0 {
        <p class="owed alert warning">
          "The requester owes {dollars(sheet.owed)} on other requests."
        </p>
      }
      if is_sent {
        <p class="status success">"Sent to the requester"</p>
        <small class="muted">"Changing the list takes it back until you send it again."</small>
      } else {
        <button
          class="primary"
          disabled={@items.is_empty()}
          on.click={await Server.worksheets.send(id, @decision.seen)}
        >
          "Send estimate"
        </button>
        <small class="muted">"The requester can't see this list until you send it."</small>
      }
    </FeeCard>
  </div>
}

view CatalogPicker(id: Str) {
  var typed = ""
  live suggestions = Server.worksheets.suggest(id, @typed)

  <div class="picker">
    <combobox.Combobox
      aria-label="Reuse a document from the catalog"
      placeholder="Reuse a document from the catalog…"
      text={@typed}
      options={@suggestions else []}
      no_options={if @suggestions is none { "" } else { "Nothing else in the catalog matches." }}
      on.input={@typed = value}
      on.pick={
        @typed = ""
        await Server.worksheets.reuse(id, value.id)
      }
    >
      view row(document) { <Suggestion document={document}/> }
    </combobox.Combobox>
  </div>
}

view Suggestion(document: Cataloged) {
  live particulars = document.particulars
  live requests = document.times_listed.with_noun("request", "requests")

  <div class="document">
    <CatalogTitle document={document}/>
    <small class="muted">
      "{pages(@particulars.pages)} · {minutes(@particulars.review_minutes)} · listed in {@requests}"
    </small>
  </div>
}

view ListedDocuments(id: Str, items: List<Item>, documents: [Cataloged], marks: Map<Text, Mark>) {
  var edited_id: Text? = none

  <ItemTable items={items}>
    view document(item) {
      if documents.first_where(it => it.id == item.line.document_id) is some(listed) {
        <div class="with-buttons">
          <ItemTitle item={item}>
            if marks.get(listed.id) is some(mark) { <RequesterMark mark={mark}/> }
            <PrivateNote note={listed.particulars.note}/>
          </ItemTitle>
          <EditButton document={listed} on.click={@edited_id = listed.id}/>
          <RemoveButton id={id} document={listed}/>
        </div>
      }
    }
  </ItemTable>
  if documents.first_where(it => it.id == @edited_id) is some(edited) {
    <EditDocumentDialog document={edited} on.close={@edited_id = none}/>
  }
}

view RequesterMark(mark: Mark) {
  if mark.has_entered {
    <p class="requester-mark alert warning">"The requester entered this."</p>
  }
  if mark.changed_from is some(was) {
    <p class="requester-mark alert warning">
      "The requester changed this from {pages(was.pages)} and {minutes(was.review_minutes)}."
    </p>
  }
}

view RemoveButton(id: Str, document: Cataloged) {
  <button
    class="ghost icon small"
    aria-label="Remove {document.particulars.title}"
    on.click={await Server.worksheets.remove(id, document.id)}
  >
    <Icon name={icons.x}/>
  </button>
}
