// The dialogs in which a clerk enters or corrects a document.
import editing { Draft }
import icons { Icon }
import widgets/dialog
import ../../share/document { Department }
import ../../src/catalog { Cataloged, Particulars }
import ./layout { Field }

pub view NewDocumentButton(on.add: Particulars, ...button) {
  var is_open = false

  <button on.click={@is_open = true} ...><Icon name={icons.plus}/>"New document"</button>
  if @is_open {
    <NewDocumentDialog on.add={await on.add(value)} on.close={@is_open = false}/>
  }
}

view NewDocumentDialog(on.add: Particulars, on.close) {
  var draft = Draft<Particulars>.blank()

  <dialog.AlertDialog aria-label="Enter a document" on.close={on.close()}>
    <form
      edits={edit @draft}
      key={"new"}
      on.submit={
        await on.add(form)
        await on.close()
      }
    >
      <h2>"Enter a document"</h2>
      <ParticularsFields particulars={edit @draft}/>
      <footer>
        <button type="button" on.click={on.close()}>"Cancel"</button>
        <button class="primary">"Add document"</button>
      </footer>
    </form>
  </dialog.AlertDialog>
}

pub view EditDocumentDialog(document: Cataloged, on.close) {
  var draft = Draft.of(document.particulars)

  <dialog.AlertDialog aria-label="Edit a document" on.close={on.close()}>
    <form
      edits={edit @draft}
      key={document.id}
      on.submit={
        await Server.catalog.correct(document.id, form)
        await on.close()
      }
    >
      <h2>"Edit a document"</h2>
      if document.times_listed > 0 {
        <p class="alert">
          "A new title, page count or review time takes back any open estimate that lists this, "
          "for you to send again. Accepted fees stay as they are."
        </p>
      }
      <ParticularsFields particulars={edit @draft}/>
      <footer>
        <button type="button" on.click={on.close()}>"Cancel"</button>
        <button class="primary">"Save"</button>
      </footer>
    </form>
  </dialog.AlertDialog>
}

view ParticularsFields(edit particulars: Draft<Particulars>) {
  <div>
    <Field label="Title" value={edit @particulars.title} required autofocus/>
    <small class="muted">
      "The title is public once it's released, so don't name the requester."
    </small>
  </div>
  <label>
    "Department"
    <select value={edit @particulars.department}>
      for department in Department.all {
        <option value={department.name}>{department.label}</option>
      }
    </select>
  </label>
  <div class="field-row">
    <Field label="Page count" inputmode="numeric" value={edit @particulars.pages} required/>
    <Field
      label="Minutes to review"
      inputmode="numeric"
      value={edit @particulars.review_minutes}
      required
    />
  </div>
  <div>
    <label>
      "Private note"
      <textarea value={edit @particulars.note} placeholder="Only clerks see this."></textarea>
    </label>
  </div>
}
