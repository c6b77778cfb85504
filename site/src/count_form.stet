// Where a clerk enters the pages that were really copied.
import widgets/dialog
import ../../share/estimate { Line }
import ../../src/filling
import ./layout { Field }
import ./wording { pages }

pub view CountButton(id: Str, line: Line) {
  var is_asking = false

  <button class="small ghost" aria-label="Count pages of {line.title}" on.click={@is_asking = true}>
    "Count pages"
  </button>
  if @is_asking {
    <CountDialog id={id} line={line} on.close={@is_asking = false}/>
  }
}

view CountDialog(id: Str, line: Line, on.close) {
  <dialog.AlertDialog aria-label="Count “{line.title}”" on.close={on.close()}>
    <form
      on.submit={
        await Server.filling.count_pages(id, line.document_id, form)
        await on.close()
      }
    >
      <hgroup>
        <h2>"Count “{line.title}”"</h2>
        <p>
          "It was estimated at {pages(line.pages)}. A count can lower its charge but never raise "
          "it, so what's taken off can't be put back by counting again."
        </p>
      </hgroup>
      <Field
        label="Pages copied"
        name="count"
        inputmode="numeric"
        autocomplete="off"
        required
        autofocus
      />
      <footer>
        <button type="button" on.click={on.close()}>"Cancel"</button>
        <button class="primary">"Save count"</button>
      </footer>
    </form>
  </dialog.AlertDialog>
}
