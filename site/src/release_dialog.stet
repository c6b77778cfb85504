// Asks a clerk whether to release documents, and shows each title that has changed.
import widgets/dialog

// The public list uses the catalog's title, which may have changed since the order was accepted.
pub data Outgoing { key document_id: Text, accepted_title: Text, public_title: Text }

pub view ReleaseDialog(documents: [Outgoing], on.answer: Bool) {
  live what = if documents is [only] {
    "“{only.public_title}”"
  } else {
    "{documents.size} documents"
  }

  live retitled = documents.filter(it => it.public_title != it.accepted_title)

  <dialog.AlertDialog
    class="confirm"
    aria-label="Release {@what}?"
    aria-describedby="release-detail"
    on.close={on.answer(false)}
  >
    <h2>"Release {@what}?"</h2>
    <p id="release-detail">
      "A released document goes on the public list for good, without the requester's name."
      if not @retitled.is_empty() {
        " "
        <strong>
          "{@retitled.size.with_noun("title has", "titles have")} changed since acceptance."
        </strong>
      }
    </p>
    if not @retitled.is_empty() {
      <ul class="retitled" aria-label="Changed titles" tabindex="0">
        for document in @retitled {
          <li>
            <small class="muted">"Accepted as “{document.accepted_title}”"</small>
            <span>"Will be public as “{document.public_title}”"</span>
          </li>
        }
      </ul>
    }
    <div class="confirm-buttons">
      <button autofocus on.click={on.answer(false)}>"Cancel"</button>
      <button class="primary" on.click={on.answer(true)}>"Yes, release"</button>
    </div>
  </dialog.AlertDialog>
}
