// Asks a clerk whether to release documents, and shows each title that has changed.
import calls { Seen }
import widgets/dialog
import ../../share/estimate { Item }
import ../../share/order { Order }
import ../../src/filling

// The public list uses the catalog's title, which may have changed since the order was accepted.
data Outgoing { key document_id: Text, accepted_title: Text, public_title: Text }

type Question = closed | open(List<Outgoing>) | agreed

// One question serves a whole order, so that it stays open even if the button that asked it goes.
// Draw it with `ReleaseQuestion`.
pub helper release_question(id: Str, order: Order, public_title: fn(Item) -> Text) {
  var state = Question.closed
  pub live outgoing = if @state is :open(documents) { some(documents) } else { none }

  // Waits for the clerk's answer, and releases these documents if it's yes.
  pub fn ask_and_release(items: List<Item>) {
    // What's sent is what the question was about, even if a title changes while it's open.
    // allow(unchecked-edit): the question itself lists each title that has changed by now.
    seen_titles = Seen.of(order.items.map(item => public_title(item)))
    @state = :open(items.map(item => Outgoing {
      document_id: item.line.document_id,
      accepted_title: item.line.title,
      public_title: public_title(item),
    }))

    await until @state is not :open(_)
    if @state is :agreed {
      await Server.filling.release(id, items.map(item => copy item.line.document_id), seen_titles)
    }
  }

  pub fn answer(is_yes: Bool) {
    @state = if is_yes { :agreed } else { :closed }
  }
}

pub view ReleaseQuestion(question: release_question) {
  if question.outgoing is some(documents) {
    <ReleaseDialog documents={documents} on.answer={question.answer(value)}/>
  }
}

view ReleaseDialog(documents: [Outgoing], on.answer: Bool) {
  live what = if documents is [only] {
    "“{only.public_title}”"
  } else {
    "{documents.size} documents"
  }

  live retitled = documents.filter(it => it.public_title != it.accepted_title)

  <dialog.AlertDialog
    class="confirm"
    aria-label="Release {@what}?"
    aria-describedby="release-detail"
    on.close={on.answer(false)}
  >
    <h2>"Release {@what}?"</h2>
    <p id="release-detail">
      "A released document goes on the public list for good, without the requester's name."
      if not @retitled.is_empty() {
        " "
        <strong>
          "{@retitled.size.with_noun("title has", "titles have")} changed since acceptance."
        </strong>
      }
    </p>
    if not @retitled.is_empty() {
      <ul class="retitled" aria-label="Changed titles" tabindex="0">
        for document in @retitled {
          <li>
            <small class="muted">"Accepted as “{document.accepted_title}”"</small>
            <span>"Will be public as “{document.public_title}”"</span>
          </li>
        }
      </ul>
    }
    <div class="confirm-buttons">
      <button autofocus on.click={on.answer(false)}>"Cancel"</button>
      <button class="primary" on.click={on.answer(true)}>"Yes, release"</button>
    </div>
  </dialog.AlertDialog>
}
