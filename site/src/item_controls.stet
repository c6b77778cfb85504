// What a clerk is told of one accepted document, and can do with it.
import widgets/dialog
import ../../share/estimate { Item }
import ../../src/catalog { Cataloged }
import ../../src/filling
import ./count_form { CountButton }
import ./document_cells { PrivateNote }
import ./reason_button { ReasonButton }
import ./wording { dollars }

// `listed` is the document as the catalog has it now. It's held while the order's deposit is short.
pub view ItemControls(
  id: Str,
  item: Item,
  listed: Cataloged,
  is_held: Bool,
  predates_books: Bool,
  on.release,
) {
  is_pending = item.outcome is :pending

  if is_pending and listed.particulars.title != item.line.title {
    <p class="alert warning">"The public list will call this “{listed.particulars.title}”."</p>
  }
  if is_pending and item.charge.review > 0 and listed.is_released {
    <span class="badge primary">"Since released to someone else"</span>
  }
  <PrivateNote note={listed.particulars.note}/>
  <div class="row item-buttons">
    if is_pending {
      <PendingButtons id={id} item={item} is_held={is_held} on.release={await on.release()}/>
    }
    if item.outcome is not :withheld(_) and not predates_books {
      <CountButton id={id} line={item.line}/>
    }
    if item.charge.review > 0 { <WaiveButton id={id} item={item}/> }
  </div>
}

view PendingButtons(id: Str, item: Item, is_held: Bool, on.release) {
  live title = item.line.title

  <button
    class="small"
    aria-label="Release {@title}"
    disabled={is_held}
    on.click={await on.release()}
  >
    "Release"
  </button>
  <ReasonButton
    class="small ghost"
    aria-label="Withhold {@title}"
    question="Withhold “{@title}”?"
    verb="Withhold it"
    on.confirm={await Server.filling.withhold(id, item.line.document_id, value)}
  >
    "Withhold"
  </ReasonButton>
}

view WaiveButton(id: Str, item: Item) {
  <button
    class="small ghost"
    aria-label="Waive review of {item.line.title}"
    on.click={
      question = "Take {dollars(item.charge.review)} off this fee?"
      if await dialog.confirm(question, detail: "It can't be put back.", accept: "Yes, waive") {
        await Server.filling.waive_review(id, item.line.document_id)
      }
    }
  >
    "Waive review"
  </button>
}
