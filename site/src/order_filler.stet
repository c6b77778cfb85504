// Where a clerk deals with each document that a requester accepted.
import widgets/dialog
import ../../share/estimate { Item }
import ../../share/order { Order }
import ../../src/catalog { Cataloged }
import ../../src/filling
import ./document_cells { PrivateNote }
import ./order_receipt { OrderReceipt }
import ./reason_dialog { ReasonDialog }
import ./wording { dollars }

pub view OrderFiller(id: Str, order: Order, documents: [Cataloged]) {
  live pending = order.items.filter(item => item.outcome is :pending)

  <OrderReceipt order={order}>
    view for_clerk(item) {
      listed = documents.first_where(it => it.id == item.line.document_id)
      is_pending = item.outcome is :pending
      if is_pending and item.charge.review > 0 and listed?.is_released == true {
        <span class="badge primary">"Since released to someone else"</span>
      }
      <PrivateNote note={listed?.entry.note else ""}/>
      <div class="row item-buttons">
        if is_pending { <PendingButtons id={id} item={item}/> }
        if item.charge.review > 0 { <WaiveButton id={id} item={item}/> }
      </div>
    }
    if not @pending.is_empty() {
      <button class="primary" on.click={await release(id, @pending)}>
        "Release all that remain"
      </button>
    }
  </OrderReceipt>
}

view PendingButtons(id: Str, item: Item) {
  live title = item.line.title
  var is_withholding = false

  <button class="small" aria-label="Release {@title}" on.click={await release(id, [item])}>
    "Release"
  </button>
  <button class="small ghost" aria-label="Withhold {@title}" on.click={@is_withholding = true}>
    "Withhold"
  </button>
  if @is_withholding {
    <ReasonDialog
      title="Withhold “{@title}”?"
      verb="Withhold it"
      on.confirm={await Server.filling.withhold(id, item.line.document_id, value)}
      on.close={@is_withholding = false}
    />
  }
}

view WaiveButton(id: Str, item: Item) {
  <button
    class="small ghost"
    aria-label="Waive review of {item.line.title}"
    on.click={
      question = "Take {dollars(item.charge.review)} off this fee?"
      if await dialog.confirm(question, detail: "It can't be put back.", accept: "Yes, waive") {
        await Server.filling.waive_review(id, item.line.document_id)
      }
    }
  >
    "Waive review"
  </button>
}

fn release(id: Text, items: List<Item>) {
  what = if items is [only] { "“{only.line.title}”" } else { "{items.size} documents" }
  detail = "A released document goes on the public list for good, without the requester's name."
  if await dialog.confirm("Release {what}?", detail: detail, accept: "Yes, release") {
    await Server.filling.release(id, items.map(item => copy item.line.document_id))
  }
}
