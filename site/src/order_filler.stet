// Where a clerk deals with each document that a requester accepted.
import widgets/dialog
import ../../share/estimate { Item }
import ../../share/order { Order }
import ../../src/filling
import ./order_receipt { OrderReceipt }

pub view OrderFiller(id: Str, order: Order) {
  live pending = order.items.filter(item => item.outcome is :pending)

  <OrderReceipt order={order}>
    view buttons(item) {
      if item.outcome is :pending { <PendingButtons id={id} item={item}/> }
    }
    if not @pending.is_empty() {
      <button class="primary" on.click={await release(id, @pending)}>
        "Release all that remain"
      </button>
    }
  </OrderReceipt>
}

view PendingButtons(id: Str, item: Item) {
  <button class="small" aria-label="Release {item.line.title}" on.click={await release(id, [item])}>
    "Release"
  </button>
}

fn release(id: Text, items: List<Item>) {
  what = if items is [only] { "“{only.line.title}”" } else { "{items.size} documents" }
  detail = "A released document goes on the public list for good, without the requester's name."
  if await dialog.confirm("Release {what}?", detail: detail, accept: "Yes, release") {
    await Server.filling.release(id, items.map(item => copy item.line.document_id))
  }
}
