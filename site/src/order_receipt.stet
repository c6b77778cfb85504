// What was accepted, what has become of each document, and what it comes to.
import ../../share/estimate { Item, Outcome }
import ../../share/order { Order }
import ../../share/pricing { Rates }
import ./entry_table { EntryTable }
import ./fee_card { FeeCard }
import ./item_table { ItemTable, ItemTitle }
import ./wording { dollars, pages }

// The requester's page leaves the slots empty, and a clerk's fills them through `ClerksReceipt`.
// `beside_entry` is given the position of each entry that could be voided.
pub view OrderReceipt(
  order: Order,
  under_document: view(Item),
  beside_entry: view(Int),
  under_fee: view(),
) {
  <div class="with-fee">
    <div class="stack">
      <h2>"Accepted documents"</h2>
      <ItemTable items={order.items}>
        view document(item) {
          <ItemTitle item={item}>
            <UnchargedPages item={item} rates={order.rates}/>
            <OutcomeLabel outcome={item.outcome}/>
            under_document(item)
          </ItemTitle>
        }
      </ItemTable>
      if not order.entries.is_empty() {
        <h2>"Payments and refunds"</h2>
        <EntryTable entries={order.entries}>
          view beside_entry(position) { beside_entry(position) }
        </EntryTable>
      }
    </div>
    <FeeCard title="Fee" items={order.items} rates={order.rates}>
      <p class="status success">"Accepted, and will never rise"</p>
      if order.fee() < order.accepted_fee {
        <p>"Down from the {dollars(order.accepted_fee)} accepted."</p>
      }
      if order.predates_books {
        <p>"Nothing is due. This was complete before the desk recorded payments."</p>
      } else {
        <Balance order={order}/>
      }
      under_fee()
    </FeeCard>
  </div>
}

view Balance(order: Order) {
  <dl class="balance">
    if order.has_pending() and order.deposit() > 0 {
      <div><dt>"Deposit"</dt><dd>{dollars(order.deposit())}</dd></div>
    }
    <div><dt>"Paid"</dt><dd>{dollars(order.paid())}</dd></div>
    if order.overpaid() > 0 {
      <div><dt>"Overpaid"</dt><dd>{dollars(order.overpaid())}</dd></div>
    } else {
      <div><dt>"Due"</dt><dd>{dollars(order.due())}</dd></div>
    }
  </dl>
  if order.is_collected { <p class="status success">"Collected"</p> }
}

view UnchargedPages(item: Item, rates: Rates) {
  count = item.copied_pages else return
  charged = item.charged_pages(rates)

  if charged < count and item.outcome is not :withheld(_) {
    <small class="uncharged muted">"Charged for {pages(charged)}, since a fee never rises."</small>
  }
}

view OutcomeLabel(outcome: Outcome) {
  match outcome {
    :pending => <span class="status">"Being prepared"</span>
    :released => <span class="status success">"Released"</span>
    :withheld(reason) => {
      <span class="status danger">"Withheld"</span>
      <span class="written">{reason}</span>
    }
  }
}
