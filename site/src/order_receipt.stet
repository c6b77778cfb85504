// What was accepted, what has become of each document, and what it comes to.
import ../../share/estimate { Item, Outcome }
import ../../share/order { Order }
import ./fee_card { FeeCard }
import ./item_table { ItemTable, ItemTitle }

// `buttons` goes beside each document's outcome, and `children` under the fee.
pub view OrderReceipt(order: Order, buttons: view(Item), children: view()) {
  <div class="with-fee">
    <div class="stack">
      <h2>"Accepted documents"</h2>
      <ItemTable items={order.items}>
        view document(item) {
          <ItemTitle item={item}>
            <div class="row"><OutcomeLabel outcome={item.outcome}/> buttons(item)</div>
          </ItemTitle>
        }
      </ItemTable>
    </div>
    <FeeCard title="Fee" items={order.items} rates={order.rates}>
      <p class="status success">"Accepted, and will never rise"</p>
      children()
    </FeeCard>
  </div>
}

view OutcomeLabel(outcome: Outcome) {
  match outcome {
    :pending => <span class="status">"Being prepared"</span>
    :released => <span class="status success">"Released"</span>
  }
}
