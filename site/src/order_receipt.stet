// What was accepted, what has become of each document, and what it comes to.
import ../../share/estimate { Item, Outcome }
import ../../share/order { Order }
import ./fee_card { FeeCard }
import ./item_table { ItemTable, ItemTitle }
import ./wording { dollars }

// `for_clerk` goes under each document's outcome, and `children` under the fee.
pub view OrderReceipt(order: Order, for_clerk: view(Item), children: view()) {
  <div class="with-fee">
    <div class="stack">
      <h2>"Accepted documents"</h2>
      <ItemTable items={order.items}>
        view document(item) {
          <ItemTitle item={item}>
            <OutcomeLabel outcome={item.outcome}/>
            for_clerk(item)
          </ItemTitle>
        }
      </ItemTable>
    </div>
    <FeeCard title="Fee" items={order.items} rates={order.rates}>
      <p class="status success">"Accepted, and will never rise"</p>
      if order.fee() < order.accepted_fee {
        <p>"Down from the {dollars(order.accepted_fee)} accepted."</p>
      }
      children()
    </FeeCard>
  </div>
}

view OutcomeLabel(outcome: Outcome) {
  match outcome {
    :pending => <span class="status">"Being prepared"</span>
    :released => <span class="status success">"Released"</span>
    :withheld(reason) => {
      <span class="status danger">"Withheld"</span>
      <span class="written">{reason}</span>
    }
  }
}
