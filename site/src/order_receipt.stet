// What was accepted, and what it comes to.
import ../../share/order { Order }
import ./fee_card { FeeCard }
import ./item_table { ItemTable, ItemTitle }

pub view OrderReceipt(order: Order) {
  <div class="with-fee">
    <div class="stack">
      <h2>"Accepted documents"</h2>
      <ItemTable items={order.items}>
        view document(item) { <ItemTitle item={item}/> }
      </ItemTable>
    </div>
    <FeeCard title="Fee" items={order.items} rates={order.rates}>
      <p class="status success">"Accepted, and will never rise"</p>
    </FeeCard>
  </div>
}
