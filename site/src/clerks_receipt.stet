// An order's receipt, with what only a clerk gets.
import ../../share/estimate { Item }
import ../../share/order { Order }
import ./order_receipt { OrderReceipt }

// A clerk's printout is handed to the requester, so nothing that's passed to this is printed. The
// slots are those of `OrderReceipt`, and `children` comes after the receipt.
pub view ClerksReceipt(
  order: Order,
  under_document: view(Item),
  beside_entry: view(Int),
  under_fee: view(),
  children: view(),
) {
  <OrderReceipt order={order}>
    view under_document(item) { <Unprinted>under_document(item)</Unprinted> }
    view beside_entry(position) { <Unprinted>beside_entry(position)</Unprinted> }
    view under_fee() { <Unprinted>under_fee()</Unprinted> }
  </OrderReceipt>
  <Unprinted>children()</Unprinted>
}

// style.css also goes by this class to keep the layout's menu and dialog off the printout.
view Unprinted(children: view()) { <div class="for-clerk">children()</div> }
