// The part of an estimate that a requester accepted.
import ./estimate { Item, fee_for }
import ./pricing { Rates }

pub data Order { version: Int, rates: Rates, items: List<Item> }

pub fn Order.fee(self) -> Int { fee_for(@items) }

pub fn Order.is_complete(self) -> Bool { @items.all(item => item.outcome is not :pending) }

pub fn Order.item(self, document_id: Str) -> Item? {
  @items.first_where(item => item.line.document_id == document_id)
}

pub fn Order.with_released(self, document_ids: [Text]) -> Order {
  @with_changed(document_ids, item => Item { ..item, outcome: :released })
}

fn Order.with_changed(self, document_ids: [Text], change: fn(Item) -> Item) -> Order {
  items = @items.map(item => if document_ids.has(item.line.document_id) {
    change(item)
  } else {
    copy item
  })

  Order { ..self, items }
}
