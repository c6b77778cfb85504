// The part of an estimate that a requester accepted.
import ./estimate { Item, fee_for }
import ./pricing { Charge, Rates }

// `accepted_fee` is what the items came to on the day. They may have come down since.
pub data Order { version: Int, rates: Rates, accepted_fee: Int, items: List<Item> }

pub fn Order.fee(self) -> Int { fee_for(@items) }

pub fn Order.is_complete(self) -> Bool { @items.all(item => item.outcome is not :pending) }

pub fn Order.item(self, document_id: Str) -> Item? {
  @items.first_where(item => item.line.document_id == document_id)
}

pub fn Order.with_released(self, document_ids: [Text]) -> Order {
  @with_changed(document_ids, item => Item { ..item, outcome: :released })
}

pub fn Order.with_withheld(self, document_id: Text, reason: Text) -> Order {
  free = Charge { copying: 0, review: 0 }
  @with_changed([document_id], item => Item { ..item, charge: free, outcome: :withheld(reason) })
}

pub fn Order.with_review_waived(self, document_id: Text) -> Order {
  @with_changed([document_id], item => Item {
    ..item,
    charge: Charge { ..item.charge, review: 0 },
    review: :waived,
  })
}

fn Order.with_changed(self, document_ids: [Text], change: fn(Item) -> Item) -> Order {
  items = @items.map(item => if document_ids.has(item.line.document_id) {
    change(item)
  } else {
    copy item
  })

  Order { ..self, items }
}
