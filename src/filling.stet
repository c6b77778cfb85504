// What a clerk does with a request once its fee has been accepted.
import calls
import server/backend { Staff, Tx }
import ../share/estimate { Item }
import ../share/order { Order }
import ../share/progress { Reason }
import ./access
import ./request { Request }
import ./state { State }

export mutation release(
  staff: Staff,
  edit db: State,
  edit tx: Tx,
  id: Text,
  document_ids: List<Text>,
) {
  var request = access.request_to_handle(db, staff, id)
  order = accepted_order(request)
  if document_ids.is_empty() { fail calls.invalid("Choose at least one document.") }
  for document_id in document_ids { _ = pending_item(order, document_id) }

  count = order.items.count(item => document_ids.has(item.line.document_id))
  request.move_to(:accepted(order.with_released(document_ids)), :released(count), tx.now)
  db.save_request(id, request)
  publish(edit db, document_ids, tx.now)
}

// A document keeps the date of its first release.
fn publish(edit db: State, document_ids: [Text], now: Moment) {
  claim every id: Text {
    db.releases.has(id) == ((old db).releases.has(id) or document_ids.has(id))
  }

  for done, document_id in document_ids {
    invariant every id: Text {
      db.releases.has(id) == ((old db).releases.has(id) or document_ids[..done].has(id))
    }

    if not db.releases.has(document_id) { db.releases.insert(document_id, now) }
  }
}

export mutation withhold(
  staff: Staff,
  edit db: State,
  edit tx: Tx,
  id: Text,
  document_id: Text,
  reason: Reason,
) {
  var request = access.request_to_handle(db, staff, id)
  order = accepted_order(request)
  title = pending_item(order, document_id).line.title
  request.move_to(:accepted(order.with_withheld(document_id, reason)), :withheld(title), tx.now)
  db.save_request(id, request)
}

export mutation waive_review(
  staff: Staff,
  edit db: State,
  edit tx: Tx,
  id: Text,
  document_id: Text,
) {
  var request = access.request_to_handle(db, staff, id)
  order = accepted_order(request)
  item = chosen_item(order, document_id)
  if item.charge.review == 0 {
    fail calls.invalid("“{item.line.title}” has no review charge.")
  }

  request.move_to(
    :accepted(order.with_review_waived(document_id)),
    :waived(item.line.title),
    tx.now,
  )
  db.save_request(id, request)
}

fn accepted_order(request: Request) -> Order {
  request.stage.order() else fail calls.invalid("The requester hasn't accepted a fee.")
}

fn chosen_item(order: Order, document_id: Str) -> Item {
  order.item(document_id) else fail calls.invalid("The requester didn't choose that document.")
}

fn pending_item(order: Order, document_id: Str) -> Item {
  item = chosen_item(order, document_id)
  if item.outcome is not :pending {
    fail calls.invalid("“{item.line.title}” has already been dealt with.")
  }

  item
}
