// What a clerk does with a request once its fee has been accepted.
import calls
import server/backend { Staff, Tx }
import ../share/order { Order }
import ./access
import ./request { Request }
import ./state { State }

export mutation release(
  staff: Staff,
  edit db: State,
  edit tx: Tx,
  id: Text,
  document_ids: List<Text>,
) {
  var request = access.request_to_handle(db, staff, id)
  order = order_awaiting(request, document_ids)
  count = order.items.count(item => document_ids.has(item.line.document_id))
  request.move_to(:accepted(order.with_released(document_ids)), :released(count), tx.now)
  db.save_request(id, request)
  publish(edit db, document_ids, tx.now)
}

// A document keeps the date of its first release.
fn publish(edit db: State, document_ids: [Text], now: Moment) {
  for document_id in document_ids {
    if not db.releases.has(document_id) { db.releases.insert(document_id, now) }
  }
}

// Returns the request's order, if each of these documents is still pending in it.
fn order_awaiting(request: Request, document_ids: [Text]) -> Order {
  order = request.stage.order() else fail calls.invalid("The requester hasn't accepted a fee.")
  if document_ids.is_empty() { fail calls.invalid("Choose at least one document.") }
  for document_id in document_ids {
    item =
      order.item(document_id) else fail calls.invalid("The requester didn't choose that document.")
    if item.outcome is not :pending {
      fail calls.invalid("“{item.line.title}” has already been dealt with.")
    }
  }

  order
}
