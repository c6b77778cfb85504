// What a requester hasn't paid for documents that their other requests have released.
import server/backend { Staff }
import ./access
import ./saved_requests { saved_order }
import ./state { State }

pub fn owed_on_others(db: State, staff: Staff, id: Str) -> Int {
  other_requests(db, id).sum(other_id => debt_on(db, staff, other_id))
}

fn debt_on(db: State, staff: Staff, id: Str) -> Int {
  claim result == max(unpaid_on(db, id), 0)

  stored = db.requests.get(id) else panic("a request is never removed")
  if access.read_as_clerk(staff, stored).stage is :accepted(order) { order.debt() } else { 0 }
}

// The ids of the other requests by the same person.
pub fn other_requests(db: State, id: Str) -> List<Text> {
  claim result.all_distinct(other_id => other_id)
  claim every other_id: Text {
    result.has(other_id)
      == (other_id != id and db.requests.row(other_id)?.owner == db.requester_of(id))
  }

  ids = db.requests.all_with_key(it => it.requester, db.requester_of(id)).keys()
  ids.filter(other_id => other_id != id)
}

// The price of a request's released documents less what's paid, whatever its status.
pub spec fn unpaid_on(db: State, id: Str) -> Int {
  opaque
  order = saved_order(db, id) else return 0
  if order.predates_books { return 0 }
  released = order.items.filter(item => item.outcome is :released)
  released.sum(item => item.charge.copying + item.charge.review) - order.paid()
}
