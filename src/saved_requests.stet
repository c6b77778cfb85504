// How a proof reads a saved request. None of this is built, so it can look inside a private row.
import server/private_rows { Private }
import ../share/estimate { Estimate }
import ../share/order { Order }
import ./request { Request }
import ./state { State }

pub spec fn offer_in(row: Private<Request>?) -> Estimate? {
  stored = try row
  request = try stored.read(private_rows.read_as(stored.owner))
  if request.stage is :offered(estimate) { estimate } else { none }
}

pub spec fn saved_order(db: State, id: Str) -> Order? {
  stored = try db.requests.row(id)
  request = try stored.read(private_rows.read_as(stored.owner))
  if request.stage is :accepted(order) { order } else { none }
}

// Whether a row is as it was, or has just had its estimate taken back.
pub spec fn is_same_or_taken_back(earlier: Private<Request>?, later: Private<Request>?) -> Bool {
  if identical(earlier, later) { return true }
  (some(old_row), some(row)) = (earlier, later) else return false
  reader = private_rows.read_as(row.owner)
  (some(was), some(now)) = (old_row.read(reader), row.read(reader)) else return false
  was.stage is :offered(_)
    and now.stage is :revising
    and now.estimates_sent == was.estimates_sent
    and now.asked_at == was.asked_at
}
