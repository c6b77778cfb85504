// What a clerk records at the counter.
import calls { Seen }
import server/backend { Staff, Tx }
import ../share/books { BookEntry, Kind, Method, Standing }
import ../share/order { Order }
import ../share/pricing { Dollars }
import ../share/progress { Reason }
import ./access
import ./account
import ./request { Request }
import ./state { State }

export mutation pay(
  staff: Staff,
  edit db: State,
  edit tx: Tx,
  id: Text,
  seen: Seen<Standing>,
  amount: Dollars,
  method: Method,
) {
  request = access.request_to_change(db, staff, tx, id)
  order = order_as_seen(request, seen)
  if order.due() == 0 { fail calls.invalid("Nothing is due.") }
  if not 1 <= amount.units <= order.due() {
    fail calls.invalid("Enter an amount from $0.01 up to what's due.", field: "amount")
  }

  record(edit db, id, request, new_entry(db, tx, :payment, method, amount.units))
}

export mutation refund(
  staff: Staff,
  edit db: State,
  edit tx: Tx,
  id: Text,
  seen: Seen<Standing>,
  amount: Dollars,
  method: Method,
) {
  request = access.request_to_change(db, staff, tx, id)
  order = order_as_seen(request, seen)
  if order.overpaid() == 0 { fail calls.invalid("Nothing is overpaid.") }
  if not 1 <= amount.units <= order.overpaid() {
    fail calls.invalid("Enter an amount from $0.01 up to what's overpaid.", field: "amount")
  }

  record(edit db, id, request, new_entry(db, tx, :refund, method, -amount.units))
}

// `position` counts the order's entries from 0.
export mutation void(
  staff: Staff,
  edit db: State,
  edit tx: Tx,
  id: Text,
  seen: Seen<Standing>,
  position: Int,
  reason: Reason,
) {
  request = access.request_to_change(db, staff, tx, id)
  order = order_as_seen(request, seen)
  entry = order.entries.get(position) else fail calls.invalid("There's no such entry.")
  if entry.kind is :void(_, _) { fail calls.invalid("A void can't be voided.") }
  if order.is_voided(position) { fail calls.invalid("That entry has already been voided.") }
  record(
    edit db,
    id,
    request,
    new_entry(db, tx, :void(position, reason), entry.method, -entry.cents),
  )
}

export mutation collect(staff: Staff, edit db: State, edit tx: Tx, id: Text) {
  var request = access.request_to_change(db, staff, tx, id)
  order = order_on_books(request)
  if order.is_collected {
    fail calls.invalid("These copies have already been collected.")
  }

  if order.has_pending() {
    fail calls.invalid("Release or withhold every document first.")
  }

  if not order.has_copies_to_collect() { fail calls.invalid("No document has been released.") }
  if order.due() > 0 { fail calls.invalid("The fee has to be paid first.") }

  request.move_to(:accepted(Order { ..order, is_collected: true }), :collected, tx.now)
  db.save_request(id, request)
}

fn order_as_seen(request: Request, seen: Seen<Standing>) -> Order {
  order = order_on_books(request)
  seen.check_unchanged(
    order.standing(),
    message: "The fee or what's paid has changed since you saw it, so nothing was recorded.",
  )
  order
}

fn order_on_books(request: Request) -> Order {
  order = request.accepted_order()
  if order.predates_books {
    fail calls.invalid("This request was complete before the desk kept books.")
  }

  order
}

fn new_entry(db: State, tx: Tx, kind: Kind, method: Method, cents: Int) -> BookEntry {
  BookEntry { at: tx.now, clerk: account.name_of(db, tx.user_id), kind, method, cents }
}

fn record(edit db: State, id: Str, request: Request, entry: BookEntry) {
  var order = request.accepted_order()
  order.entries.push(entry)
  if order.paid() < 0 {
    fail calls.invalid("That would leave less than nothing paid.")
  }

  if order.paid() > order.accepted_fee {
    fail calls.invalid("That would leave more paid than the fee that was accepted.")
  }

  db.save_request(id, Request { ..request, stage: :accepted(order) })
}
