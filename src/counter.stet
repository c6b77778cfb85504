// What a clerk records at the counter.
import calls { Seen }
import server/backend { Staff, Tx }
import ../share/books { BookEntry, Kind, Method, Standing }
import ../share/order { Order }
import ../share/pricing { Dollars }
import ../share/progress { Reason }
import ./access
import ./account
import ./request { Request }
import ./saved_requests { saved_order }
import ./state { State }

export mutation pay(
  staff: Staff,
  edit db: State,
  edit tx: Tx,
  id: Text,
  seen: Seen<Standing>,
  amount: Dollars,
  method: Method,
) {
  request = access.request_to_change(db, staff, tx, id)
  order = order_as_seen(request, seen)
  if order.due() == 0 { fail calls.invalid("Nothing is due.") }
  if not 1 <= amount.units <= order.due() {
    fail calls.invalid("Enter an amount from $0.01 up to what's due.", field: "amount")
  }

  record(edit db, id, request, new_entry(db, tx, :payment, method, amount.units))
}

export mutation refund(
  staff: Staff,
  edit db: State,
  edit tx: Tx,
  id: Text,
  seen: Seen<Standing>,
  amount: Dollars,
  method: Method,
) {
  request = access.request_to_change(db, staff, tx, id)
  order = order_as_seen(request, seen)
  if order.overpaid() == 0 { fail calls.invalid("Nothing is overpaid.") }
  if not 1 <= amount.units <= order.overpaid() {
    fail calls.invalid("Enter an amount from $0.01 up to what's overpaid.", field: "amount")
  }

  record(edit db, id, request, new_entry(db, tx, :refund, method, -amount.units))
}

// `position` counts the order's entries from 0.
export mutation void(
  staff: Staff,
  edit db: State,
  edit tx: Tx,
  id: Text,
  seen: Seen<Standing>,
  position: Int,
  reason: Reason,
) {
  request = access.request_to_change(db, staff, tx, id)
  order = order_as_seen(request, seen)
  entry = order.entries.get(position) else fail calls.invalid("There's no such entry.")
  if entry.kind is :void(_, _) { fail calls.invalid("A void can't be voided.") }
  if order.is_voided(position) { fail calls.invalid("That entry has already been voided.") }
  record(
    edit db,
    id,
    request,
    new_entry(db, tx, :void(position, reason), entry.method, -entry.cents),
  )
}

export mutation collect(staff: Staff, edit db: State, edit tx: Tx, id: Text) {
  var request = access.request_to_change(db, staff, tx, id)
  order = request.order_on_books()
  if order.is_collected {
    fail calls.invalid("These copies have already been collected.")
  }

  if order.has_pending() {
    fail calls.invalid("Release or withhold every document first.")
  }

  if not order.has_copies_to_collect() { fail calls.invalid("No document has been released.") }
  if order.due() > 0 { fail calls.invalid("The fee has to be paid first.") }

  request.move_to(:accepted(Order { ..order, is_collected: true }), [:collected], tx.now)
  db.save_request(id, request)
}

fn order_as_seen(request: Request, seen: Seen<Standing>) -> Order {
  order = request.order_on_books()
  seen.check_unchanged(
    order.standing(),
    message: "The fee or what's paid has changed since you saw it, so nothing was recorded.",
  )
  order
}

fn new_entry(db: State, tx: Tx, kind: Kind, method: Method, cents: Int) -> BookEntry {
  BookEntry { at: tx.now, clerk: account.name_of(db, tx.user_id), kind, method, cents }
}

fn record(edit db: State, id: Str, take request: Request, entry: BookEntry) {
  var order = request.accepted_order()
  order.entries.push(entry)
  if order.paid() < 0 {
    fail calls.invalid("That would leave less than nothing paid.")
  }

  if order.paid() > order.accepted_fee {
    fail calls.invalid("That would leave more paid than the fee that was accepted.")
  }

  // An entry is on the receipt, so it has no line in the history.
  request.move_to(:accepted(order), [], entry.at)
  db.save_request(id, request)
}

// ## What the rules can't see
//
// Nothing calls this. It's here for its claims about a route's arguments or its reply.

// Each call that makes an entry.
pub type Call = pay(Dollars, Method) | refund(Dollars, Method) | void(Int, Reason)

// An entry is what the clerk asked for, and is only made if they saw the order as it stood.
pub fn records_just_what_was_asked(
  staff: Staff,
  edit db: State,
  edit tx: Tx,
  id: Text,
  seen: Seen<Standing>,
  call: Call,
) {
  claim if succeeds {
    new_entry_as_seen(old db, db, id, seen.value) is some(made) and match call {
      :pay(amount, method) =>
        made.kind is :payment and made.method == method and made.cents == amount.units
      :refund(amount, method) =>
        made.kind is :refund and made.method == method and made.cents == -amount.units
      :void(position, reason) => made.kind == Kind.void(position, reason)
    }
  }

  match call {
    :pay(amount, method) => pay(staff, edit db, edit tx, id, seen, amount, method)
    :refund(amount, method) => refund(staff, edit db, edit tx, id, seen, amount, method)
    :void(position, reason) => void(staff, edit db, edit tx, id, seen, position, reason)
  }
}

// The one entry that a change added to this order, if the clerk had seen the order as it was.
spec fn new_entry_as_seen(before: State, after: State, id: Str, seen: Standing) -> BookEntry? {
  (earlier, later) = (try saved_order(before, id), try saved_order(after, id))
  count = earlier.entries.size
  was_seen = seen.fee == earlier.fee() and seen.paid == earlier.paid() and seen.entry_count == count
  if was_seen and later.entries.size == count + 1 { later.entries[count] } else { none }
}
