// What a clerk does with a request once its fee has been accepted.
import calls { Seen }
import server/backend { Staff, Tx }
import server/store
import ../share/books { Standing }
import ../share/estimate { Item }
import ../share/order { Order }
import ../share/pricing { CopiedPages }
import ../share/progress { Reason, Status, Step }
import ./access
import ./notices { News }
import ./request { Request }
import ./saved_requests { saved_order }
import ./state { State }

type Releases = store.Table<Text, Moment>

// `seen_titles` has one for each item of the order. They're the catalog's, which the public list
// shows, and which may have changed since the order was accepted.
export mutation release(
  staff: Staff,
  edit db: State,
  edit tx: Tx,
  id: Text,
  document_ids: List<Text>,
  seen_titles: Seen<List<Text>>,
) {
  var request = access.request_to_change(db, staff, tx, id)
  order = request.accepted_order()
  check_deposit(order)
  check_titles(db, order, seen_titles)
  filled = hand_over(edit db.releases, order, document_ids, tx.now)
  count = order.items.count(item => document_ids.has(item.line.document_id))
  request.move_to(:accepted(filled), [:released(count)], tx.now)
  tell_if_none_pending(db, edit tx, id, request)
  db.save_request(id, request)
}

fn check_deposit(order: Order) {
  claim if succeeds { not order.has_pending() or order.paid() >= order.deposit() }

  if order.deposit_due() > 0 { fail calls.invalid("The deposit has to be paid first.") }
}

fn check_titles(db: State, order: Order, seen_titles: Seen<List<Text>>) {
  claim if succeeds { has_every_title(seen_titles.value, db, order) }

  titles = order.items.map(item => Text(db.document(item.line.document_id).title))
  seen_titles.check_unchanged(titles)
}

spec fn has_every_title(titles: [Text], db: State, order: Order) -> Bool {
  opaque
  every item in order.items {
    db.documents.row(item.line.document_id) is some(document) and titles.has(document.title)
  }
}

// Puts these documents on the public list, and returns the order with them released.
fn hand_over(edit releases: Releases, order: Order, document_ids: [Text], now: Moment) -> Order {
  claim if succeeds { result.is_release_of(order, document_ids) }
  claim if succeeds { has_published(old releases, releases, document_ids, now) }

  // `is_release_of` would also hold of a release of nothing.
  claim if succeeds { result != order }

  // The proof of `rules.only_releases_go_public` needs this.
  claim if succeeds {
    every id: Text {
      if releases.has(id) and not (old releases).has(id) {
        releases.row(id) == now
          and order.has_outcome(id, :pending)
          and result.has_outcome(id, :released)
      }
    }
  }

  if document_ids.is_empty() { fail calls.invalid("Choose at least one document.") }
  for document_id in document_ids { _ = pending_item(order, document_id) }

  // Without these, `result != order` takes a long search to prove.
  prove every id in document_ids { order.has_outcome(id, :pending) }
  prove order.has_outcome(document_ids[0], :pending)
  publish(edit releases, document_ids, now)
  order.with_released(document_ids)
}

fn publish(edit releases: Releases, document_ids: [Text], now: Moment) {
  claim has_published(old releases, releases, document_ids, now)

  for done, document_id in document_ids {
    invariant has_published(old releases, releases, document_ids[..done], now)

    if not releases.has(document_id) { releases.insert(document_id, now) }
  }
}

// Just these documents have been added, and each keeps the date of its first release.
spec fn has_published(
  earlier: Releases,
  later: Releases,
  document_ids: [Text],
  now: Moment,
) -> Bool {
  every id: Text {
    later.row(id)
      == if document_ids.has(id) { some(earlier.row(id) else now) } else { earlier.row(id) }
  }
}

export mutation withhold(
  staff: Staff,
  edit db: State,
  edit tx: Tx,
  id: Text,
  document_id: Text,
  reason: Reason,
) {
  var request = access.request_to_change(db, staff, tx, id)
  order = request.accepted_order()
  title = pending_item(order, document_id).line.title
  request.move_to(:accepted(order.with_withheld(document_id, reason)), [:withheld(title)], tx.now)
  tell_if_none_pending(db, edit tx, id, request)
  db.save_request(id, request)
}

// This is for a deposit that never came, so it's stopped by a payment that the clerk hasn't seen.
export mutation withhold_rest(
  staff: Staff,
  edit db: State,
  edit tx: Tx,
  id: Text,
  seen: Seen<Standing>,
  reason: Reason,
) {
  var request = access.request_to_change(db, staff, tx, id)
  standing = request.accepted_order().standing()
  withhold_pending(edit request, reason, tx.now)
  seen.check_unchanged(standing)
  tell_if_none_pending(db, edit tx, id, request)
  db.save_request(id, request)
}

// This step is apart from its route for the sake of its claims. With it written out there, the
// rules about lists and the daily limit don't prove.
fn withhold_pending(edit request: Request, reason: Reason, now: Moment) {
  claim identical(request, Request {
    ..old request,
    stage: request.stage,
    history: request.history,
  })

  claim if succeeds {
    old request.stage is :accepted(earlier)
      and request.stage is :accepted(later)
      and later.is_rest_withheld(earlier, reason)
  }

  order = request.accepted_order()
  pending = order.items.filter(item => item.outcome is :pending)
  if pending.is_empty() {
    fail calls.invalid("Every document has already been dealt with.")
  }

  steps = pending.map(item => Step.withheld(item.line.title))
  request.move_to(:accepted(order.with_rest_withheld(reason)), steps, now)
}

export mutation waive_review(
  staff: Staff,
  edit db: State,
  edit tx: Tx,
  id: Text,
  document_id: Text,
) {
  var request = access.request_to_change(db, staff, tx, id)
  order = request.accepted_order()
  item = chosen_item(order, document_id)
  if item.charge.review == 0 {
    fail calls.invalid("“{item.line.title}” has no review charge.")
  }

  request.move_to(
    :accepted(order.with_review_waived(document_id)),
    [:waived(item.line.title)],
    tx.now,
  )
  db.save_request(id, request)
}

export mutation count_pages(
  staff: Staff,
  edit db: State,
  edit tx: Tx,
  id: Text,
  document_id: Text,
  count: CopiedPages,
) {
  var request = access.request_to_change(db, staff, tx, id)
  order = request.order_on_books()
  item = chosen_item(order, document_id)
  if item.outcome is :withheld(_) {
    fail calls.invalid("“{item.line.title}” was withheld, so it can't be counted.")
  }

  request.move_to(
    :accepted(order.with_count(document_id, count)),
    [:counted(item.line.title, count)],
    tx.now,
  )
  db.save_request(id, request)
}

fn tell_if_none_pending(db: State, edit tx: Tx, id: Str, request: Request) {
  if news_for(request.stage.status()) is some(news) {
    notices.tell_requester(db, edit tx, id, news)
  }
}

fn news_for(status: Status) -> News? {
  claim (result is some(:completed)) == (status is :complete)

  if status is :complete { return :completed }
  if status.tray is :at_counter { :at_counter } else { none }
}

fn chosen_item(order: Order, document_id: Str) -> Item {
  order.item(document_id) else fail calls.invalid("The requester didn't choose that document.")
}

fn pending_item(order: Order, document_id: Str) -> Item {
  item = chosen_item(order, document_id)
  if item.outcome is not :pending {
    fail calls.invalid("“{item.line.title}” has already been dealt with.")
  }

  item
}

// ## What the rules can't see
//
// Nothing calls these. Each is here for its claims about a route's arguments or its reply.

// A title could name the requester, so `release` makes none public that the clerk hasn't seen.
pub fn publishes_only_seen_titles(
  staff: Staff,
  edit db: State,
  edit tx: Tx,
  id: Text,
  document_ids: List<Text>,
  seen_titles: Seen<List<Text>>,
) {
  claim if succeeds {
    every published: Text {
      if db.releases.has(published) and not (old db).releases.has(published) {
        db.documents.row(published) is some(document) and seen_titles.value.has(document.title)
      }
    }
  }

  release(staff, edit db, edit tx, id, document_ids, seen_titles)
}

// A count is charged as the clerk gave it, and reaches nothing else.
pub fn counts_just_what_was_asked(
  staff: Staff,
  edit db: State,
  edit tx: Tx,
  id: Text,
  document_id: Text,
  count: CopiedPages,
) {
  claim succeeds
    == ((old db).requests.row(id)?.owner != staff.id
      and saved_order(old db, id) is some(order)
      and not order.predates_books
      and order.item(document_id)?.outcome is some(:pending | :released))

  claim if succeeds {
    saved_order(old db, id) is some(earlier)
      and saved_order(db, id) is some(later)
      and later.is_count_of(earlier, document_id, count)
  }

  claim every other_id: Text {
    other_id == id or db.requests.row(other_id) == (old db).requests.row(other_id)
  }

  claim identical(db, State { ..old db, requests: db.requests })

  count_pages(staff, edit db, edit tx, id, document_id, count)
}
