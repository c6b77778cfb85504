// The conditions behind `State.rules`. Each compares the State before a change with the State after
// it.
import time
import server/private_rows
import ../share/books { BookEntry }
import ../share/document { Document }
import ../share/estimate { Item, Outcome, has_no_repeats }
import ../share/order { Order, no_higher_in_sum }
import ../share/pricing { Charge }
import ./marks { Figures, Mark }
import ./offers
import ./request { Request, most_requests_a_day }
import ./state { State }
import ./titles { title_key }

// ## Fees

pub fn accepted_fees_never_rise(before: State, after: State) -> Bool {
  all_changed_requests(before, after, (_, earlier, later) => {
    :accepted(old_order) = earlier.stage else return true
    :accepted(order) = later.stage else return false
    if not has_no_higher_charge(order, old_order) { return false }
    proof no_higher_in_sum(order.items, old_order.items)
    order.fee() <= old_order.fee()
  })
}

fn has_no_higher_charge(order: Order, old_order: Order) -> Bool {
  claim result == order.is_no_dearer_than(old_order)

  if order.items.size != old_order.items.size { return false }
  for i, item in order.items {
    Item { line, charge, .. } = old_order.items[i]
    if item.line != line { return false }
    if item.charge.copying > charge.copying or item.charge.review > charge.review { return false }
  }

  true
}

pub fn released_review_is_free(before: State, after: State) -> Bool {
  all_acceptances(before, after, (_, _, order) => {
    order.items.all(
      item => item.charge.review == 0 or not before.releases.has(item.line.document_id)
    )
  })
}

pub fn accepts_current_estimate(before: State, after: State, user_id: Str) -> Bool {
  all_acceptances(before, after, (requester_id, earlier, order) => {
    :offered(estimate) = earlier.stage else return false
    requester_id == user_id and order.version == estimate.version and order.items.all(item => {
      line = item.line
      is_released = before.releases.has(line.document_id)
      estimate.lines.has(line)
        and item.charge == estimate.rates.charge(line.pages, line.review_minutes, is_released)
    })
  })
}

pub fn orders_have_each_document_once(before: State, after: State) -> Bool {
  all_acceptances(before, after, (_, _, order) => {
    not order.items.is_empty() and has_no_repeats(order.items.map(item => copy item.line))
  })
}

pub fn receipts_show_what_was_accepted(before: State, after: State) -> Bool {
  start_true = all_acceptances(before, after, (_, earlier, order) => {
    :offered(estimate) = earlier.stage else return false
    order.rates == estimate.rates
      and order.deposit_limit == estimate.deposit_limit
      and order.accepted_fee == order.fee()
      and order.items.all(item => {
        was_released = before.releases.has(item.line.document_id)
        item.outcome is :pending
          and item.copied_pages is none
          and item.review == if was_released { :already_released } else { :charged }
      })
  })

  start_true and all_changed_orders(before, after, (earlier, later) => {
    later.version == earlier.version
      and later.rates == earlier.rates
      and later.deposit_limit == earlier.deposit_limit
      and later.accepted_fee == earlier.accepted_fee
  })
}

pub fn withheld_documents_are_free(before: State, after: State) -> Bool {
  all_changed_orders(before, after, (earlier, later) => {
    charges_for_withheld(earlier) or not charges_for_withheld(later)
  })
}

fn charges_for_withheld(order: Order) -> Bool {
  order.items.any(
    item => item.outcome is :withheld(_) and item.charge != Charge { copying: 0, review: 0 }
  )
}

// ## The counter

pub fn books_start_empty(before: State, after: State) -> Bool {
  all_acceptances(before, after, (_, _, order) => {
    order.entries.is_empty() and not order.is_collected and not order.predates_books
  })
}

pub fn entries_are_permanent(before: State, after: State) -> Bool {
  all_changed_orders(before, after, (earlier, later) => {
    count = earlier.entries.size
    later.entries.size >= count and later.entries[..count] == earlier.entries[..]
  })
}

pub fn paid_stays_within_accepted_fee(before: State, after: State) -> Bool {
  all_changed_orders(before, after, (earlier, later) => {
    later.paid() == earlier.paid() or 0 <= later.paid() <= later.accepted_fee
  })
}

// With this and `entries_are_permanent`, a past day's takings never change.
pub fn entries_say_when_and_who(before: State, after: State, now: Moment, user_id: Str) -> Bool {
  all_new_entries(before, after, (_, entry) => {
    entry.at == now and entry.clerk == (before.names.get(user_id) else "")
  })
}

pub fn entries_fit_their_orders(before: State, after: State) -> Bool {
  all_new_entries(before, after, (order, entry) => match entry.kind {
    :payment => 1 <= entry.cents <= order.fee() - order.paid()
    :refund => order.fee() - order.paid() <= entry.cents <= -1
    :void(position, _) => order.entries.get(position) is some(voided)
      and voided.kind is :payment | :refund
      and entry.cents == -voided.cents
      and entry.method == voided.method
      and order.entries.all(it => it.kind is not :void(other, _) or other != position)
  })
}

pub fn old_orders_stay_off_the_books(before: State, after: State) -> Bool {
  all_changed_orders(before, after, (earlier, later) => {
    later.predates_books == earlier.predates_books
      and (not earlier.predates_books or later.entries.size == earlier.entries.size)
  })
}

// This doesn't call `Order.deposit`, or a slip there would change the rule along with the code.
pub fn releases_wait_for_deposit(before: State, after: State) -> Bool {
  all_changed_orders(before, after, (earlier, later) => {
    limit = earlier.deposit_limit else return true
    review = earlier.items.sum(item => item.charge.review)
    review <= limit.units or earlier.paid() >= review or releases_nothing(earlier, later)
  })
}

fn releases_nothing(earlier: Order, later: Order) -> Bool {
  claim result
    == (later.items.size == earlier.items.size and every i in 0..earlier.items.size {
      later.items[i].outcome is not :released or earlier.items[i].outcome is :released
    })

  if later.items.size != earlier.items.size { return false }
  for i, item in earlier.items {
    if later.items[i].outcome is :released and item.outcome is not :released { return false }
  }

  true
}

pub fn collections_wait_for_payment(before: State, after: State) -> Bool {
  all_changed_orders(before, after, (earlier, later) => {
    if earlier.is_collected or not later.is_collected { return true }
    later.paid() >= later.fee()
      and later.items.all(item => item.outcome is not :pending)
      and later.items.any(item => item.outcome is :released)
  })
}

pub fn collections_are_final(before: State, after: State) -> Bool {
  all_changed_orders(
    before,
    after,
    (earlier, later) => later.is_collected or not earlier.is_collected,
  )
}

// ## Estimates

// With this, a version names just one estimate, and so tells whether a requester saw the current
// one.
pub fn versions_are_never_reused(before: State, after: State) -> Bool {
  all_changed_requests(before, after, (_, earlier, later) => {
    if later.stage is :offered(estimate) and later.stage != earlier.stage {
      earlier.estimates_sent < estimate.version <= later.estimates_sent
    } else {
      earlier.estimates_sent <= later.estimates_sent
    }
  })
}

pub fn estimates_match_their_lists(before: State, after: State) -> Bool {
  after.requests.all_changes(before.requests, (id, _, _) => {
    estimate = offers.on_offer(after, id) else return true
    if offers.on_offer(before, id) == estimate { return true }
    estimate.rates == after.rates
      and estimate.deposit_limit == after.deposit_limit
      and not estimate.lines.is_empty()
      and offers.matches_list(after, id, estimate.lines)
  })
}

pub fn changes_take_back_estimates(before: State, after: State) -> Bool {
  after.listings.all_changes(before.listings, (key, _, _) => not is_on_offer(after, key.0))
    and after.documents.all_changes(before.documents, (id, earlier, later) => {
      if earlier?.line(id) == later?.line(id) { return true }
      listings = after.listings.all_with_key(it => it.document, id).keys()
      listings.all(key => not is_on_offer(after, key.0))
    })
}

fn is_on_offer(db: State, request_id: Str) -> Bool { offers.on_offer(db, request_id) is not none }

// ## Releases

// Without this, a document could go out and still have its review charged to the next person.
pub fn releases_are_recorded(before: State, after: State) -> Bool {
  all_changed_requests(before, after, (_, earlier, later) => {
    has_recorded_releases(after, later) or not has_recorded_releases(before, earlier)
  })
}

fn has_recorded_releases(db: State, request: Request) -> Bool {
  :accepted(order) = request.stage else return true
  order.items.all(item => item.outcome is not :released or db.releases.has(item.line.document_id))
}

pub fn releases_are_permanent(before: State, after: State) -> Bool {
  after.releases.all_old_rows(before.releases, _ => false)
    and after.documents.all_changes(before.documents, (_, _, document) => document is not none)
}

// The public list is for good, so nothing may get onto it by any other way. One order has to
// account for all that a change publishes, since a search for each document would be slow.
pub fn only_releases_go_public(before: State, after: State, now: Moment) -> Bool {
  ids = published_ids(before, after)
  if ids.is_empty() { return true }
  no_order_accounts_for_them = all_changed_orders(before, after, (earlier, later) => {
    not ids.all(id => earlier.has_outcome(id, :pending) and later.has_outcome(id, :released))
  })

  not no_order_accounts_for_them and ids.all(id => after.releases.get(id) == now)
}

fn published_ids(before: State, after: State) -> List<Text> {
  claim every id in result { not before.releases.has(id) and after.releases.has(id) }

  var ids = List<Text>()
  _ = after.releases.all_changes(before.releases, (id, _, _) => {
    ids.push(id)
    true
  })

  ids.filter(id => not before.releases.has(id) and after.releases.has(id))
}

// ## Titles

pub fn titles_are_new(before: State, after: State) -> Bool {
  after.documents.all_new_values(
    before.documents,
    document => title_key(document.title),
    key => after.documents.count_by(it => it.title, key) <= 1,
  )
}

pub fn former_titles_are_remembered(before: State, after: State) -> Bool {
  miss_none = after.documents.all_changes(before.documents, (id, earlier, later) => {
    title = earlier?.title else return true
    later?.title == title or not before.releases.has(id) or after.former_titles.has((id, title))
  })

  miss_none and after.former_titles.all_changes(before.former_titles, (key, old_row, _) => {
    (id, title) = key
    old_row is none and before.releases.has(id) and before.documents.get(id)?.title == title
  })
}

// `titles_are_new` covers the title that a released document still has.
pub fn former_titles_go_to_no_other(before: State, after: State) -> Bool {
  after.documents.all_changes(before.documents, (id, earlier, later) => {
    document = later else return true
    key = title_key(document.title)
    if earlier is some(was) and title_key(was.title) == key { return true }
    after.former_titles.all_with_key(it => it.title, key).keys().all(former => former.0 == id)
  })
}

// ## What's final

pub fn outcomes_are_final(before: State, after: State) -> Bool {
  all_changed_orders(before, after, (earlier, later) => keeps_outcomes(earlier, later))
}

fn keeps_outcomes(earlier: Order, later: Order) -> Bool {
  claim result
    == (later.items.size == earlier.items.size and every i in 0..earlier.items.size {
      earlier.items[i].outcome is :pending or later.items[i].outcome == earlier.items[i].outcome
    })

  if later.items.size != earlier.items.size { return false }
  for i, item in earlier.items {
    if item.outcome is not :pending and later.items[i].outcome != item.outcome { return false }
  }

  true
}

pub fn endings_are_final(before: State, after: State) -> Bool {
  all_changed_requests(before, after, (_, earlier, later) => {
    has_ended = earlier.stage is :withdrawn | :closed(_)
    not has_ended or later.stage == earlier.stage
  })
}

// ## Who may change what

pub fn requests_stay_on_file(before: State, after: State, user_id: Str) -> Bool {
  after.requests.all_changes(before.requests, (_, old_row, new_row) => {
    stored = new_row else return false
    if old_row is some(earlier) { stored.owner == earlier.owner } else { stored.owner == user_id }
  })
}

pub fn requests_keep_to_daily_limit(before: State, after: State, now: Moment) -> Bool {
  keep_their_dates =
    all_changed_requests(before, after, (_, earlier, later) => later.asked_at == earlier.asked_at)

  keep_their_dates and after.requests.all_changes(before.requests, (_, old_row, new_row) => {
    (none, some(stored)) = (old_row, new_row) else return true
    request = stored.read(private_rows.read_as(stored.owner)) else never
    asked_today =
      after.requests.count_by(it => it.requester_and_day, (stored.owner, time.date(now)))
    request.asked_at == now and asked_today <= most_requests_a_day
  })
}

pub fn changes_only_own_requests(before: State, after: State, user_id: Str) -> Bool {
  after.requests.all_old_rows(before.requests, stored => stored.owner == user_id)
    and after.documents.all_changes(before.documents, (_, _, _) => false)
    and after.notes.all_changes(before.notes, (_, _, _) => false)
    and after.releases.all_changes(before.releases, (_, _, _) => false)
    and after.former_titles.all_changes(before.former_titles, (_, _, _) => false)
    and after.marks.all_changes(before.marks, (_, _, _) => false)
    and after.listings.all_changes(before.listings, (_, _, _) => false)
}

pub fn requester_and_clerk_differ(
  before: State,
  after: State,
  user_id: Str,
  is_clerk: Bool,
) -> Bool {
  lists_for_others = after.listings.all_changes(before.listings, (key, _, _) => {
    after.requests.read(key.0, stored => stored.owner != user_id) else false
  })

  lists_for_others and all_changed_requests(before, after, (requester_id, earlier, later) => {
    if later.stage == earlier.stage { return true }
    match (earlier.stage, later.stage) {
      (_, :withdrawn) | (:offered(_), :accepted(_)) => requester_id == user_id

      // A clerk's correction to the catalog takes back their own estimate along with the rest.
      (:offered(_), :revising) => is_clerk
      else => requester_id != user_id
    }
  })
}

// ## Marks

pub fn figures_are_marked(before: State, after: State, user_id: Str) -> Bool {
  after.documents.all_changes(before.documents, (id, earlier, later) => {
    mark = after.marks.get((id, user_id)) else Mark {}
    if earlier is none { return mark.has_entered }
    replaced_figures(earlier, later) is none or mark.changed_from is not none
  })
}

pub fn marks_are_true(before: State, after: State, user_id: Str) -> Bool {
  after.marks.all_changes(before.marks, (key, old_row, new_row) => {
    (id, clerk_id) = key
    (earlier, later) = (before.documents.get(id), after.documents.get(id))
    was = old_row else Mark {}
    mark = new_row else return false
    clerk_id == user_id
      and mark != Mark {}
      and mark.has_entered == (was.has_entered or (earlier is none and later is not none))
      and mark.changed_from
        == if was.changed_from is none {
          replaced_figures(earlier, later)
        } else {
          was.changed_from
        }
  })
}

// A document's earlier figures, if either has changed.
fn replaced_figures(earlier: Document?, later: Document?) -> Figures? {
  Document { pages, review_minutes, .. } = try earlier
  if later?.pages == pages and later?.review_minutes == review_minutes { return none }
  Figures { pages, review_minutes }
}

// ## Helpers

// Tests each request that was added or edited, given its requester's id and its earlier and later
// selves. A new one counts as having just been asked.
fn all_changed_requests(
  before: State,
  after: State,
  rule: fn(Str, Request, Request) -> Bool,
) -> Bool {
  after.requests.all_changes(before.requests, (_, old_row, new_row) => {
    stored = new_row else return true
    later = stored.read(private_rows.read_as(stored.owner)) else never
    if old_row is some(old_stored) {
      earlier = old_stored.read(private_rows.read_as(old_stored.owner)) else never
      rule(stored.owner, earlier, later)
    } else {
      rule(stored.owner, Request(later.subject, later.description, later.asked_at), later)
    }
  })
}

// Tests each order that this change made, given its requester's id and the request as it was.
fn all_acceptances(before: State, after: State, rule: fn(Str, Request, Order) -> Bool) -> Bool {
  all_changed_requests(before, after, (requester_id, earlier, later) => {
    :accepted(order) = later.stage else return true
    earlier.stage is :accepted(_) or rule(requester_id, earlier, order)
  })
}

// Tests each order that was already accepted, given its earlier and later selves.
fn all_changed_orders(before: State, after: State, rule: fn(Order, Order) -> Bool) -> Bool {
  all_changed_requests(before, after, (_, earlier, later) => {
    :accepted(old_order) = earlier.stage else return true
    :accepted(order) = later.stage else return true  // `accepted_fees_never_rise` refuses this.
    rule(old_order, order)
  })
}

// Tests each new entry, given its order as it was. A change can add only one to an order.
fn all_new_entries(before: State, after: State, rule: fn(Order, BookEntry) -> Bool) -> Bool {
  all_changed_orders(before, after, (earlier, later) => {
    count = earlier.entries.size
    if later.entries.size <= count { return true }
    later.entries.size == count + 1 and rule(earlier, later.entries[count])
  })
}
