// What's true of every estimate that's on offer, and why each change keeps it so.
import server/private_rows
import ../share/document { Document }
import ../share/estimate { Estimate, Line, has_no_repeats }
import ./request
import ./saved_requests { offer_in }
import ./state { State }

pub spec fn are_all_current(db: State) -> Bool {
  opaque
  every id: Text {
    if offer_in(db.requests.row(id)) is some(estimate) { are_listed_lines(db, id, estimate.lines) }
  }
}

// The lines are just the documents that are listed for this request, once each, and as the catalog
// has them now.
pub spec fn are_listed_lines(db: State, request_id: Str, lines: [Line]) -> Bool {
  opaque
  are_listed = every line in lines {
    db.listings.row((request_id, line.document_id)) is not none
      and describes(line, db.documents.row(line.document_id))
  }

  leave_none_out = every key: (Text, Text) {
    if key.0 == request_id and db.listings.row(key) is not none {
      any line in lines { line.document_id == key.1 }
    }
  }

  are_listed and leave_none_out and lines.all_distinct(line => line.document_id)
}

// This doesn't call `Document.line`, or a slip there would change the rule along with the code.
fn describes(line: Line, cataloged: Document?) -> Bool {
  cataloged is some(document)
    and line.title == document.title
    and line.pages == document.pages
    and line.review_minutes == document.review_minutes
}

// ## The same, for a running server to test

pub fn all_match_their_lists(db: State) -> Bool {
  claim if result { are_all_current(db) }

  for id in db.requests.all().keys() {
    estimate = on_offer(db, id) else continue
    if not matches_list(db, id, estimate.lines) { return false }
  }

  true
}

pub fn matches_list(db: State, request_id: Str, lines: [Line]) -> Bool {
  claim result == are_listed_lines(db, request_id, lines)

  are_listed = lines.all(line => {
    db.listings.has((request_id, line.document_id))
      and describes(line, db.documents.get(line.document_id))
  })

  listings = db.listings.all().under(request_id).keys()
  document_ids = Set.of(lines.map(line => copy line.document_id))
  leave_none_out = listings.all(key => document_ids.has(key.1))
  are_listed and leave_none_out and has_no_repeats(lines)
}

pub fn on_offer(db: State, request_id: Str) -> Estimate? {
  claim identical(result, offer_in(db.requests.row(request_id)))

  stored = try db.requests.get(request_id)
  request = stored.read(private_rows.read_as(stored.owner)) else never
  if request.stage is :offered(estimate) { estimate } else { none }
}

// ## From one change to the next

pub proof fn stay_current(before: State, after: State) {
  claim if are_all_current(before)
      and new_ones_match(before, after)
      and old_ones_are_undisturbed(before, after) {
    are_all_current(after)
  }
}

pub spec fn new_ones_match(before: State, after: State) -> Bool {
  opaque
  every id: Text {
    if offer_in(after.requests.row(id)) is some(estimate)
        and not stays_on_offer(before, after, id) {
      are_listed_lines(after, id, estimate.lines)
    }
  }
}

pub spec fn old_ones_are_undisturbed(before: State, after: State) -> Bool {
  opaque
  every key: (Text, Text) {
    if stays_on_offer(before, after, key.0) { has_same_listing(before, after, key) }
  }
}

spec fn stays_on_offer(before: State, after: State, id: Str) -> Bool {
  offer = offer_in(after.requests.row(id))
  offer is not none and identical(offer, offer_in(before.requests.row(id)))
}

spec fn has_same_listing(before: State, after: State, key: (Text, Text)) -> Bool {
  if before.listings.row(key) is none { return after.listings.row(key) is none }
  (was, now) = (before.documents.row(key.1), after.documents.row(key.1))
  after.listings.row(key) is not none
    and (was?.title, was?.pages, was?.review_minutes)
      == (now?.title, now?.pages, now?.review_minutes)
}
