// The list of documents that a clerk puts together for a request, and sends as its estimate.
import calls { Seen }
import text_search
import server/backend { Staff, Tx }
import ../share/estimate { Estimate, Line }
import ./access
import ./catalog { Cataloged, Particulars }
import ./marks { Mark }
import ./notices
import ./offers
import ./request { Request }
import ./saved_requests { is_same_or_taken_back, offer_in, saved_order }
import ./state { State }
import ./titles { title_key }

// What a clerk decides on when they press Send. `estimate` is the one on offer, or else the one
// that Send would offer. `marks` has the requester's own, by the id of each listed document that
// has one.
pub data Proposal { estimate: Estimate, marks: Map<Text, Mark> }

// `owed` is what the requester hasn't paid for documents that their other requests have released.
pub data Worksheet { proposal: Proposal, documents: List<Cataloged>, owed: Int }

const most_matches = 20

export query open(staff: Staff, db: State, id: Text) -> Worksheet {
  claim if succeeds { are_requesters_marks(result.proposal.marks, db, id) }
  claim if succeeds {
    result.owed == other_requests(db, id).sum(other_id => max(unpaid_on(db, other_id), 0))
  }

  request = access.request_to_handle(db, staff, id)
  Worksheet {
    proposal: Proposal {
      estimate: current_estimate(db, id, request),
      marks: requesters_marks(db, id),
    },
    documents: catalog.find_all(db, staff, listed_ids(db, id)),
    owed: other_requests(db, id).sum(other_id => debt_on(db, staff, other_id)),
  }
}

fn debt_on(db: State, staff: Staff, id: Str) -> Int {
  claim result == max(unpaid_on(db, id), 0)

  stored = db.requests.get(id) else panic("a request is never removed")
  if access.read_as_clerk(staff, stored).stage is :accepted(order) { order.debt() } else { 0 }
}

// The price of a request's released documents less what's paid, whatever its status.
spec fn unpaid_on(db: State, id: Str) -> Int {
  opaque
  order = saved_order(db, id) else return 0
  if order.predates_books { return 0 }
  released = order.items.filter(item => item.outcome is :released)
  released.sum(item => item.charge.copying + item.charge.review) - order.paid()
}

// The ids of the other requests by the same person.
fn other_requests(db: State, id: Str) -> List<Text> {
  claim result.all_distinct(other_id => other_id)
  claim every other_id: Text {
    result.has(other_id)
      == (other_id != id and db.requests.row(other_id)?.owner == db.requester_of(id))
  }

  ids = db.requests.all_with_key(it => it.requester, db.requester_of(id)).keys()
  ids.filter(other_id => other_id != id)
}

fn requesters_marks(db: State, id: Str) -> Map<Text, Mark> {
  claim are_requesters_marks(result, db, id)

  requester_id = db.requester_of(id)
  var marks = Map<Text, Mark>()
  document_ids = listed_ids(db, id)
  for done, listed in document_ids {
    invariant every document_id: Text {
      marks.get(document_id)
        == if document_ids[..done].has(document_id) {
          db.marks.row((document_id, requester_id))
        } else {
          none
        }
    }

    if db.marks.get((listed, requester_id)) is some(mark) { marks[listed] = mark }
  }

  marks
}

// These are the marks that the requester has on the listed documents, and no others.
spec fn are_requesters_marks(marks: Map<Text, Mark>, db: State, id: Str) -> Bool {
  db.requests.row(id) is some(request) and every document_id: Text {
    marks.get(document_id)
      == if db.listings.has((id, document_id)) {
        db.marks.row((document_id, request.owner))
      } else {
        none
      }
  }
}

fn current_estimate(db: State, id: Str, request: Request) -> Estimate {
  if request.stage is :offered(estimate) { return estimate }
  request.next_estimate(db.rates, db.deposit_limit, listed_lines(db, id))
}

fn listed_lines(db: State, id: Str) -> List<Line> {
  claim if succeeds { offers.are_listed_lines(db, id, result) }

  listed_ids(db, id).map(listed => db.document(listed).line(listed))
}

// In the order that the clerk listed them.
fn listed_ids(db: State, id: Str) -> List<Text> {
  claim result.all_distinct(listed => listed)
  claim every listed in result { db.listings.has((id, listed)) }
  claim every key: (Text, Text) {
    if key.0 == id and db.listings.has(key) { result.has(key.1) }
  }

  rows = db.listings.all().under(id).to_list()
  prove rows.all_distinct(row => row.0)
  prove every row in rows { row.0.0 == id }
  prove rows.all_distinct(row => row.0.1)
  listings = rows.sorted_by(((_, listed_at)) => listed_at)
  prove listings.all_distinct(row => row.0.1)
  listings.map(((key, _)) => copy key.1)
}

// Documents that aren't on this list yet: the typed title's owner, and then the newest matches.
export query suggest(staff: Staff, db: State, id: Text, typed: Text) -> List<Cataloged> {
  // A title that's taken can't be entered as new, so typing it has to find the document that owns
  // it.
  claim if succeeds {
    every document_id: Text {
      if db.documents.row(document_id) is some(document)
          and title_key(document.title) == title_key(typed)
          and not db.listings.has((id, document_id)) {
        any suggested in result { suggested.id == document_id }
      }
    }
  }

  claim if succeeds {
    every former: (Text, Text) {
      if db.former_titles.has(former)
          and title_key(former.1) == title_key(typed)
          and not db.listings.has((id, former.0)) {
        any suggested in result { suggested.id == former.0 }
      }
    }
  }

  _ = access.request_to_handle(db, staff, id)
  same_ids = catalog.owners_of(db, typed)
  first_ids = same_ids.filter(same_id => not db.listings.has((id, same_id)))
  other_ids = newest_matches(db, id, typed).filter(other_id => not same_ids.has(other_id))
  found_ids = first_ids + other_ids
  prove every first in same_ids { db.listings.has((id, first)) or found_ids.has(first) }
  catalog.find_all(db, staff, found_ids)
}

// The ids of the newest documents that have every typed word, and aren't on this list yet.
fn newest_matches(db: State, id: Str, typed: Str) -> List<Text> {
  words = typed.words().list()
  var found = List<Text>()
  for row in db.documents.all().reversed() {
    if found.size == most_matches { break }
    (document_id, document) = (row.key(), row.value())
    if db.listings.has((id, document_id)) { continue }
    if words.all(word => text_search.contains(document.title, word)) { found.push(document_id) }
  }

  found
}

export mutation reuse(staff: Staff, edit db: State, edit tx: Tx, id: Text, document_id: Text) {
  _ = access.request_to_handle(db, staff, id)
  if db.listings.has((id, document_id)) { return }
  _ = db.document(document_id)
  begin_change(edit db, staff, tx, id)
  db.listings.insert((id, document_id), tx.now)
}

// Enters a document in the catalog, and lists it for this request.
export mutation add_new(staff: Staff, edit db: State, edit tx: Tx, id: Text, entry: Particulars) {
  begin_change(edit db, staff, tx, id)
  prove offer_in(db.requests.row(id)) is none
  document_id = catalog.enter(edit db, edit tx, particulars: entry)
  db.listings.insert((id, document_id), tx.now)

  // Without these, the rules about who handles a request, and the daily limit, only just prove.
  prove (tx.user_id, tx.now) == ((old tx).user_id, (old tx).now)
  prove (old db).requests.row(id) is some(was)
    and was.owner != tx.user_id
    and db.requests.row(id)?.owner == was.owner
  prove every any_id: Text {
    is_same_or_taken_back((old db).requests.row(any_id), db.requests.row(any_id))
  }
}

// The document stays in the catalog.
export mutation remove(staff: Staff, edit db: State, edit tx: Tx, id: Text, document_id: Text) {
  _ = access.request_to_handle(db, staff, id)
  if not db.listings.has((id, document_id)) { return }
  begin_change(edit db, staff, tx, id)
  db.listings.remove((id, document_id))
}

// Refuses to change the list of a request that's settled, and takes back any estimate on offer.
fn begin_change(edit db: State, staff: Staff, tx: Tx, id: Str) {
  var request = access.request_to_change(db, staff, tx, id)
  request.check_open()
  request.take_back_estimate(tx.now)
  db.save_request(id, request)
}

// allow(mass-assignment): `seen` is only compared, and what's sent comes from the saved list.
export mutation send(staff: Staff, edit db: State, edit tx: Tx, id: Text, seen: Seen<Proposal>) {
  var request = access.request_to_change(db, staff, tx, id)
  estimate = current_estimate(db, id, request)
  request.offer(estimate.rates, db.deposit_limit, estimate.lines, tx.now)
  seen.check_unchanged(Proposal { estimate, marks: requesters_marks(db, id) })
  db.save_request(id, request)
  notices.tell_requester(db, edit tx, id, :estimate_ready)
}

// ## What the rules can't see
//
// Nothing calls this. It's here for its claims about a route's arguments or its reply.

// `send` only goes through for a clerk who was shown every mark.
pub fn sends_only_with_marks_seen(
  staff: Staff,
  edit db: State,
  edit tx: Tx,
  id: Text,
  seen: Seen<Proposal>,
) {
  claim if succeeds { are_requesters_marks(seen.value.marks, old db, id) }

  send(staff, edit db, edit tx, id, seen)
}
