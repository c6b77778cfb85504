// The list of documents that a clerk puts together for a request, and sends as its estimate.
import calls { Seen }
import server/backend { Staff, Tx }
import ../share/estimate { Estimate }
import ./access
import ./catalog { Cataloged, Particulars }
import ./debts { other_requests, unpaid_on }
import ./listings { listed_ids, listed_lines }
import ./marks { Mark, are_requesters_marks, requesters_marks }
import ./notices
import ./picker
import ./request { Request }
import ./saved_requests { is_same_or_taken_back, offer_in }
import ./state { State }

// What a clerk decides on when they press Send. `estimate` is the one on offer, or else the one
// that Send would offer. `marks` has the requester's own, by the id of each listed document that
// has one.
pub data Proposal { estimate: Estimate, marks: Map<Text, Mark> }

// `owed` is what the requester hasn't paid for documents that their other requests have released.
pub data Worksheet { proposal: Proposal, documents: List<Cataloged>, owed: Int }

// ## What the clerk sees

export query open(staff: Staff, db: State, id: Text) -> Worksheet {
  claim if succeeds { are_requesters_marks(result.proposal.marks, db, id) }
  claim if succeeds {
    result.owed == other_requests(db, id).sum(other_id => max(unpaid_on(db, other_id), 0))
  }

  request = access.request_to_handle(db, staff, id)
  Worksheet {
    proposal: Proposal {
      estimate: current_estimate(db, id, request),
      marks: requesters_marks(db, id),
    },
    documents: catalog.find_all(db, staff, listed_ids(db, id)),
    owed: debts.owed_on_others(db, staff, id),
  }
}

fn current_estimate(db: State, id: Str, request: Request) -> Estimate {
  if request.stage is :offered(estimate) { return estimate }
  request.next_estimate(db.rates, db.deposit_limit, listed_lines(db, id))
}

export query suggest(staff: Staff, db: State, id: Text, typed: Text) -> List<Cataloged> {
  // A title that's taken can't be entered as new, so typing it has to find its owner.
  claim if succeeds { picker.has_present_owners(result, db, id, typed) }
  claim if succeeds { picker.has_former_owners(result, db, id, typed) }

  _ = access.request_to_handle(db, staff, id)
  catalog.find_all(db, staff, picker.matching_ids(db, id, typed))
}

// ## Changing the list, and sending it

export mutation reuse(staff: Staff, edit db: State, edit tx: Tx, id: Text, document_id: Text) {
  _ = access.request_to_handle(db, staff, id)
  if db.listings.has((id, document_id)) { return }
  _ = db.document(document_id)
  begin_change(edit db, staff, tx, id)
  db.listings.insert((id, document_id), tx.now)
}

// Enters a document in the catalog, and lists it for this request.
export mutation add_new(staff: Staff, edit db: State, edit tx: Tx, id: Text, entry: Particulars) {
  begin_change(edit db, staff, tx, id)
  prove offer_in(db.requests.row(id)) is none
  document_id = catalog.enter(edit db, edit tx, particulars: entry)
  db.listings.insert((id, document_id), tx.now)

  // Without these, the rules about who handles a request, and the daily limit, only just prove.
  prove (tx.user_id, tx.now) == ((old tx).user_id, (old tx).now)
  prove (old db).requests.row(id) is some(was)
    and was.owner != tx.user_id
    and db.requests.row(id)?.owner == was.owner
  prove every any_id: Text {
    is_same_or_taken_back((old db).requests.row(any_id), db.requests.row(any_id))
  }
}

// The document stays in the catalog.
export mutation remove(staff: Staff, edit db: State, edit tx: Tx, id: Text, document_id: Text) {
  _ = access.request_to_handle(db, staff, id)
  if not db.listings.has((id, document_id)) { return }
  begin_change(edit db, staff, tx, id)
  db.listings.remove((id, document_id))
}

// Refuses to change the list of a request that's settled, and takes back any estimate on offer.
fn begin_change(edit db: State, staff: Staff, tx: Tx, id: Str) {
  var request = access.request_to_change(db, staff, tx, id)
  request.check_open()
  request.take_back_estimate(tx.now)
  db.save_request(id, request)
}

// allow(mass-assignment): `seen` is only compared, and what's sent comes from the saved list.
export mutation send(staff: Staff, edit db: State, edit tx: Tx, id: Text, seen: Seen<Proposal>) {
  var request = access.request_to_change(db, staff, tx, id)
  estimate = current_estimate(db, id, request)
  request.offer(estimate.rates, db.deposit_limit, estimate.lines, tx.now)
  seen.check_unchanged(Proposal { estimate, marks: requesters_marks(db, id) })
  db.save_request(id, request)
  notices.tell_requester(db, edit tx, id, :estimate_ready)
}

// ## What the rules can't see
//
// Nothing calls this. It's here for its claims about a route's arguments or its reply.

// `send` only goes through for a clerk who was shown every mark.
pub fn sends_only_with_marks_seen(
  staff: Staff,
  edit db: State,
  edit tx: Tx,
  id: Text,
  seen: Seen<Proposal>,
) {
  claim if succeeds { are_requesters_marks(seen.value.marks, old db, id) }

  send(staff, edit db, edit tx, id, seen)
}
