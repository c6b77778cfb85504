// Who may see and do what. Private rows can only be read here, so queries and mutations get theirs
// from these functions.
import calls
import server/backend { Staff, Tx, User }
import server/private_rows { Private }
import ./request { Request }
import ./state { Note, State }

// The owner of every note. No account has this id.
pub const clerks_office = "the clerk's office"

// Returns none if the row is someone else's.
pub fn read_own<T>(user: User, stored: Private<T>) -> read T? {
  from stored

  claim if result is not none { stored.owner == user.id }

  stored.read(private_rows.read_as(user.id))
}

// A clerk may read every row. Only the server makes a Staff, once it has checked the caller's role.
pub fn read_as_clerk<T>(_staff: Staff, stored: Private<T>) -> read T {
  from stored

  stored.read(private_rows.read_as(stored.owner)) else never
}

pub fn note(db: State, staff: Staff, document_id: Str) -> Note {
  stored = db.notes.get(document_id) else return ""
  read_as_clerk(staff, stored)
}

// The user's requests with their ids, newest first.
pub fn own_requests(db: State, user: User) -> List<(Text, Request)> {
  claim every own in result { db.requests.row(own.0)?.owner == user.id }

  rows = db.requests.all_with_key(it => it.requester, user.id).reversed().to_list()
  rows.filter_map(((id, stored)) => (copy id, copy (try read_own(user, stored))))
}

// How many of the clerk's own requests list each document, by its id.
pub fn times_listed_for_self(db: State, staff: Staff) -> Map<Text, Int> {
  var counts = Map<Text, Int>()
  for request_id in db.requests.all_with_key(it => it.requester, staff.id).keys() {
    for (_, document_id) in db.listings.all().under(request_id).keys() {
      counts.get_or_insert(document_id, 0) += 1
    }
  }

  counts
}

// Someone else's request gets the same answer as one that doesn't exist.
pub fn own_request(db: State, user: User, id: Str) -> Request {
  claim succeeds == (db.requests.row(id) is some(row) and row.owner == user.id)

  stored = db.requests.get(id) else fail calls.not_found(no_such_request)
  read_own(user, stored) else fail calls.not_found(no_such_request)
}

// A clerk who handled their own request would be setting their own fee.
pub fn request_to_handle(db: State, staff: Staff, id: Str) -> Request {
  claim succeeds == (db.requests.row(id) is some(row) and row.owner != staff.id)

  stored = db.requests.get(id) else fail calls.not_found(no_such_request)
  if stored.owner == staff.id {
    fail calls.forbidden("This is your own request, so another clerk has to handle it.")
  }

  read_as_clerk(staff, stored)
}

// The same, for a mutation. The rules go by `tx.user_id`, and a proof doesn't know that it's the
// clerk's.
pub fn request_to_change(db: State, staff: Staff, tx: Tx, id: Str) -> Request {
  if staff.id != tx.user_id { panic("a change is made for its caller") }
  request_to_handle(db, staff, id)
}

const no_such_request = "We can't find that request."
