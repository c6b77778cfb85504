// The list of documents that a clerk puts together for a request.
import text_search
import server/backend { Staff, Tx }
import ./access
import ./catalog { Cataloged, Entry }
import ./state { State }

pub data Worksheet { documents: List<Cataloged> }

const most_suggestions = 20

export query open(staff: Staff, db: State, id: Text) -> Worksheet {
  _ = access.request_to_handle(db, staff, id)
  Worksheet { documents: listed_ids(db, id).map(listed => catalog.find(db, staff, listed)) }
}

// In the order that the clerk listed them.
fn listed_ids(db: State, id: Str) -> List<Text> {
  listings = db.listings.all().under(id).to_list().sorted_by(((_, listed_at)) => listed_at)
  listings.map(((key, _)) => copy key.1)
}

// The newest entries of the catalog that have every typed word, and aren't on this list yet.
export query suggest(staff: Staff, db: State, id: Text, typed: Text) -> List<Cataloged> {
  words = typed.words().list()
  var found = List<Cataloged>()
  for row in db.documents.all().reversed() {
    if found.size == most_suggestions { break }
    (document_id, document) = (row.key(), row.value())
    if db.listings.has((id, document_id)) { continue }
    if words.all(word => text_search.contains(document.title, word)) {
      found.push(catalog.find(db, staff, document_id))
    }
  }

  found
}

export mutation reuse(staff: Staff, edit db: State, edit tx: Tx, id: Text, document_id: Text) {
  _ = access.request_to_estimate(db, staff, id)
  _ = db.document(document_id)
  if db.listings.has((id, document_id)) { return }
  db.listings.insert((id, document_id), tx.now)
}

// Enters a document in the catalog, and lists it for this request.
export mutation add_new(staff: Staff, edit db: State, edit tx: Tx, id: Text, entry: Entry) {
  _ = access.request_to_estimate(db, staff, id)
  document_id = tx.new_id()
  catalog.save(edit db, document_id, entry)
  db.listings.insert((id, document_id), tx.now)
}

// The document stays in the catalog.
export mutation remove(staff: Staff, edit db: State, id: Text, document_id: Text) {
  _ = access.request_to_estimate(db, staff, id)
  if not db.listings.has((id, document_id)) { return }
  db.listings.remove((id, document_id))
}
