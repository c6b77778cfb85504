// The picker's search of the catalog, for documents to list on a worksheet.
import text_search
import ./catalog { Cataloged }
import ./state { State }
import ./titles { title_key }

const most_matches = 20

// The documents that aren't on this list yet: the typed title's owner, and then the newest matches.
pub fn matching_ids(db: State, id: Str, typed: Str) -> List<Text> {
  same_ids = catalog.owners_of(db, typed)
  first_ids = same_ids.filter(same_id => not db.listings.has((id, same_id)))
  other_ids = newest_matches(db, id, typed).filter(other_id => not same_ids.has(other_id))
  found_ids = first_ids + other_ids
  prove every first in same_ids { db.listings.has((id, first)) or found_ids.has(first) }
  found_ids
}

// The ids of the newest documents that have every typed word, and aren't on this list yet.
fn newest_matches(db: State, id: Str, typed: Str) -> List<Text> {
  words = typed.words().list()
  var found = List<Text>()
  for row in db.documents.all().reversed() {
    if found.size == most_matches { break }
    (document_id, document) = (row.key(), row.value())
    if db.listings.has((id, document_id)) { continue }
    if words.all(word => text_search.contains(document.title, word)) { found.push(document_id) }
  }

  found
}

// Each unlisted document that has the typed title is among those found.
pub spec fn has_present_owners(found: [Cataloged], db: State, id: Str, typed: Str) -> Bool {
  every document_id: Text {
    if db.documents.row(document_id) is some(document)
        and title_key(document.title) == title_key(typed)
        and not db.listings.has((id, document_id)) {
      any suggested in found { suggested.id == document_id }
    }
  }
}

// So is each that had it while it was released.
pub spec fn has_former_owners(found: [Cataloged], db: State, id: Str, typed: Str) -> Bool {
  every former: (Text, Text) {
    if db.former_titles.has(former)
        and title_key(former.1) == title_key(typed)
        and not db.listings.has((id, former.0)) {
      any suggested in found { suggested.id == former.0 }
    }
  }
}
