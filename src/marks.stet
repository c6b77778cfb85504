// A clerk may ask for records too, and the catalog that prices them is theirs to edit. So the desk
// keeps each clerk's mark on a document, for whoever handles that clerk's requests.
import json { Json }
import ../share/pricing { Minutes, Pages }
import ./listings { listed_ids }
import ./state { State }

// What a document is priced by.
pub data Figures { pages: Pages, review_minutes: Minutes }

// `changed_from` has the figures from just before this clerk first changed either.
pub data Mark { has_entered: Bool = false, changed_from: Figures? = none }
pub Mark is Json

pub fn requesters_marks(db: State, id: Str) -> Map<Text, Mark> {
  claim are_requesters_marks(result, db, id)

  requester_id = db.requester_of(id)
  var marks = Map<Text, Mark>()
  document_ids = listed_ids(db, id)
  for done, listed in document_ids {
    invariant every document_id: Text {
      marks.get(document_id)
        == if document_ids[..done].has(document_id) {
          db.marks.row((document_id, requester_id))
        } else {
          none
        }
    }

    if db.marks.get((listed, requester_id)) is some(mark) { marks[listed] = mark }
  }

  marks
}

// These are the marks that the requester has on the listed documents, and no others.
pub spec fn are_requesters_marks(marks: Map<Text, Mark>, db: State, id: Str) -> Bool {
  db.requests.row(id) is some(request) and every document_id: Text {
    marks.get(document_id)
      == if db.listings.has((id, document_id)) {
        db.marks.row((document_id, request.owner))
      } else {
        none
      }
  }
}
