// A clerk may ask for records too, and the catalog that prices them is theirs to edit. So the desk
// keeps each clerk's mark on a document, for whoever handles that clerk's requests.
import json { Json }
import ../share/pricing { Minutes, Pages }

// What a document is priced by.
pub data Figures { pages: Pages, review_minutes: Minutes }

// `changed_from` has the figures from just before this clerk first changed either.
pub data Mark { has_entered: Bool = false, changed_from: Figures? = none }
pub Mark is Json
