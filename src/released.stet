// The public list of what has been released.
import fields
import time
import server/backend { User }
import ../share/document { Department, Document }
import ./state { State }

pub data Released {
  key id: Text,
  title: Text,
  department: Department,
  pages: Int,
  released_at: Moment,
  price: Int,
}

pub Released is fields.Fields

export query list(_: User?, db: State) -> List<Released> by anyone {
  db.releases.all().to_list().map(((id, released_at)) => {
    Document { title, department, pages, .. } =
      db.documents.get(id) else panic("a document is never removed")
    Released { id, title, department, pages, released_at, price: db.rates.copying(pages) }
  })
}

// Nothing calls this. It proves that the list would be the same if the desk had no people,
// requests, notes or former titles at all, so nothing in it can come from them.
pub fn ignores_who_asked(user: User?, db: State) -> Bool fails nothing {
  claim result

  nameless = State { rates: db.rates, documents: copy db.documents, releases: copy db.releases }
  (list(user, db) == list(user, nameless)) catch _ { false }
}

// Nor this. A list of the whole catalog would ignore who asked too, and so would an empty one.
pub fn shows_just_the_releases(user: User?, db: State) -> List<Released> {
  claim succeeds
  claim if succeeds {
    every shown in result {
      db.releases.has(shown.id) and db.documents.row(shown.id)?.title == shown.title
    }
  }

  claim if succeeds {
    every id: Text {
      if db.releases.has(id) {
        any shown in result { shown.id == id }
      }
    }
  }

  list(user, db)
}

// Nor this. Two desks that released the same documents in the same months send the same list,
// whatever their ids, and however the entries and releases fell within those months.
pub fn tells_only_the_month(user: User?, db: State, other: State) -> Bool {
  claim if succeeds
      and db.rates == other.rates
      and is_permutation(documents_and_months(db), documents_and_months(other)) {
    result
  }

  list(user, db) == list(user, other)
}

spec fn documents_and_months(db: State) -> List<(Document?, time.YearMonth)> {
  db.releases.entries().map(((id, at)) => (db.documents.row(id), time.date(at).year_month()))
}
