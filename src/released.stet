// The public list of what has been released.
import fields
import time
import extra/text_order
import server/backend { User }
import ../share/document { Department, Document }
import ../share/pricing { Rates }
import ./state { State }

// This has no id, since a document's id tells when it was entered.
pub data Released {
  key title: Text,
  department: Department,
  pages: Int,
  released_in: time.YearMonth,
  price: Int,
}

pub Released is fields.Fields

fn Released.is_before(self, other: Released) -> Bool {
  (@title[..], Int(@department), @pages, @released_in, @price)
    < (other.title[..], Int(other.department), other.pages, other.released_in, other.price)
}

export query list(_: User?, db: State) -> List<Released> by anyone {
  in_reading_order(public_rows(db))
}

// These are sorted by all of their fields, or a tie would be left in the order of the ids.
fn public_rows(db: State) -> List<Released> {
  claim is_permutation(result, documents_and_months(db).map(fact => row_from(fact, db.rates)))
  claim result.sorted(Released.is_before)

  var rows = db.releases.all().to_list().map(((id, released_at)) => {
    Document { title, department, pages, .. } =
      db.documents.get(id) else panic("a document is never removed")
    released_in = time.date(released_at).year_month()
    Released { title, department, pages, released_in, price: db.rates.copying(pages) }
  })

  prove identical(rows, documents_and_months(db).map(fact => row_from(fact, db.rates)))
  rows.sort_with(Released.is_before)
  rows
}

// The newest month is first, and then it's by title.
fn in_reading_order(rows: [Released]) -> List<Released> {
  rows.sorted_by(row => {
    (-row.released_in.year, -row.released_in.month, text_order.sort_key(row.title))
  })
}

// ## What the rules can't see
//
// Nothing calls these. Each is here for its claims about a route's arguments or its reply.

// The list would be the same if the desk had no people, requests, notes or former titles at all, so
// nothing in it can come from them.
pub fn ignores_who_asked(user: User?, db: State) -> Bool fails nothing {
  claim result

  nameless = State { rates: db.rates, documents: copy db.documents, releases: copy db.releases }
  (list(user, db) == list(user, nameless)) catch _ { false }
}

// A list of the whole catalog would ignore who asked too, and so would an empty one.
pub fn shows_just_the_releases(user: User?, db: State) -> List<Released> {
  claim succeeds
  claim if succeeds { result.size == db.releases.size() }
  claim if succeeds {
    every shown in result {
      any id: Text { is_row_for(shown, db, id) }
    }
  }

  claim if succeeds {
    every id: Text {
      if db.releases.has(id) {
        any shown in result { is_row_for(shown, db, id) }
      }
    }
  }

  list(user, db)
}

spec fn is_row_for(shown: Released, db: State, id: Str) -> Bool {
  db.releases.row(id) is some(released_at)
    and time.date(released_at).year_month() == shown.released_in
    and db.documents.row(id)?.title == shown.title
}

// Two desks that released the same documents in the same months send the same list,
// whatever their ids, and whenever in those months they were entered or released.
pub fn tells_only_the_month(user: User?, db: State, other: State) -> Bool {
  claim if succeeds
      and db.rates == other.rates
      and is_permutation(documents_and_months(db), documents_and_months(other)) {
    result
  }

  (rows, other_rows) = (public_rows(db), public_rows(other))
  proof permutation_map(
    documents_and_months(db),
    documents_and_months(other),
    fact => row_from(fact, db.rates),
  )
  proof has_one_order(rows, other_rows)
  list(user, db) == list(user, other)
}

spec fn documents_and_months(db: State) -> List<(Document?, time.YearMonth)> {
  db.releases.entries().map(((id, at)) => (db.documents.row(id), time.date(at).year_month()))
}

// The stand-in is for a missing document, on which `list` panics.
spec fn row_from(fact: (Document?, time.YearMonth), rates: Rates) -> Released {
  (found, released_in) = fact
  document = found else Document { title: "?", department: :other, pages: 1, review_minutes: 0 }
  Document { title, department, pages, .. } = document
  Released { title, department, pages, released_in, price: rates.copying(pages) }
}

proof fn has_one_order(rows: [Released], others: [Released]) {
  require rows.sorted(Released.is_before) and others.sorted(Released.is_before)
  claim if is_permutation(rows, others) { identical(rows, others) }

  if is_permutation(rows, others) { permutation_sorted(rows, others, Released.is_before) }
}
