// The documents that are listed for a request.
import ../share/estimate { Line }
import ./offers
import ./state { State }

// In the order that the clerk listed them.
pub fn listed_ids(db: State, id: Str) -> List<Text> {
  claim result.all_distinct(listed => listed)
  claim every listed in result { db.listings.has((id, listed)) }
  claim every key: (Text, Text) {
    if key.0 == id and db.listings.has(key) { result.has(key.1) }
  }

  rows = db.listings.all().under(id).to_list()
  prove rows.all_distinct(row => row.0)
  prove every row in rows { row.0.0 == id }
  prove rows.all_distinct(row => row.0.1)
  listings = rows.sorted_by(((_, listed_at)) => listed_at)
  prove listings.all_distinct(row => row.0.1)
  listings.map(((key, _)) => copy key.1)
}

pub fn listed_lines(db: State, id: Str) -> List<Line> {
  claim if succeeds { offers.are_listed_lines(db, id, result) }

  listed_ids(db, id).map(listed => db.document(listed).line(listed))
}
