// The entries that a clerk balances the till by.
import fields
import time
import server/backend { Now, Staff }
import ../share/books { BookEntry, Method }
import ./access
import ./account
import ./state { State }

// `position` is the entry's, among its order's.
pub data Taking { request_id: Text, position: Int, requester: Text, entry: BookEntry }
pub Taking is fields.Fields

// The rows are oldest first. There's a net total for each of `Method.all`.
pub data Takings { rows: List<Taking>, totals: List<Int> }

// Entries are dated by this clock, so the page takes today from it too.
export query clock(_: Staff, now: Now) -> Moment { now }

// The page says when the day starts and ends, since it knows the clerk's time zone.
export query between(staff: Staff, db: State, start: Moment, end: Moment) -> Takings {
  days = db.requests.all_by(it => it.entry_day).from(time.date(start)).through(time.date(end))
  var rows = List<Taking>()
  for request_id in Set.of(days.keys()) {
    stored = db.requests.get(request_id) else panic("the index has only saved requests")
    :accepted(order) = access.read_as_clerk(staff, stored).stage else continue
    requester = account.name_of(db, stored.owner)
    for position, entry in order.entries {
      if start <= entry.at < end { rows.push(Taking { request_id, position, requester, entry }) }
    }
  }

  rows.sort_by(row => row.entry.at)
  totals = Method.all.map(method => {
    rows.sum(row => if row.entry.method == method { row.entry.cents } else { 0 })
  })

  Takings { rows, totals }
}
