// The requests that are on the clerks' desk.
import fields
import server/backend { Staff, Tx }
import ../share/progress { Reason, Tray }
import ./access
import ./account
import ./requests { Details, Summary }
import ./state { State }

pub data Queued { summary: Summary, requester: Text }
pub Queued is fields.Fields

// One tray's requests, and how many there are in each of `Tray.all`.
pub data Queue { requests: List<Queued>, counts: List<Int> }

pub data Case { details: Details, requester: Text }

export query queue(staff: Staff, db: State, tray: Tray) -> Queue {
  rows = db.requests.all_with_key(it => it.tray, tray.name).to_list()
  Queue {
    requests: rows.map(((id, stored)) => Queued {
      summary: Summary(id, access.read_as_clerk(staff, stored)),
      requester: account.name_of(db, stored.owner),
    }),
    counts: Tray.all.map(other => db.requests.count_by(it => it.tray, other.name)),
  }
}

export query open(staff: Staff, db: State, id: Text) -> Case {
  request = access.request_to_handle(db, staff, id)
  Case { details: Details(db, id, request), requester: account.name_of(db, db.requester_of(id)) }
}

export mutation close(staff: Staff, edit db: State, edit tx: Tx, id: Text, reason: Reason) {
  var request = access.request_to_handle(db, staff, id)
  request.close(reason, tx.now)
  db.save_request(id, request)
}
