// The requests that are on the clerks' desk.
import server/backend { Staff, Tx }
import ../share/progress { Reason, Tray }
import ./access
import ./account
import ./notices
import ./requests { Details, Summary }
import ./state { database, State }

pub data Queued { summary: Summary, requester: Text }

// One tray's requests, and how many there are in each of `Tray.all`.
pub data Queue { requests: List<Queued>, counts: List<Int> }

pub data Contact { name: Text, email: Text }

export query queue(staff: Staff, db: State, tray: Tray) -> Queue {
  rows = db.requests.all_with_key(it => it.tray, tray.name).to_list()
  Queue {
    requests: rows.map(((id, stored)) => Queued {
      summary: Summary(id, access.read_as_clerk(staff, stored)),
      requester: account.name_of(db, stored.owner),
    }),
    counts: Tray.all.map(other => db.requests.count_by(it => it.tray, other.name)),
  }
}

export query open(staff: Staff, db: State, id: Text) -> Details {
  Details(db, id, access.request_to_handle(db, staff, id))
}

// This lets a clerk write to someone whose request isn't clear.
export query requester(staff: Staff, id: Text) -> Contact {
  db = database.state()
  _ = access.request_to_handle(db, staff, id)
  member_id = db.requester_of(id)
  Contact {
    name: account.name_of(db, member_id),
    email: database.members().get(member_id)?.name else "",
  }
}

export mutation close(staff: Staff, edit db: State, edit tx: Tx, id: Text, reason: Reason) {
  var request = access.request_to_change(db, staff, tx, id)
  request.close(reason, tx.now)
  db.save_request(id, request)
  notices.tell_requester(db, edit tx, id, :closed)
}
