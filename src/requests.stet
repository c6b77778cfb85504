// What a resident does with their own requests.
import server/backend { Tx, User }
import server/private_rows { Private }
import ./access
import ./request { Description, Request, Subject }
import ./state { State }

pub data Summary { key id: Text, subject: Text, asked_at: Moment }

export query mine(user: User, db: State) -> List<Summary> {
  access.own_requests(db, user)
    .map(((id, request)) => Summary { id, subject: request.subject, asked_at: request.asked_at })
}

// Returns the new request's id.
export mutation ask(
  edit db: State,
  edit tx: Tx,
  subject: Subject,
  description: Description,
) -> Text {
  id = tx.new_id()
  db.requests.insert(id, Private(tx.user_id, Request { subject, description, asked_at: tx.now }))
  id
}
