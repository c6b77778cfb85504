// What a resident does with their own requests.
import calls { Seen }
import fields
import time
import server/backend { Tx, User }
import server/private_rows { Private }
import ../share/estimate { has_no_repeats }
import ../share/progress { Event, Stage, Status }
import ./access
import ./offers
import ./request { Description, Request, Subject, most_requests_a_day }
import ./saved_requests { offer_in }
import ./state { State }

// `fee` is none until one has been accepted. `balance` is what's due, less what's overpaid.
pub data Summary {
  key id: Text,
  subject: Text,
  asked_at: Moment,
  status: Status,
  fee: Int? = none,
  balance: Int = 0,
  deposit_due: Int = 0,
}

pub Summary is fields.Fields

pub fn Summary.new(id: Str, request: Request) -> Summary {
  Request { subject, asked_at, stage, .. } = request
  summary = Summary { id, subject, asked_at, status: stage.status() }
  :accepted(order) = stage else return summary
  Summary {
    ..summary,
    fee: order.fee(),
    balance: order.due() - order.overpaid(),
    deposit_due: order.deposit_due(),
  }
}

pub data Details {
  id: Text,
  subject: Text,
  description: Text,
  asked_at: Moment,
  stage: Stage,
  history: List<Event>,
  released_ids: List<Text>,  // Those of the stage's documents that have been released to anyone.
}

pub fn Details.new(db: State, id: Str, request: Request) -> Details {
  Request { subject, description, asked_at, stage, history, .. } = request
  released_ids = db.released_among(stage.document_ids())
  Details { id, subject, description, asked_at, stage, history, released_ids }
}

export query mine(user: User, db: State) -> List<Summary> {
  access.own_requests(db, user).map(((id, request)) => Summary(id, request))
}

export query one(user: User, db: State, id: Text) -> Details {
  Details(db, id, access.own_request(db, user, id))
}

// Returns the new request's id.
export mutation ask(
  edit db: State,
  edit tx: Tx,
  subject: Subject,
  description: Description,
) -> Text {
  asked_today = db.requests.count_by(it => it.requester_and_day, (tx.user_id, time.date(tx.now)))
  if asked_today >= most_requests_a_day {
    fail calls.invalid(
      "You can make {most_requests_a_day} requests a day. Please try again in a day."
    )
  }

  id = tx.new_id()
  db.requests.insert(id, Private(tx.user_id, Request(subject, description, tx.now)))
  id
}

// The page sends no amounts. The server prices the ticked documents itself.
export mutation accept(
  user: User,
  edit db: State,
  edit tx: Tx,
  id: Text,
  version: Seen<Int>,
  ticked_ids: List<Text>,
) {
  var request = access.own_request(db, user, id)
  released_ids = db.released_among(ticked_ids)
  request.accept(version.value, ticked_ids, released_ids, tx.now)
  prove if offers.are_all_current(db) {
    request.stage is :accepted(order) and has_no_repeats(order.items.map(item => copy item.line))
  }

  spec accepted = request
  db.save_request(id, request)

  // Without these, the proofs of the rules about receipts, lists and the daily limit run too long.
  prove db.requests.differs_only_at((old db).requests, id)
  prove offer_in(db.requests.row(id)) is none
  prove (old db).requests.row(id) is some(was)
    and db.requests.row(id) is some(row)
    and row.owner == was.owner
    and row.read(private_rows.read_as(row.owner)) is some(saved)
    and identical(saved, accepted)
}

export mutation withdraw(user: User, edit db: State, edit tx: Tx, id: Text) {
  var request = access.own_request(db, user, id)
  request.withdraw(tx.now)
  db.save_request(id, request)
}

// ## What the rules can't see
//
// Nothing calls these. Each is here for its claims about a route's arguments or its reply.

// The page works out its fee from `one`, which gives it the estimate and the releases that an
// acceptance is priced by.
pub fn shows_what_would_be_charged(user: User, db: State, id: Text) -> Details {
  claim if succeeds and result.stage is :offered(estimate) {
    offer_in(db.requests.row(id)) == estimate and every line in estimate.lines {
      result.released_ids.has(line.document_id) == db.releases.has(line.document_id)
    }
  }

  one(user, db, id)
}

// The rules would all hold if every call were refused. This says that `accept` goes through just
// when it should, for just what was ticked.
pub fn accepts_just_what_was_seen(
  user: User,
  edit db: State,
  edit tx: Tx,
  id: Text,
  version: Seen<Int>,
  ticked_ids: List<Text>,
) -> ProofOnly<Bool> fails nothing {
  claim result

  spec is_valid = db.requests.row(id)?.owner == user.id
    and offer_in(db.requests.row(id)) is some(estimate)
    and estimate.version == version.value
    and ticked_ids.size > 0
    and every ticked in ticked_ids {
      any line in estimate.lines { line.document_id == ticked }
    }

  accept(user, edit db, edit tx, id, version, ticked_ids) catch _ {
    return proof_only(not is_valid)
  }

  saved = access.own_request(db, user, id) catch _ { return proof_only(false) }
  proof_only(
    is_valid
      and saved.stage is :accepted(order)
      and (every item in order.items { ticked_ids.has(item.line.document_id) })
      and every ticked in ticked_ids {
        any item in order.items { item.line.document_id == ticked }
      }
  )
}
