// Proves that what a resident is told, in a reply or a refusal, doesn't depend on what's hidden
// from them. Nothing calls this code. released.stet has the proof for the public list.
import calls { Seen }
import server/backend { Tx, User }
import ./requests { Details }
import ./state { State }

// Each call that a resident can make about one request. Add a case for a new one.
pub type Call = look | accept(version: Seen<Int>, ticked_ids: List<Text>) | withdraw

type Answer<T, E> = replied(T) | refused(E)

fn answer<T, E>(make_call: fn() -> T fails E) -> Answer<T, E> {
  :replied(make_call() catch refusal { return :refused(refusal) })
}

fn call_and_look(user: User, saved: State, unused_tx: Tx, id: Text, call: Call) -> Details {
  var db = copy saved, tx = copy unused_tx
  match call {
    :look => {}
    // allow(lost-edit): this is a dry run.
    :accept(version, ticked_ids) => requests.accept(user, edit db, edit tx, id, version, ticked_ids)
    :withdraw => requests.withdraw(user, edit db, edit tx, id)
  }

  requests.one(user, db, id)
}

// The desk with no notes, no catalog, and none of the lists that clerks are putting together.
fn without_clerks_papers(db: State) -> State {
  State { rates: db.rates, releases: copy db.releases, requests: copy db.requests }
}

pub fn a_request_ignores_clerks_papers(
  user: User,
  db: State,
  tx: Tx,
  id: Text,
  call: Call,
) -> ProofOnly<Bool> fails nothing {
  claim result

  told = answer(() => call_and_look(user, db, tx, id, call))
  told_without = answer(() => call_and_look(user, without_clerks_papers(db), tx, id, call))
  proof_only(identical(told, told_without))
}

pub fn my_requests_ignore_clerks_papers(user: User, db: State) -> Bool fails nothing {
  claim result

  (requests.mine(user, db) == requests.mine(user, without_clerks_papers(db))) catch _ { false }
}

// Whichever id a resident tries, it's as if someone else's request had never been made.
pub fn a_request_ignores_other_peoples(
  user: User,
  db: State,
  tx: Tx,
  id: Text,
  call: Call,
  other_id: Text,
) -> ProofOnly<Bool> fails nothing {
  claim result

  if db.requests.get(other_id)?.owner == user.id { return proof_only(true) }
  var without = copy db

  // allow(lost-edit): this desk is only imagined.
  without.requests.remove(other_id)
  told = answer(() => call_and_look(user, db, tx, id, call))
  told_without = answer(() => call_and_look(user, without, tx, id, call))
  proof_only(identical(told, told_without))
}
