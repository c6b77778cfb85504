// The town's rates and its deposit limit, which anyone may see.
import calls { Edit }
import server/backend { Staff, Tx, User }
import ../share/pricing { DepositLimit, Rates }
import ./roles
import ./state { State }

export query current(_: User?, db: State) -> Rates by anyone { db.rates }

// Estimates that have been sent keep the rates that they were sent with.
// allow(mass-assignment): an admin sets every rate.
export mutation change(_: Staff, edit db: State, edit tx: Tx, rates: Edit<Rates>) -> Rates {
  roles.check_at_least(tx.role, :admin)
  db.rates = rates.over(db.rates)
  db.rates
}

export query deposit_limit(_: User?, db: State) -> DepositLimit by anyone { db.deposit_limit }

// They keep their limit too.
export mutation change_deposit_limit(
  _: Staff,
  edit db: State,
  edit tx: Tx,
  limit: Edit<DepositLimit>,
) -> DepositLimit {
  roles.check_at_least(tx.role, :admin)
  db.deposit_limit = limit.over(db.deposit_limit)
  db.deposit_limit
}
