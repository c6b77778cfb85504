// These tests break each rule in `State.rules` on purpose. The mutations never do, so nothing else
// would notice if a rule were weakened or removed.

const asked = Request { subject: "Bids", description: "", asked_at: Moment.epoch() }

// Returns whether the rules let `user_id` make this edit, starting from a State in which Ann has
// one request.
fn is_allowed(user_id: Str, role: Int = 0, make_edit: fn(edit State)) -> Bool {
  var before = State {}
  before.requests.insert("1", Private("ann", asked))
  var after = copy before, tx = saved_state.fake_tx(user_id, Moment.epoch(), role)
  make_edit(edit after)
  saved_state.run_rules(before, after, edit tx)
  tx.broken_rule is none  // It's an Error, whose text() is the rule's message, or else its name.
}

test "only staff can set someone else's name" {
  expect is_allowed("ann", current => current.names.put("ann", "Ann"))
  expect not is_allowed("bo", current => current.names.put("ann", "Ann"))
  expect is_allowed("bo", Role.clerk.rank(), current => current.names.put("ann", "Ann"))
}

test "a request stays on file under the name of whoever asked" {
  expect is_allowed("ann", current => current.requests.put("2", Private("ann", asked)))
  expect not is_allowed("bo", current => current.requests.put("2", Private("ann", asked)))
  expect not is_allowed("bo", current => current.requests.put("1", Private("bo", asked)))
  expect not is_allowed("ann", current => current.requests.remove("1"))
}

test "only an admin changes the rates" {
  free = Rates { per_page: 0.00, per_hour: 0.00 }
  expect is_allowed("al", Role.admin.rank(), current => { current.rates = free })
  expect not is_allowed("cleo", Role.clerk.rank(), current => { current.rates = free })
}

test "only a clerk changes the catalog" {
  memo = Document { title: "Memo", department: :parks, pages: 1, review_minutes: 1 }
  expect is_allowed("cleo", Role.clerk.rank(), current => current.documents.put("memo", memo))
  expect not is_allowed("ann", current => current.documents.put("memo", memo))
  expect not is_allowed("ann", current => current.notes.put("memo", Private("ann", "Mine")))
  expect not is_allowed("ann", current => current.releases.put("memo", Moment.epoch()))
  expect not is_allowed("ann", current => current.listings.put(("1", "memo"), Moment.epoch()))
}
