// These tests break each rule in `State.rules` on purpose. The mutations never do, so nothing else
// would notice if a rule were weakened or removed. The headings are those of rules.stet.
import ../share/books { BookEntry, Kind }
import ../share/estimate { Estimate, Item, Line, Outcome }
import ../share/order { Order }
import ../share/pricing { Charge }
import ../share/progress { Stage }
import ./marks { Figures }

const asked = Request { subject: "Bids", description: "", asked_at: Moment.epoch() }

const deed = Line { document_id: "deed", title: "Deed", pages: 4, review_minutes: 10 }
const map = Line { document_id: "map", title: "Map", pages: 4, review_minutes: 10 }

const first = Estimate {
  version: 1,
  rates: Rates { per_page: 0.25, per_hour: 30.00 },
  lines: [deed, map],
  deposit_limit: 50.00,
}

fn item(line: Line, copying: Size, review: Size) -> Item {
  Item { line, charge: Charge { copying, review }, review: :charged }
}

fn order_of(items: List<Item>) -> Order {
  accepted_fee = items.sum(it => it.charge.copying + it.charge.review)
  Order { version: 1, rates: first.rates, accepted_fee, items, deposit_limit: 50.00 }
}

fn accepted(items: List<Item>, version: Int = 1) -> Stage {
  :accepted(Order { ..order_of(items), version })
}

// The deed and the map are listed for Ann, who has been sent one estimate. The map has been
// released.
fn desk_at(stage: Stage) -> State {
  var desk = State {}
  for (id, title) in [("deed", "Deed"), ("map", "Map")] {
    desk.documents.insert(id, Document { title, department: :parks, pages: 4, review_minutes: 10 })
    desk.listings.insert(("1", id), Moment.epoch())
  }

  desk.releases.insert("map", Moment.epoch())
  desk.requests.insert("1", Private("ann", Request { ..asked, stage, estimates_sent: 1 }))
  desk
}

// Returns the name of the first rule that this edit breaks, or "" if there's none. The user is a
// clerk unless a test says otherwise, so that no rule about roles gets in the way.
fn broken_by(before: State, user_id: Str, role: Role = :clerk, make_edit: fn(edit State)) -> Text {
  var after = copy before, tx = saved_state.fake_tx(user_id, Moment.epoch(), role.rank())
  make_edit(edit after)
  saved_state.run_rules(before, after, edit tx)
  if tx.broken_rule is some(rule) { "{rule.text()}" } else { "" }
}

fn broken_by_move(from: Stage, to: Stage, user_id: Str = "ann", estimates_sent: Int = 1) -> Text {
  moved = Request { ..asked, stage: to, estimates_sent }
  broken_by(desk_at(from), user_id, current => current.save_request("1", moved))
}

// ## Fees

test "an accepted fee never rises, even by way of another stage or behind a lower total" {
  agreed = accepted([item(deed, 100, 500), item(map, 100, 0)])
  cheaper = Order { ..order_of([item(deed, 100, 0), item(map, 0, 0)]), accepted_fee: 700 }
  expect broken_by_move(agreed, :accepted(cheaper), user_id: "cleo") == ""

  dearer: Stage = each(
    accepted([item(deed, 101, 500), item(map, 100, 0)]),
    accepted([item(deed, 100, 0), item(map, 100, 1)]),
    accepted([item(map, 100, 500), item(deed, 100, 0)]),
    accepted([item(deed, 100, 500), item(map, 100, 0), item(deed, 0, 0)]),
    Stage.revising,
  )
  expect broken_by_move(agreed, dearer).contains("never rises")
}

test "review isn't charged for a document that was released before the acceptance" {
  copy_only = Item { ..item(map, 100, 0), review: :already_released }
  expect broken_by_move(:offered(first), accepted([copy_only])) == ""
  expect broken_by_move(:offered(first), accepted([item(map, 100, 500)]))
    .contains("review isn't charged")
}

test "only its requester accepts an estimate, and only as it stands" {
  fair = accepted([item(deed, 100, 500)])
  expect broken_by_move(:offered(first), fair) == ""
  expect broken_by_move(:offered(first), fair, user_id: "cleo").contains("as it stands")
  expect broken_by_move(:revising, fair).contains("as it stands")

  unfair = each(
    accepted([item(deed, 100, 500)], version: 0),
    accepted([item(deed, 100, 501)]),
    accepted([item(Line { ..deed, pages: 8 }, 200, 500)]),
  )
  expect broken_by_move(:offered(first), unfair).contains("as it stands")
}

test "an order has at least one document, and none twice" {
  once = item(deed, 100, 500)
  order = each(accepted([]), accepted([once, once]), accepted([once, item(map, 100, 0), once]))
  expect broken_by_move(:offered(first), order).contains("none twice")
}

test "a receipt shows the fee and the rates that were accepted, then and afterward" {
  fair = order_of([item(deed, 100, 500)])
  misstated = each(
    Order { ..fair, accepted_fee: 0 },
    Order { ..fair, accepted_fee: 601 },
    Order { ..fair, rates: Rates { per_page: 0.10, per_hour: 30.00 } },
    Order { ..fair, deposit_limit: 50.01 },
    Order { ..fair, deposit_limit: none },
  )
  expect broken_by_move(:offered(first), :accepted(misstated)).contains("receipt")
  expect broken_by_move(:accepted(fair), :accepted(misstated)).contains("receipt")
  expect broken_by_move(:accepted(fair), :accepted(Order { ..fair, version: 2 }))
    .contains("receipt")
}

test "a new receipt shows nothing as withheld, waived or counted" {
  fair = item(deed, 100, 500)
  mislabeled = each(
    Item { ..fair, outcome: :withheld("It's sealed.") },
    Item { ..fair, review: :waived },
    Item { ..fair, copied_pages: 4 },
    Item { ..fair, review: :already_released },
  )
  expect broken_by_move(:offered(first), accepted([mislabeled])).contains("receipt")
}

test "a withheld document costs nothing" {
  agreed = order_of([item(deed, 100, 500)])
  for (copying, review) in [(0, 0), (100, 0), (0, 500)] {
    withheld = Item { ..item(deed, copying, review), outcome: :withheld("It's sealed.") }
    later = Order { ..agreed, items: [withheld] }
    broken = broken_by_move(:accepted(agreed), :accepted(later), user_id: "cleo")
    expect if copying + review == 0 { broken == "" } else { broken.contains("costs nothing") }
  }
}

// ## The counter

fn entry(kind: Kind, cents: Int) -> BookEntry {
  BookEntry { at: Moment.epoch(), clerk: "Cleo", kind, method: :cash, cents }
}

// Ann accepted $6.00 for the map. A waiver has brought that down to $1.00.
fn booked(entries: List<BookEntry>, outcome: Outcome = :released) -> Order {
  Order { ..order_of([Item { ..item(map, 100, 0), outcome }]), accepted_fee: 600, entries }
}

// The user goes by the name that `entry` gives.
fn broken_by_booking(from: Order, to: Order, user_id: Str = "cleo") -> Text {
  var desk = desk_at(:accepted(from))
  desk.names.put(user_id, "Cleo")
  moved = Request { ..asked, stage: :accepted(to), estimates_sent: 1 }
  broken_by(desk, user_id, current => current.save_request("1", moved))
}

fn broken_by_entry(earlier: List<BookEntry>, new_entry: BookEntry) -> Text {
  broken_by_booking(booked(earlier), booked(earlier + [new_entry]))
}

test "a new order has nothing paid or collected" {
  fair = order_of([item(deed, 100, 500)])
  order = each(
    Order { ..fair, entries: [entry(:payment, 600)] },
    Order { ..fair, is_collected: true },
    Order { ..fair, predates_books: true },
  )
  expect broken_by_move(:offered(first), :accepted(order)).contains("nothing paid or collected")
}

test "no entry is ever altered or removed" {
  (one, two) = (entry(:payment, 10), entry(:payment, 20))
  later: List<BookEntry> = each([one], [two, one], [one, BookEntry { ..two, method: :card }])
  expect broken_by_booking(booked([one, two]), booked(later)).contains("altered or removed")
}

test "what's paid is never below zero or above the accepted fee" {
  refunded: List<BookEntry> = [entry(:payment, 600), entry(:refund, -500)]
  expect broken_by_entry(refunded, entry(:void(1, "A slip"), 500)) == ""
  expect broken_by_entry(refunded, entry(:void(0, "A slip"), -600)).contains("below zero")
  expect broken_by_entry([], entry(:payment, 601)).contains("above the accepted fee")
}

test "an entry says when it was made, and by whom" {
  fair = entry(:payment, 100)
  untrue = each(BookEntry { ..fair, at: fair.at - 24h }, BookEntry { ..fair, clerk: "Dev" })
  expect broken_by_entry([], fair) == "" and broken_by_entry([], untrue).contains("by whom")
}

test "an entry pays what's due, refunds what's overpaid, or voids another once" {
  (paid, overpaid) = (entry(:payment, 40), entry(:payment, 300))
  void = entry(:void(0, "A slip"), -40)
  expect broken_by_entry([paid], entry(:payment, 60)) == ""
  expect broken_by_entry([overpaid], entry(:refund, -200)) == ""
  expect broken_by_entry([paid], void) == ""

  wrong: List<(List<BookEntry>, BookEntry)> = [
    ([paid], entry(:payment, 61)),
    ([paid], entry(:payment, 0)),
    ([paid], entry(:refund, -1)),
    ([overpaid], entry(:refund, -201)),
    ([overpaid], entry(:refund, 0)),
    ([paid], BookEntry { ..void, cents: -39 }),
    ([paid], BookEntry { ..void, method: :card }),
    ([paid], entry(:void(1, "A slip"), -40)),
    ([paid, paid, void], void),
    ([paid, void], entry(:void(1, "A slip"), 40)),
  ]
  for (earlier, new_entry) in wrong {
    expect broken_by_entry(earlier, new_entry).contains("pays what's due")
  }
}

test "just the orders that predate the books stay off them" {
  (on, off) = (booked([]), Order { ..booked([]), predates_books: true })
  (from, to) = each((on, off), (off, on), (off, Order { ..off, entries: [entry(:payment, 100)] }))
  expect broken_by_booking(from, to).contains("predate the books")
}

test "nothing is released while its order's deposit is short" {
  (review, paid, is_short) = each((5000, 0, false), (5001, 5000, true), (5001, 5001, false))
  pending = item(map, 100, review)
  from = Order { ..order_of([pending]), entries: [entry(:payment, paid)] }
  broken =
    broken_by_booking(from, Order { ..from, items: [Item { ..pending, outcome: :released }] })
  expect if is_short { broken.contains("deposit is short") } else { broken == "" }
}

test "copies are only collected once they're ready and paid for, and that's never undone" {
  ready = booked([entry(:payment, 100)])
  expect broken_by_booking(ready, Order { ..ready, is_collected: true }) == ""
  expect broken_by_booking(Order { ..ready, is_collected: true }, ready).contains("never undone")

  unready = each(
    booked([entry(:payment, 99)]),
    Order { ..ready, items: ready.items + [item(deed, 0, 0)] },
    booked(ready.entries, outcome: :withheld("It's sealed.")),
  )
  expect broken_by_booking(unready, Order { ..unready, is_collected: true }).contains("paid for")
}

// ## Estimates

fn broken_by_sending(estimate: Estimate) -> Text {
  broken_by_move(
    :revising,
    :offered(Estimate { ..estimate, version: 2 }),
    user_id: "cleo",
    estimates_sent: 2,
  )
}

test "a changed estimate has a new version" {
  shorter = Estimate { ..first, lines: [deed] }
  expect broken_by_sending(first) == ""
  expect broken_by_move(:offered(first), :offered(shorter)).contains("new version")
  expect broken_by_move(:revising, :offered(shorter)).contains("new version")
  expect broken_by_move(:offered(first), :revising, estimates_sent: 0).contains("new version")
}

const wrong_lists: List<List<Line>> = [
  [],
  [deed],
  [deed, map, deed],
  [deed, map, Line { ..map, document_id: "memo" }],
  [deed, Line { ..map, title: "Atlas" }],
  [deed, Line { ..map, pages: 5 }],
  [deed, Line { ..map, review_minutes: 11 }],
]

test "an estimate is sent with just the listed documents, at today's rates" {
  expect broken_by_sending(first) == ""
  for lines in wrong_lists {
    expect broken_by_sending(Estimate { ..first, lines }).contains("just the listed")
  }

  dearer = Estimate { ..first, rates: Rates { ..first.rates, per_page: 0.26 } }
  expect broken_by_sending(dearer).contains("today's rates")
  deposit_limit: DepositLimit? = each(none, some(DepositLimit(49.99)))
  expect broken_by_sending(Estimate { ..first, deposit_limit }).contains("and limit")
}

test "a start finds a saved estimate that doesn't match its list" {
  expect offers.all_match_their_lists(desk_at(each(Stage.offered(first), Stage.revising)))
  for lines in wrong_lists {
    expect not offers.all_match_their_lists(desk_at(:offered(Estimate { ..first, lines })))
  }
}

test "a change to a listed document takes its estimate back" {
  desk = desk_at(:offered(first))
  longer = Document { ..desk.document("map"), pages: 5 }
  refiled = Document { ..desk.document("map"), department: :other }
  expect broken_by(desk, "cleo", current => current.documents.put("map", refiled)) == ""
  expect broken_by(desk, "cleo", current => current.documents.put("map", longer)).contains("back")
  expect broken_by(desk, "cleo", current => current.listings.remove(("1", "map"))).contains("back")
}

// ## Releases

test "every release is recorded, and is never undone" {
  pending = item(deed, 100, 500)
  released = accepted([Item { ..pending, outcome: :released }])
  expect broken_by_move(accepted([pending]), released).contains("is recorded")

  desk = desk_at(:searching)
  expect broken_by(desk, "cleo", current => current.releases.remove("map")).contains("never undone")
  expect broken_by(desk, "cleo", current => current.documents.remove("map"))
    .contains("never undone")
}

fn deed_that_is(outcome: Outcome) -> Stage { accepted([Item { ..item(deed, 0, 0), outcome }]) }

fn broken_by_publishing(from: Stage, to: Stage, at: Moment = Moment.epoch()) -> Text {
  broken_by(desk_at(from), "cleo", current => {
    current.save_request("1", Request { ..asked, stage: copy to, estimates_sent: 1 })
    current.releases.put("deed", at)
  })
}

test "a document goes public only when it's released to someone who accepted it" {
  (pending, released) = (deed_that_is(:pending), deed_that_is(:released))
  expect broken_by_publishing(pending, released) == ""
  expect broken_by_publishing(pending, released, at: Moment.epoch() + 1h).contains("goes public")

  withheld = deed_that_is(:withheld("It's sealed."))
  map_alone = item(map, 100, 0)
  (from, to) = each(
    (Stage.offered(first), Stage.offered(first)),
    (pending, pending),
    (pending, withheld),
    (withheld, released),
    (accepted([map_alone]), accepted([Item { ..map_alone, outcome: :released }])),
  )
  expect broken_by_publishing(from, to).contains("goes public")
}

test "a proper release doesn't take another document onto the public list with it" {
  released = Request { ..asked, stage: deed_that_is(:released), estimates_sent: 1 }
  broken = broken_by(desk_at(deed_that_is(:pending)), "cleo", current => {
    current.save_request("1", released)
    for id in ["deed", "memo"] { current.releases.put(id, Moment.epoch()) }
  })

  expect broken.contains("goes public")
}

// ## Titles

test "a title isn't entered twice, though twins that were saved earlier can still be edited" {
  var desk = desk_at(:searching)
  twin = Document { ..desk.document("map"), title: "M AP" }
  expect broken_by(desk, "cleo", current => current.documents.put("twin", twin)).contains("twice")

  desk.documents.put("twin", twin)
  desk.marks.put(("twin", "cleo"), changed_from(4, 10))
  edited = each(Document { ..twin, pages: 5 }, Document { ..twin, title: "Atlas" })
  expect broken_by(desk, "cleo", current => current.documents.put("twin", edited)) == ""
}

fn retitle(edit desk: State, id: Str, title: Str) {
  desk.documents.put(id, Document { title, department: :parks, pages: 4, review_minutes: 10 })
}

fn remember(edit desk: State, id: Str, title: Str) {
  desk.former_titles.put((id, title), Moment.epoch())
}

test "just the titles that a document had while released are remembered, for good" {
  var desk = desk_at(:searching)
  expect broken_by(desk, "cleo", current => retitle(edit current, "deed", "Lease")) == ""
  expect broken_by(desk, "cleo", current => retitle(edit current, "map", "Atlas"))
    .contains("remembered")
  expect broken_by(desk, "cleo", current => {
    retitle(edit current, "map", "Atlas")
    remember(edit current, "map", "Map")
  }) == ""

  (id, title) = each(("deed", "Deed"), ("map", "Chart"))
  expect broken_by(desk, "cleo", current => remember(edit current, id, title))
    .contains("remembered")

  remember(edit desk, "map", "Map")
  expect broken_by(desk, "cleo", current => current.former_titles.remove(("map", "Map")))
    .contains("remembered")
}

test "a released document's former title is never given to another, but it may take it back" {
  var desk = desk_at(:searching)
  remember(edit desk, "map", "Chart")
  other_id = each("deed", "new")
  expect broken_by(desk, "cleo", current => retitle(edit current, other_id, "CH ART"))
    .contains("given to another")
  expect broken_by(desk, "cleo", current => {
    retitle(edit current, "map", "Atlas")
    remember(edit current, "map", "Map")
    retitle(edit current, other_id, "Map")
  }).contains("given to another")

  expect broken_by(desk, "cleo", current => {
    retitle(edit current, "map", "Chart")
    remember(edit current, "map", "Map")
  }) == ""
}

// ## What's final

test "a released or withheld document keeps its outcome" {
  outcomes: [Outcome] = [:pending, :released, :withheld("It's sealed."), :withheld("It's lost.")]
  free = item(map, 0, 0)
  for from in outcomes {
    for to in outcomes {
      broken = broken_by_move(
        accepted([Item { ..free, outcome: from }]),
        accepted([Item { ..free, outcome: to }]),
        user_id: "cleo",
      )
      expect if from is :pending or to == from { broken == "" } else { broken.contains("outcome") }
    }
  }
}

test "a withdrawn or closed request stays so" {
  ended = each(Stage.withdrawn, Stage.closed("We have none."))
  next = each(Stage.searching, Stage.revising, Stage.closed("It's moot."))
  expect broken_by_move(ended, next, user_id: "cleo").contains("stays so")
}

// ## Who may change what

// Ann has asked, and the catalog is empty.
fn bare_desk() -> State {
  var desk = State {}
  desk.requests.insert("1", Private("ann", asked))
  desk
}

test "a request stays on file under the name of whoever asked" {
  (desk, anns, bos) = (bare_desk(), Private("ann", asked), Private("bo", asked))
  expect broken_by(desk, "ann", :resident, current => current.requests.put("2", anns)) == ""
  expect broken_by(desk, "bo", :resident, current => current.requests.put("2", anns))
    .contains("on file")
  expect broken_by(desk, "bo", :resident, current => current.requests.put("1", bos))
    .contains("on file")
  expect broken_by(desk, "ann", :resident, current => current.requests.remove("1"))
    .contains("on file")
}

test "nobody makes more than a day's share of requests, or gets round that by a false date" {
  var desk = State {}
  for n in 0..100 { desk.requests.insert("{n}", Private("ann", asked)) }
  expect broken_by(desk, "bo", current => current.requests.put("new", Private("bo", asked))) == ""
  expect broken_by(desk, "ann", current => current.requests.put("new", Private("ann", asked)))
    .contains("day's share")

  misdated = Private("ann", Request { ..asked, asked_at: Moment.epoch() + 24h })
  id = each("0", "new")
  expect broken_by(desk, "ann", current => current.requests.put(id, misdated))
    .contains("day's share")
}

test "a resident can't change someone else's request" {
  (desk, withdrawn) = (bare_desk(), Private("ann", Request { ..asked, stage: :withdrawn }))
  expect broken_by(desk, "ann", :resident, current => current.requests.put("1", withdrawn)) == ""
  expect broken_by(desk, "bo", :resident, current => current.requests.put("1", withdrawn))
    .contains("only their own")
}

fn enter(edit desk: State, user_id: Str, document: Document) {
  desk.documents.put("memo", document)
  desk.marks.put(("memo", user_id), Mark { has_entered: true })
}

test "only a clerk changes the catalog" {
  (desk, note, now) = (bare_desk(), Private(clerks_office, Note("Mine")), Moment.epoch())
  memo = Document { title: "Memo", department: :parks, pages: 1, review_minutes: 1 }
  expect broken_by(desk, "cleo", current => enter(edit current, "cleo", memo)) == ""
  expect broken_by(desk, "ann", :resident, current => enter(edit current, "ann", memo))
    .contains("only their own")
  expect broken_by(desk, "ann", :resident, current => current.notes.put("memo", note))
    .contains("only their own")
  expect broken_by(desk, "ann", :resident, current => current.releases.put("memo", now))
    .contains("goes public")
  user_id = each("ann", "bo")
  expect broken_by(desk, user_id, :resident, current => current.listings.put(("1", "memo"), now))
    .contains("only their own")
}

test "nobody handles their own request, even if they're a clerk" {
  agreed = order_of([item(deed, 100, 500)])
  (from, to) = each(
    (Stage.accepted(agreed), Stage.accepted(agreed.with_count("deed", 4))),
    (Stage.searching, Stage.closed("We have none.")),
    (Stage.revising, Stage.offered(Estimate { ..first, version: 2 })),
    (Stage.accepted(agreed), Stage.accepted(Order { ..agreed, items: [item(deed, 100, 0)] })),
  )
  expect broken_by_move(from, to, user_id: "cleo", estimates_sent: 2) == ""
  expect broken_by_move(from, to, user_id: "ann", estimates_sent: 2).contains("their own")
}

test "nobody changes the list for their own request" {
  desk = desk_at(:searching)
  expect broken_by(desk, "cleo", current => current.listings.remove(("1", "map"))) == ""
  expect broken_by(desk, "ann", current => current.listings.remove(("1", "map")))
    .contains("their own")
}

test "nobody records money or a collection on their own request" {
  ready = booked([entry(:payment, 100)])
  (from, to) = each((booked([]), ready), (ready, Order { ..ready, is_collected: true }))
  expect broken_by_booking(from, to, user_id: "ann").contains("their own")
}

test "a clerk can't withdraw someone else's request" {
  expect broken_by_move(:searching, :withdrawn, user_id: "cleo").contains("withdraws another's")
}

test "a note can't be saved under a resident's name, which would let them open it" {
  desk = desk_at(:searching)
  expect broken_by(
    desk,
    "cleo",
    current => current.notes.put("map", Private(clerks_office, "Box 9")),
  ) == ""
  expect broken_by(desk, "cleo", current => current.notes.put("map", Private("ann", "Box 9")))
    .contains("every note")
}

test "only an admin changes the rates or the deposit limit" {
  (desk, free) = (bare_desk(), Rates { per_page: 0.00, per_hour: 0.00 })
  expect broken_by(desk, "al", :admin, current => { current.rates = free }) == ""
  expect broken_by(desk, "cleo", current => { current.rates = free }).contains("only an admin")
  expect broken_by(desk, "al", :admin, current => { current.deposit_limit = 0.00 }) == ""
  expect broken_by(desk, "cleo", current => { current.deposit_limit = 0.00 })
    .contains("only an admin")
}

test "only staff can set someone else's name" {
  desk = bare_desk()
  expect broken_by(desk, "ann", :resident, current => current.names.put("ann", "Ann")) == ""
  expect broken_by(desk, "bo", :resident, current => current.names.put("ann", "Ann"))
    .contains("only staff")
  expect broken_by(desk, "bo", current => current.names.put("ann", "Ann")) == ""
}

// ## Marks

fn changed_from(pages: Int, review_minutes: Int) -> Mark {
  Mark { changed_from: Figures { pages, review_minutes } }
}

test "whoever enters a document or changes its figures leaves their mark" {
  desk = desk_at(:searching)
  was = desk.document("deed")
  (id, document, mark) = each(
    ("memo", Document { ..was, title: "Memo" }, Mark { has_entered: true }),
    ("deed", Document { ..was, pages: 1 }, changed_from(4, 10)),
    ("deed", Document { ..was, review_minutes: 0 }, changed_from(4, 10)),
  )
  expect broken_by(desk, "cleo", current => current.documents.put(id, document))
    .contains("leaves their mark")
  for clerk_id in ["cleo", "dev"] {
    broken = broken_by(desk, "cleo", current => {
      current.documents.put(id, document)
      current.marks.put((id, clerk_id), mark)
    })

    expect if clerk_id == "cleo" { broken == "" } else { broken.contains("leaves their mark") }
  }
}

test "a mark says just what its clerk did, and is never cleared" {
  var desk = desk_at(:searching)
  shorter = Document { ..desk.document("deed"), pages: 1 }
  untrue = each(changed_from(4, 10), Mark { has_entered: true }, Mark {})
  expect broken_by(desk, "cleo", current => current.marks.put(("deed", "cleo"), untrue))
    .contains("just what")
  expect broken_by(desk, "cleo", current => {
    current.documents.put("deed", shorter)
    current.marks.put(("deed", "cleo"), changed_from(1, 10))
  }).contains("just what")

  expect broken_by(desk, "cleo", current => {
    current.documents.put("deed", shorter)
    for clerk_id in ["cleo", "dev"] { current.marks.put(("deed", clerk_id), changed_from(4, 10)) }
  }).contains("just what")

  desk.marks.put(("deed", "cleo"), changed_from(20, 30))
  expect broken_by(desk, "cleo", current => current.documents.put("deed", shorter)) == ""
  expect broken_by(desk, "cleo", current => {
    current.documents.put("deed", shorter)
    current.marks.put(("deed", "cleo"), changed_from(4, 10))
  }).contains("never cleared")

  expect broken_by(desk, "cleo", current => current.marks.remove(("deed", "cleo")))
    .contains("never cleared")
}
