// What the server saves, and the rules that it follows. Rows are held in memory, and each change is
// synced to a log on disk before the reply is sent.
import calls
import time
import server/members
import server/private_rows { Private }
import server/saved_state
import server/store
import ../share/document { Document }
import ../share/pricing { DepositLimit, Rates }
import ./access { clerks_office }
import ./marks { Mark }
import ./offers
import ./request { Request }
import ./roles { Role }
import ./rules
import ./titles { title_key }

// A form shows the message that follows each `where`.
pub type UserName = Text
  where not it.is_blank() and it.char_count() <= 100, "Enter a name of up to 100 characters."

pub type Note = Text where it.char_count() <= 2_000, "Keep the note to 2,000 characters."

pub data DocumentIndexes { title: store.Index<Text> }

pub DocumentIndexes is store.Indexes<Text, Document> {
  fn add_keys(edit self, _id: Text, document: Document) {
    // A rule keeps titles apart. With a unique index, a desk wouldn't start if it had saved two
    // spellings of one title while that was still possible.
    @title.add(title_key(document.title))
  }
}

pub data FormerTitleIndexes { title: store.Index<Text> }

pub FormerTitleIndexes is store.Indexes<(Text, Text), Moment> {
  fn add_keys(edit self, key: (Text, Text), _given_up_at: Moment) { @title.add(title_key(key.1)) }
}

pub data RequestIndexes {
  requester: store.Index<Text>,
  requester_and_day: store.Index<(Text, time.Date)>,
  tray: store.Index<Text>,
  entry_day: store.Index<time.Date>,  // Each day, by UTC, on which it has an entry.
}

pub RequestIndexes is store.Indexes<Text, Private<Request>> {
  fn add_keys(edit self, _id: Text, stored: Private<Request>) {
    claim every id: Text {
      @requester.has(id) == (old @requester.has(id) or id == stored.owner)
    }

    @requester.add(stored.owner)
    asked_at = stored.read_for_index(@requester_and_day).asked_at
    @requester_and_day.add((stored.owner, time.date(asked_at)))
    tray = stored.read_for_index(@tray).stage.status().tray
    @tray.add(tray.name)
    if stored.read_for_index(@entry_day).stage is :accepted(order) {
      for entry in order.entries { @entry_day.add(time.date(entry.at)) }
    }
  }
}

pub data ListingIndexes { document: store.Index<Text> }

pub ListingIndexes is store.Indexes<(Text, Text), Moment> {
  fn add_keys(edit self, key: (Text, Text), _listed_at: Moment) { @document.add(key.1) }
}

pub type State {
  pub rates: Rates = Rates { per_page: 0.25, per_hour: 30.00 },
  pub deposit_limit: DepositLimit = 50.00,

  // By user id. Show these to others, and not email addresses.
  pub names: store.Table<Text, UserName> = store.Table(),

  // These are by document id. A note is apart from its document, which may become public.
  pub documents: store.Table<Text, Document, store.InMemory, DocumentIndexes> = store.Table(),
  pub notes: store.Table<Text, Private<Note>> = store.Table(),
  pub releases: store.Table<Text, Moment> = store.Table(),  // When it first went out to anyone.

  // When a released document first gave up a title, by its id and then that title. These are apart
  // from the document too, since one may have the name that a clerk took out.
  pub former_titles: store.Table<(Text, Text), Moment, store.InMemory, FormerTitleIndexes> =
    store.Table(),

  // By the document's id and then the clerk's, for each clerk who entered it or changed its
  // figures.
  pub marks: store.Table<(Text, Text), Mark> = store.Table(),

  // By id. Each one's owner is the person who asked.
  pub requests: store.Table<Text, Private<Request>, store.InMemory, RequestIndexes> = store.Table(),

  // When a clerk listed a document for a request, by the request's id and then the document's.
  pub listings: store.Table<(Text, Text), Moment, store.InMemory, ListingIndexes> = store.Table(),
}

pub State is store.Tables

pub fn State.document(self, id: Str) -> Document {
  @documents.get(id) else fail calls.not_found("That document isn't in the catalog.")
}

pub fn State.released_among(self, document_ids: [Text]) -> List<Text> {
  claim every id in document_ids { result.has(id) == @releases.has(id) }

  document_ids.filter(id => @releases.has(id))
}

pub fn State.requester_of(self, id: Str) -> Text {
  @requests.get(id)?.owner else panic("the caller has already found this request")
}

pub fn State.save_request(edit self, id: Str, take request: Request) {
  @requests.put(id, Private(@requester_of(id), request))
}

pub const database = saved_state.Database<State>.new()

// Users sign in with an email address that they've shown is theirs. Their session is in a cookie.
pub const store_options: saved_state.Options = saved_state.Options {
  members: members.Options {
    token_transport: :cookie,
    names: :confirmed_emails,
    // So that an admin who leaves can be removed by another. Any admin can then demote or disable
    // the rest.
    top_role: Role.admin.rank(),
  },
}

pub State is saved_state.Stored {
  keeps_members = true
  keeps_jobs = true
  staff_role = Role.clerk.rank()  // The lowest rank for an export that takes `Staff`.

  // This runs after every change, whichever mutation, job or sign-up made it. If a rule is broken,
  // nothing is saved. rules.stet has the conditions, and state.tests breaks each rule on purpose,
  // both under the same headings.
  fn rules(before: State, after: State, edit tx: saved_state.Tx) {
    // A new table won't compile until it's listed here. Give it a rule, or write `name: _`.
    State {
      rates,
      deposit_limit,
      names,
      documents: _,
      notes,
      releases: _,
      former_titles: _,
      marks: _,
      requests: _,
      listings: _,
    } = after

    // ## Fees

    kept_fees =
      tx.keeps_rule("an accepted fee never rises", rules.accepted_fees_never_rise(before, after))
    proved require kept_fees

    kept_free_review = tx.keeps_rule(
      "review isn't charged for a document that was released before the acceptance",
      rules.released_review_is_free(before, after),
    )
    proved require kept_free_review

    kept_estimates = tx.keeps_rule(
      "only its requester accepts an estimate, and only as it stands",
      rules.accepts_current_estimate(before, after, tx.user_id),
    )
    proved require kept_estimates

    // This proof rests on the one in `invariants`, by which no estimate has a document twice.
    has_each_once = rules.orders_have_each_document_once(before, after)
    tx.guard_rule("an order has at least one document, and none twice", has_each_once)
    if not tx.skips_proof {
      proved require if offers.are_all_current(before) { has_each_once }
    }

    kept_receipts = tx.keeps_rule(
      "a receipt shows the fee, the rates and the limit that were accepted",
      rules.receipts_show_what_was_accepted(before, after),
    )
    proved require kept_receipts

    kept_free_withholding = tx.keeps_rule(
      "a withheld document costs nothing",
      rules.withheld_documents_are_free(before, after),
    )
    proved require kept_free_withholding

    // ## The counter

    kept_empty_start = tx.keeps_rule(
      "a new order has nothing paid or collected",
      rules.books_start_empty(before, after),
    )
    proved require kept_empty_start

    kept_entries = tx.keeps_rule(
      "no entry is ever altered or removed",
      rules.entries_are_permanent(before, after),
    )
    proved require kept_entries

    kept_paid = tx.keeps_rule(
      "what's paid is never below zero or above the accepted fee",
      rules.paid_stays_within_accepted_fee(before, after),
    )
    proved require kept_paid

    kept_entries_true = tx.keeps_rule(
      "an entry says when it was made, and by whom",
      rules.entries_say_when_and_who(before, after, tx.now, tx.user_id),
    )
    proved require kept_entries_true

    kept_amounts = tx.keeps_rule(
      "an entry pays what's due, refunds what's overpaid, or voids another once",
      rules.entries_fit_their_orders(before, after),
    )
    proved require kept_amounts

    kept_old_orders = tx.keeps_rule(
      "just the orders that predate the books stay off them",
      rules.old_orders_stay_off_the_books(before, after),
    )
    proved require kept_old_orders

    kept_deposits = tx.keeps_rule(
      "nothing is released while its order's deposit is short",
      rules.releases_wait_for_deposit(before, after),
    )
    proved require kept_deposits

    kept_copies = tx.keeps_rule(
      "copies are only collected once they're ready and paid for",
      rules.collections_wait_for_payment(before, after),
    )
    proved require kept_copies

    kept_collections =
      tx.keeps_rule("a collection is never undone", rules.collections_are_final(before, after))
    proved require kept_collections

    // ## Estimates

    kept_versions = tx.keeps_rule(
      "a changed estimate has a new version",
      rules.versions_are_never_reused(before, after),
    )
    proved require kept_versions

    kept_lists = tx.keeps_rule(
      "an estimate is sent with just the listed documents, at today's rates and limit",
      rules.estimates_match_their_lists(before, after),
    )
    proved require kept_lists

    kept_offers = tx.keeps_rule(
      "a change to a listed document takes its estimate back",
      rules.changes_take_back_estimates(before, after),
    )
    proved require kept_offers

    // ## Releases

    kept_records =
      tx.keeps_rule("every release is recorded", rules.releases_are_recorded(before, after))
    proved require kept_records

    kept_releases =
      tx.keeps_rule("a release is never undone", rules.releases_are_permanent(before, after))
    proved require kept_releases

    kept_public_list = tx.keeps_rule(
      "a document goes public only when it's released to someone who accepted it",
      rules.only_releases_go_public(before, after, tx.now),
    )
    proved require kept_public_list

    // ## Titles

    kept_titles = tx.keeps_rule("a title isn't entered twice", rules.titles_are_new(before, after))
    proved require kept_titles

    kept_former_titles = tx.keeps_rule(
      "just the titles that a document had while released are remembered, for good",
      rules.former_titles_are_remembered(before, after),
    )
    proved require kept_former_titles

    kept_from_others = tx.keeps_rule(
      "a released document's former title is never given to another",
      rules.former_titles_go_to_no_other(before, after),
    )
    proved require kept_from_others

    // ## What's final

    kept_outcomes = tx.keeps_rule(
      "a released or withheld document keeps its outcome",
      rules.outcomes_are_final(before, after),
    )
    proved require kept_outcomes

    kept_endings = tx.keeps_rule(
      "a withdrawn or closed request stays so",
      rules.endings_are_final(before, after),
    )
    proved require kept_endings

    // ## Who may change what

    is_clerk = tx.role >= Role.clerk.rank()

    kept_requests = tx.keeps_rule(
      "a request stays on file under the name of whoever asked",
      rules.requests_stay_on_file(before, after, tx.user_id),
    )
    proved require kept_requests

    kept_daily_limit = tx.keeps_rule(
      "nobody makes more than a day's share of requests",
      rules.requests_keep_to_daily_limit(before, after, tx.now),
    )
    proved require kept_daily_limit

    kept_to_own = tx.keeps_rule(
      "a resident changes only their own requests",
      is_clerk or rules.changes_only_own_requests(before, after, tx.user_id),
    )
    proved require kept_to_own

    kept_apart = tx.keeps_rule(
      "nobody handles their own request, or withdraws another's",
      rules.requester_and_clerk_differ(before, after, tx.user_id, is_clerk),
    )
    proved require kept_apart

    kept_notes = tx.keeps_rule(
      "every note belongs to the clerk's office",
      notes.all_new_values(before.notes, note => note.owner, owner => owner == clerks_office),
    )
    proved require kept_notes

    kept_rates = tx.keeps_rule(
      "only an admin changes the rates or the deposit limit",
      (rates == before.rates and deposit_limit == before.deposit_limit)
        or tx.role >= Role.admin.rank(),
    )
    proved require kept_rates

    only_own_name = names.all_changes(before.names, (member_id, _, _) => member_id == tx.user_id)
    tx.guard_rule("only staff can set someone else's name", only_own_name or is_clerk)

    // ## Marks

    kept_marks = tx.keeps_rule(
      "whoever enters a document or changes its figures leaves their mark",
      rules.figures_are_marked(before, after, tx.user_id),
    )
    proved require kept_marks

    kept_marks_true = tx.keeps_rule(
      "a mark says just what its clerk did, and is never cleared",
      rules.marks_are_true(before, after, tx.user_id),
    )
    proved require kept_marks_true
  }

  // This too runs after every change. A new release also runs it on the rows that it finds saved.
  fn invariants(before: State, after: State, edit checks: saved_state.Checks) {
    // `before` is empty at a start, so every request is tested then. A proof covers the changes.
    if before.requests.size() == 0 {
      check_saved_offers(after, edit checks)
    } else {
      prove if checks.have_passed() { offers.new_ones_match(before, after) }
      prove if checks.have_passed() { offers.old_ones_are_undisturbed(before, after) }
      proof offers.stay_current(before, after)
    }

    proved require if offers.are_all_current(before) and checks.have_passed() {
      offers.are_all_current(after)
    }
  }
}

fn check_saved_offers(db: State, edit checks: saved_state.Checks) {
  claim if checks.have_passed() { offers.are_all_current(db) }

  all_match = offers.all_match_their_lists(db)
  checks.guard_rule("every saved estimate that's on offer matches its list", all_match)
}

pub proof fn new_desk_has_no_stale_offer() { claim offers.are_all_current(State {}) }
