// The clerks' catalog of every document that they've found, with their notes.
import calls { Edit }
import fields
import json { Json }
import server/backend { Staff, Tx }
import server/private_rows { Private }
import ../share/document { Department, Document, Title }
import ../share/pricing { Minutes, Pages }
import ./access
import ./marks { Figures, Mark }
import ./request
import ./saved_requests { is_same_or_taken_back, offer_in }
import ./state { Note, State }
import ./titles { title_key }

// What a clerk types about a document.
pub data Particulars {
  title: Title,
  department: Department = :town_council,
  pages: Pages,
  review_minutes: Minutes,
  note: Note = "",
}

pub data Cataloged {
  key id: Text,
  particulars: Particulars,
  former_titles: List<Text>,
  times_listed: Int,
  is_released: Bool,
}

pub Cataloged is fields.Fields

// An entry is a payment, a refund or a void. But open pages already use that word for particulars
// in their calls, so it stays in this reply, and as the parameter of `add` and
// `worksheets.add_new`.
pub Cataloged is Json { particulars as "entry" }

// The counts leave out the clerk's own requests, or they'd give away a list that isn't sent yet.
pub fn find_all(db: State, staff: Staff, ids: [Text]) -> List<Cataloged> {
  claim if succeeds {
    result.size == ids.size and every i, id in ids { result[i].id == id }
  }

  own_counts = access.times_listed_for_self(db, staff)
  ids.map(id => {
    particulars = particulars_of(db, staff, id)
    Cataloged {
      id,
      former_titles: former_titles(db, id, particulars.title),
      particulars,
      times_listed: db.listings.count_by(it => it.document, id) - (own_counts.get(id) else 0),
      is_released: db.releases.has(id),
    }
  })
}

fn particulars_of(db: State, staff: Staff, id: Str) -> Particulars {
  Document { title, department, pages, review_minutes } = db.document(id)
  Particulars { title, department, pages, review_minutes, note: access.note(db, staff, id) }
}

// Oldest first, in one spelling each, and without one that the document has taken back.
fn former_titles(db: State, id: Str, present_title: Str) -> List<Text> {
  rows = db.former_titles.all().under(id).to_list().sorted_by(((_, given_up_at)) => given_up_at)
  var titles = List<Text>(), keys = Set<Text>()
  for ((_, title), _) in rows {
    key = title_key(title)
    if key != title_key(present_title) and keys.add(key) { titles.push(title) }
  }

  titles
}

// The ids of the documents that have this title, or had it while they were released. There's only
// one, unless the desk saved two spellings while that was possible. A released one is then first.
pub fn owners_of(db: State, title: Str) -> List<Text> {
  claim every id: Text {
    if db.documents.row(id) is some(document) and title_key(document.title) == title_key(title) {
      result.has(id)
    }
  }

  claim every former: (Text, Text) {
    if db.former_titles.has(former) and title_key(former.1) == title_key(title) {
      result.has(former.0)
    }
  }

  key = title_key(title)
  var ids = db.documents.all_with_key(it => it.title, key).keys()
  for (id, _) in db.former_titles.all_with_key(it => it.title, key).keys() { ids.push_unique(id) }
  ids.sorted_by(id => not db.releases.has(id))
}

export query list(staff: Staff, db: State) -> List<Cataloged> {
  find_all(db, staff, db.documents.all().keys())
}

// Returns the new document's id.
export mutation add(_: Staff, edit db: State, edit tx: Tx, entry: Particulars) -> Text {
  enter(edit db, edit tx, particulars: entry)
}

pub fn enter(edit db: State, edit tx: Tx, particulars: Particulars) -> Text {
  claim if succeeds {
    every key: (Text, Text) { key.1 != result or db.listings.row(key) is none }
  }

  claim if succeeds { db.documents.differs_only_at((old db).documents, result) }

  id = tx.new_id()

  // The proofs don't know that an id is new, and need to know that nothing has it or lists it.
  is_listed = not db.listings.all_with_key(it => it.document, id).keys().is_empty()
  if db.documents.has(id) or is_listed { panic("nothing has a new id") }

  save(edit db, id, particulars)
  db.marks.insert((id, tx.user_id), Mark { has_entered: true })
  id
}

export mutation correct(
  staff: Staff,
  edit db: State,
  edit tx: Tx,
  id: Text,
  change: Edit<Particulars>,
) -> Particulars {
  particulars = change.over(particulars_of(db, staff, id))
  old_line = db.document(id).line(id)
  save(edit db, id, particulars)
  if particulars.title != old_line.title { give_up_title(edit db, id, old_line.title, tx.now) }
  old_figures = Figures { pages: old_line.pages, review_minutes: old_line.review_minutes }
  figures = Figures { pages: particulars.pages, review_minutes: particulars.review_minutes }
  if figures != old_figures { mark_change(edit db, id, tx.user_id, old_figures) }

  if db.document(id).line(id) != old_line { take_back_estimates(edit db, staff, id, tx.now) }
  particulars
}

// A released document keeps its claim to the title.
fn give_up_title(edit db: State, id: Str, title: Str, now: Moment) {
  if db.releases.has(id) and not db.former_titles.has((id, title)) {
    db.former_titles.insert((id, title), now)
  }
}

// Only a clerk's first change is kept, or they could hide a large one behind a small one.
fn mark_change(edit db: State, id: Str, clerk_id: Str, old_figures: Figures) {
  mark = db.marks.get((id, clerk_id)) else Mark {}
  if mark.changed_from is none {
    db.marks.put((id, clerk_id), Mark { ..mark, changed_from: old_figures })
  }
}

// This includes any estimate for the clerk's own request, which another clerk then sends again.
fn take_back_estimates(edit db: State, staff: Staff, document_id: Str, now: Moment) {
  listings = db.listings.all_with_key(it => it.document, document_id).keys()
  for done, (request_id, _) in listings {
    invariant every key in listings[..done] { offer_in(db.requests.row(key.0)) is none }
    invariant every id: Text {
      is_same_or_taken_back((old db).requests.row(id), db.requests.row(id))
    }

    stored = db.requests.get(request_id) else panic("a request is never removed")
    var request = copy access.read_as_clerk(staff, stored)
    if request.stage is not :offered(_) { continue }
    request.take_back_estimate(now)
    db.save_request(request_id, request)
  }
}

fn save(edit db: State, id: Str, particulars: Particulars) {
  Particulars { title, department, pages, review_minutes, note } = particulars
  check_title(db, id, title)
  db.documents.put(id, Document { title, department, pages, review_minutes })
  db.notes.put(id, Private(access.clerks_office, note))
}

// A released document that's entered a second time would have its review charged again.
fn check_title(db: State, id: Str, title: Str) {
  key = title_key(title)
  if db.documents.get(id) is some(saved) and title_key(saved.title) == key { return }
  former_uses = db.former_titles.all_with_key(it => it.title, key).keys()
  if db.documents.count_by(it => it.title, key) > 0 or not former_uses.all(it => it.0 == id) {
    fail calls.invalid(why_taken(db, id, title), field: "title")
  }
}

fn why_taken(db: State, id: Str, title: Str) -> Text {
  released_id = owners_of(db, title).first_where(owner => owner != id and db.releases.has(owner))
    else return "The catalog already has a document with that title."
  "The catalog already has that document, as “{db.document(released_id).title}”."
}
