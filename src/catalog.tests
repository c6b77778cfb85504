import test_tabs { css }
import server/scenarios
import ./account { joined }
import ./main { play }
import ./office { asks, contract, correct, correcting, fill_in, open_office }
import ./people { invited }

with scenarios

test "a clerk catalogs a document with a note, and corrects it" with test_tabs {
  play(() => {
    tab = invited("cleo", :clerk).0.open_tab("/catalog")
    tab.click("New document")
    fill_in(tab, Particulars { ..contract, department: :public_works })
    tab.type("Page count", "0")
    tab.click("Add document")
    expect tab.is_visible("Enter from 1 to 100,000 pages.")
    tab.type("Page count", "20")
    tab.click("Add document")
    expect tab.texts(css(".private-note")) == ["Box 14"]

    tab.click("Edit Contract")
    tab.type("Page count", "22")
    tab.click("Save")
    expect tab.texts(css("tbody td"))[1..4] == ["Public Works", "22", "30"]

    tab.click("New document")
    fill_in(tab, contract)
    tab.click("Add document")
    expect tab.is_visible("The catalog already has a document with that title.")
  })
}

test "a clerk can't overwrite a correction that they haven't seen" {
  play(() => {
    ((cleo, _), (dev, _)) = (invited("cleo", :clerk), invited("dev", :clerk))
    id = cleo.send(Server.catalog.add(contract))
    late = correcting(dev, id, it => Particulars { ..it, pages: 19 })
    correct(cleo, id, it => Particulars { ..it, pages: 21 })
    expect dev.send(late) fails e and e.code == "changed_elsewhere"
  })
}

test "a resident can't read or add to the catalog" {
  play(() => {
    ann = joined("ann")
    expect ann.send(Server.catalog.list()) fails e and e.kind is :forbidden
    expect ann.send(Server.catalog.add(contract)) fails e and e.kind is :forbidden
  })
}

test "the calls' name for a document's particulars is still “entry”" {
  play(() => {
    ((cleo, _), bo) = (invited("cleo", :clerk), asks("bo"))
    figures = `"department":"parks","pages":2,"review_minutes":5,"note":""`
    adding = `{"entry":{"title":"Map",` + figures + "}}"
    expect cleo.post("/_calls/catalog/add", adding).status() == 200
    listing = `{"id":"` + bo.id + `","entry":{"title":"Deed",` + figures + "}}"
    expect cleo.post("/_calls/worksheets/add_new", listing).status() == 200
    expect cleo.post_call(Server.catalog.list()).contains(`"entry":{"title":"Map",`)
  })
}

test "the catalog shows what's released, and how many requests list each document" with test_tabs {
  play(() => {
    office = open_office()
    office.release(office.order_for("ann", [office.contract, office.letters]).id, [office.letters])
    _ = office.estimate_for("bo", [office.contract])
    tab = office.clerk.open_tab("/catalog")
    expect tab.texts(css("tr:has(.badge) .title")) == ["Letters"]
    expect tab.texts(css("tbody td:nth-child(5)")) == ["2", "0", "0", "1"]
  })
}

// This is here, and not in spellings.tests, because it calls catalog.stet's private functions.
test "of two spellings that were saved earlier, the released one owns their title first" {
  var db = State {}
  for (id, title) in [("1", "Lot map"), ("2", "Lotmap")] {
    db.documents.insert(id, Document { title, department: :parks, pages: 1, review_minutes: 1 })
  }

  db.releases.insert("2", Moment.epoch())
  expect owners_of(db, "Lot map") == ["2", "1"]
  save(edit db, "2", Particulars { ..contract, title: "Atlas" })
  give_up_title(edit db, "2", "Lotmap", Moment.epoch())
  expect owners_of(db, "Lot map") == ["2", "1"]
  check_title(db, "1", "Lot map")
  expect check_title(db, "2", "Lotmap") fails _
}
