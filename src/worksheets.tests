import test_tabs { css }
import server/scenarios
import ./main { play }
import ./office { asks, asks_as, fill_in, open_office }
import ./people { invited }
import ./requests

with scenarios

test "a clerk reuses an earlier document, enters a new one, and removes one" with test_tabs {
  play(() => {
    (office, ann, bo) = (open_office(), asks("ann"), asks("bo"))
    office.list(ann.id, [office.contract])

    tab = office.clerk.open_tab("/desk/{bo.id}")
    expect tab.is_visible("No documents are listed yet.") and tab.is_disabled("Send estimate")
    tab.type("Reuse a document from the catalog", "CONTR")
    expect tab.texts(css("[role=option] .muted")) == ["20 pages · 30 minutes · listed in 1 request"]
    tab.click(css("[role=option]"))
    tab.click("New document")
    fill_in(tab, Particulars { title: "Map", pages: 2, review_minutes: 0 })
    tab.click("Add document")
    expect tab.texts(css("tbody .title")) == ["Contract", "Map"]
    expect tab.texts(css("tbody .private-note")) == ["Box 14"]

    tab.click("Remove Contract")
    expect tab.texts(css("tbody .title")) == ["Map"]
    expect office.clerk.send(Server.worksheets.open(ann.id)).documents.size == 1
    expect office.clerk.send(Server.catalog.list()).size == 5
  })
}

test "a document is listed once, and is then no longer suggested" {
  play(() => {
    (office, ann) = (open_office(), asks("ann"))
    office.list(ann.id, [office.letters, office.letters])
    expect office.clerk.send(Server.worksheets.open(ann.id)).documents.size == 1
    suggested = office.clerk.send(Server.worksheets.suggest(ann.id, ""))
    expect suggested.map(it => copy it.particulars.title) == ["Invoice", "Emails", "Contract"]
  })
}

test "listing takes a clerk, a real document and an open request" {
  play(() => {
    (office, ann) = (open_office(), asks("ann"))
    expect ann.client.send(Server.worksheets.reuse(ann.id, office.letters)) fails e
      and e.kind is :forbidden
    expect office.list(ann.id, ["made-up"]) fails e and e.kind is :not_found
    ann.client.send(Server.requests.withdraw(ann.id))
    expect office.list(ann.id, [office.letters]) fails e and e.message.contains("withdrawn")
  })
}

test "a clerk can't probe the unsent list for their own request" {
  play(() => {
    office = open_office()
    id = asks_as(office.clerk).id
    invited("dev", :clerk).0.send(Server.worksheets.reuse(id, office.letters))
    expect office.clerk.send(Server.worksheets.suggest(id, "")) fails e and e.kind is :forbidden
    for document_id in [copy office.letters, copy office.invoice] {
      expect office.list(id, [document_id]) fails e and e.kind is :forbidden
      expect office.clerk.send(Server.worksheets.remove(id, document_id)) fails e
        and e.kind is :forbidden
    }
  })
}
