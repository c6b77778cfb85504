// What happens when a clerk asks for records, and the catalog that prices them is theirs to edit.
import test_tabs { BrowserTab, css }
import server/scenarios { TestClient, kill, start }
import ./catalog { Particulars }
import ./main { play }
import ./office { Office, asks, asks_as, correct, enter, look_up, open_office }
import ./people { invited }
import ./worksheets

with scenarios, test_tabs

// Dev runs the office, and Cleo is the other clerk.
fn dev_and_cleo() -> (Office, TestClient) {
  office = open_office()
  (Office { ..office, clerk: invited("dev", :clerk).0 }, office.clerk)
}

fn set_figures(clerk: TestClient, id: Str, pages: Int, review_minutes: Int) {
  correct(clerk, id, it => Particulars { ..it, pages, review_minutes })
}

fn marks(tab: BrowserTab) -> List<Text> { tab.texts(css("tbody .requester-mark")) }

test "the worksheet says what the requester changed a document from, and it can still be sent" {
  play(() => {
    ((office, cleo), bo) = (dev_and_cleo(), asks("bo"))
    survey = enter(office.clerk, "Salary survey")
    set_figures(cleo, survey, 10, 30)
    request = asks_as(cleo)
    set_figures(cleo, survey, 1, 0)
    office.list(request.id, [survey])
    office.list(bo.id, [survey])
    correct(office.clerk, survey, it => Particulars { ..it, note: "Box 2" })
    kill()
    start([])

    tab = office.clerk.open_tab("/desk/{request.id}")
    expect marks(tab) == ["The requester changed this from 20 pages and 30 minutes."]
    expect tab.is_visible("The requester set the pages or minutes of 1 document.")
    tab.click("Send estimate")
    request.accept(1, [survey])
    expect request.order().fee() == 25

    tab.visit("/desk/{bo.id}")
    expect tab.texts(css("tbody .title")) == ["Salary survey"] and marks(tab) == []
  })
}

test "the worksheet marks what the requester entered, but not what they only described" {
  play(() => {
    (office, cleo) = dev_and_cleo()
    (claims, audit) = (enter(cleo, "Travel claims"), enter(office.clerk, "Audit"))
    correct(cleo, audit, it => Particulars { ..it, note: "Box 2" })
    if each(false, true) {
      correct(cleo, audit, it => Particulars { ..it, title: "Audit 2026", department: :finance })
    }

    request = asks_as(cleo)
    office.list(request.id, [claims, audit])
    tab = office.clerk.open_tab("/desk/{request.id}")
    expect marks(tab) == ["The requester entered this."]
    expect tab.texts(css("tr:has(.requester-mark) .title")) == ["Travel claims"]

    set_figures(office.clerk, claims, 25, 1)
    set_figures(cleo, claims, 25, 0)
    tab.reload()
    expect marks(tab)
      == ["The requester entered this.", "The requester changed this from 25 pages and 1 minute."]
  })
}

test "an estimate isn't sent past a mark that came too late to be seen" {
  play(() => {
    (office, cleo) = dev_and_cleo()
    (audit, request) = (enter(office.clerk, "Audit"), asks_as(cleo))
    office.list(request.id, [audit])
    tab = office.clerk.open_tab("/desk/{request.id}")
    tab.set_network(:late_request(5s))
    tab.click("Send estimate")

    // The figures end up as they were, so only the mark is new.
    set_figures(cleo, audit, 21, 30)
    set_figures(cleo, audit, 20, 30)
    scenarios.wait(15s)
    tab.set_network(:ok)
    expect request.stage() is :searching
    expect scenarios.becomes_true(15s, () => marks(tab).size == 1)
    tab.click("Send estimate")
    expect request.stage() is :offered(_)
  })
}

test "the counts in a clerk's catalog and picker leave out their own requests" {
  play(() => {
    ((office, cleo), bo, ann) = (dev_and_cleo(), asks("bo"), asks("ann"))
    (audit, request) = (enter(office.clerk, "Audit"), asks_as(cleo))
    office.list(bo.id, [audit])
    (cataloging, suggesting) = (Server.catalog.list(), Server.worksheets.suggest(ann.id, "Audit"))
    sent_before = (cleo.send(cataloging), cleo.send(suggesting))
    office.list(request.id, [audit])

    expect (look_up(office.clerk, audit).times_listed, look_up(cleo, audit).times_listed) == (2, 1)
    expect (cleo.send(cataloging), cleo.send(suggesting)) == sent_before
    counts = css("tbody td:nth-child(5)")
    expect office.clerk.open_tab("/catalog").texts(counts) == ["2", "0", "0", "0", "0"]
    expect cleo.open_tab("/catalog").texts(counts) == ["1", "0", "0", "0", "0"]
  })
}
