import test_tabs { css }
import server/scenarios
import ./main { play }
import ./office { asks, enter, open_office }
import ./worksheets

with scenarios

test "an old document can be reused, however many newer titles contain its own" with test_tabs {
  play(() => {
    (office, bo) = (open_office(), asks("bo"))
    office.release(office.order_for("ann", [office.contract]).id, [office.contract])
    for n in 1..=20 { _ = enter(office.clerk, "Contract rider {n}") }

    tab = office.clerk.open_tab("/desk/{bo.id}")
    tab.type("Reuse a document from the catalog", "contract")
    expect tab.texts(css("[role=option] .title"))[..2] == ["Contract", "Contract rider 20"]
    tab.click(css("[role=option]:has(.badge)"))
    expect tab.texts(css(".fee output")) == ["$5.00"]
  })
}

test "a document is suggested once for any spelling of its title, until it's listed" {
  play(() => {
    (office, ann) = (open_office(), asks("ann"))
    suggesting =
      Server.worksheets.suggest(ann.id, each("Invoice", "IN\u{a0}VOICE", "In\u{200b}voice"))
    expect office.clerk.send(suggesting).map(it => copy it.id) == [office.invoice]
    office.list(ann.id, [office.invoice])
    expect office.clerk.send(suggesting) == []
  })
}
