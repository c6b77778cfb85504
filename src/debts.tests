// What a worksheet says that its requester owes.
import test_tabs { BrowserTab, css }
import server/scenarios { becomes_true, wait }
import ./main { play }
import ./office { asks, asks_as, enter, open_office, voiding }

with scenarios, test_tabs

test "a worksheet totals what's released and unpaid on other requests, and can still be sent" {
  play(() => {
    office = open_office()
    ann = office.order_for("ann", [office.contract, office.emails])
    office.pay(ann, 110.00)
    office.release(ann.id, [office.contract, office.emails])

    // Neither of these counts.
    _ = office.release_to("bo", [office.contract])
    under_way = office.order_as(ann.client, [office.invoice])

    again = asks_as(ann.client)
    office.list(again.id, [office.emails])
    desk = office.clerk.open_tab("/desk/{again.id}")
    expect desk.texts(css(".owed")) == ["The requester owes $58.00 on other requests."]
    office.release(under_way.id, [office.invoice])
    expect becomes_true(15s, () => desk.has_text(css(".owed"), "$61.25"))
    wait(2s)
    desk.click("Send estimate")
    expect again.open_tab().texts(css(".fee output, .deposit"))
      == ["$53.00", "No deposit is needed."]

    office.pay(ann, 58.00)
    office.pay(under_way, 3.25)
    desk.reload()
    expect desk.count(css(".owed")) == 0
  })
}

test "a worksheet shows a debt for what's released, though the rest is pending" {
  play(() => {
    office = open_office()
    ann = office.order_for("ann", [office.contract, office.emails])
    office.pay(ann, 110.00, :check)
    (again, bo) = (asks_as(ann.client), asks("bo"))
    office.list(again.id, [office.emails])
    tabs = [again.id, bo.id].map(id => office.clerk.open_tab("/desk/{id}"))
    expect debts_on(tabs) == ["", ""]

    office.release(ann.id, [office.emails])
    expect debts_on(tabs) == [owing("$38.00"), ""]
    office.clerk.send(voiding(ann, 0, "Check returned"))
    expect debts_on(tabs) == [owing("$148.00"), ""]
    tabs[0].click("Send estimate")
    expect again.status() is :offered

    office.withhold(ann, office.contract)
    expect debts_on(tabs) == [owing("$148.00"), ""]
    office.pay(office.order_as(ann.client, [enter(office.clerk, "Audit")]), 20.00)
    expect debts_on(tabs) == [owing("$148.00"), ""]
  })
}

fn debts_on(tabs: [BrowserTab]) -> List<Text> {
  for tab in tabs { tab.reload() }
  tabs.map(tab => tab.texts(css(".owed")).join(""))
}

fn owing(amount: Str) -> Text { "The requester owes {amount} on other requests." }
