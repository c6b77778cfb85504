import test_tabs { BrowserTab, css }
import server/scenarios { anonymous, becomes_true, wait }
import ../share/estimate { Outcome }
import ./account { signed_in }
import ./catalog { Entry }
import ./filling
import ./main { play }
import ./office {
  advice, asks, asks_as, balance, enter, open_office, record, set_deposit_limit, voiding,
  withholding_rest,
}
import ./released

with scenarios

const too_soon = "The deposit has to be paid first."

test "nothing is released until the whole deposit is paid" {
  play(() => {
    office = open_office()
    ann = office.order_for("ann", [office.contract, office.emails])
    expect (ann.status(), ann.order().deposit()) == (:deposit_due, 11000)
    expect office.release(ann.id, [office.contract]) fails e and e.message == too_soon
    office.pay(ann, 109.99)
    expect office.release(ann.id, [office.contract]) fails e and e.message == too_soon
    expect anonymous().send(Server.released.list()).is_empty()

    office.pay(ann, 0.01)
    expect ann.status() is :accepted
    office.release(ann.id, [office.contract, office.emails])
    expect (ann.status(), ann.order().due()) == (:payment_due, 5800)
  })
}

test "a voided deposit holds back what's still pending" {
  play(() => {
    office = open_office()
    ann = office.order_for("ann", [office.contract, office.emails])
    office.pay(ann, 110.00, :check)
    office.release(ann.id, [office.emails])
    office.clerk.send(voiding(ann, 0, "Check returned"))
    expect (ann.status(), ann.order().deposit_due()) == (:deposit_due, 11000)
    expect office.release(ann.id, [office.contract]) fails e and e.message == too_soon

    office.withhold(ann, office.contract)
    expect (ann.status(), ann.order().deposit_due(), ann.order().due()) == (:payment_due, 0, 14800)
  })
}

test "review that just reaches the limit needs no deposit" {
  play(() => {
    office = open_office()
    (review_minutes, deposit) = each((100, 0), (101, 5050))
    id = office.clerk.send(Server.catalog.add(Entry { title: "Audit", pages: 900, review_minutes }))
    expect office.order_for("ann", [id]).order().deposit() == deposit
  })
}

test "an estimate and its order keep their limit, and a waiver can end the deposit" {
  play(() => {
    office = open_office()
    both = [office.contract, office.emails]
    bo = office.estimate_for("bo", both)
    set_deposit_limit(signed_in("admin"), 200.00)
    bo.accept(1, both)
    expect bo.order().deposit() == 11000 and office.order_for("ann", both).order().deposit() == 0

    office.clerk.send(Server.filling.waive_review(bo.id, office.emails))
    expect (bo.status(), bo.order().fee(), bo.order().deposit()) == (:accepted, 7300, 0)
    office.release(bo.id, both)
  })
}

test "a requester sees the deposit change as they tick, and is then told to pay it" with test_tabs {
  play(() => {
    office = open_office()
    ann = office.estimate_for("ann", [office.contract, office.emails])
    (tab, desk) = (ann.open_tab(), office.clerk.open_tab("/desk/{ann.id}"))
    figures = css(".fee output, .deposit")
    expect tab.texts(figures)
      == ["$168.00", "A deposit of $110.00 has to be paid before anything is released."]
    expect desk.texts(figures) == tab.texts(figures)
    tab.click("Emails")
    expect tab.texts(figures) == ["$20.00", "No deposit is needed."]
    tab.click("Emails")
    tab.click("Accept this fee")
    expect tab.has_text(css("dialog"), "You pay $110.00 of it first, as a deposit.")
    tab.click("Accept")

    desk.reload()
    record(desk, "Record payment", "109.99")
    expect advice(tab) == [
      "Deposit due",
      "Pay $0.01 at the clerk's counter to cover your deposit. Nothing is released until you do.",
    ]
    expect balance(tab) == "Deposit $110.00 Paid $109.99 Due $58.01"
    expect desk.is_disabled("Release Contract") and not desk.is_visible("Release all that remain")
    expect desk.is_visible("Nothing can be released until $0.01 more of the deposit is paid.")

    record(desk, "Record payment", "0.01")
    desk.click("Release all that remain")
    desk.click("Yes, release")
    expect balance(desk) == "Paid $110.00 Due $58.00"
  })
}

test "a clerk withholds all that remain of an order whose deposit never comes" with test_tabs {
  play(() => {
    office = open_office()
    bo = office.order_for("bo", [office.contract, office.emails])
    has_paid = each(false, true)
    if has_paid { office.pay(bo, 30.00) }
    desk = office.clerk.open_tab("/desk/{bo.id}")
    desk.click("Withhold all that remain")
    desk.type("Reason", "Deposit not paid")
    desk.click("Withhold all")

    tab = bo.open_tab()
    expect tab.texts(css(".items .written")) == ["Deposit not paid", "Deposit not paid"]
    expect tab.texts(css(".fee output")) == ["$0.00"]
    expect tab.texts(css(".history span"))[3..] == ["“Contract” withheld", "“Emails” withheld"]
    expect advice(tab)
      == if has_paid {
        ["Refund due", "Ask for your refund of $30.00 at the clerk's counter."]
      } else {
        ["Complete", "There's nothing more to settle."]
      }

    expect office.collect(bo) fails e and e.message == "No document has been released."
    expect office.clerk.send(withholding_rest(bo)) fails e and e.message.contains("dealt with")
    expect anonymous().send(Server.released.list()).is_empty()
  })
}

test "withholding the rest is stopped by an unseen payment, and leaves what's released" {
  play(() => {
    office = open_office()
    bo = office.order_for("bo", [office.contract, office.emails])
    stale = withholding_rest(bo)
    office.pay(bo, 110.00)
    expect office.clerk.send(stale) fails e and e.message.contains("changed")
    expect bo.status() is :accepted

    office.release(bo.id, [office.contract])
    office.clerk.send(withholding_rest(bo, "They're sealed."))
    expect bo.order().items.map(item => item.outcome)
      == [Outcome.released, Outcome.withheld("They're sealed.")]
    expect bo.order().overpaid() == 9000
  })
}

test "a worksheet totals the requester's other payments due, and can still be sent" with test_tabs {
  play(() => {
    office = open_office()
    ann = office.order_for("ann", [office.contract, office.emails])
    office.pay(ann, 110.00)
    office.release(ann.id, [office.contract, office.emails])

    // Neither of these counts.
    _ = office.release_to("bo", [office.contract])
    under_way = office.order_as(ann.client, [office.invoice])

    again = asks_as(ann.client)
    office.list(again.id, [office.emails])
    desk = office.clerk.open_tab("/desk/{again.id}")
    expect desk.texts(css(".owed")) == ["The requester owes $58.00 on other requests."]
    office.release(under_way.id, [office.invoice])
    expect becomes_true(15s, () => desk.has_text(css(".owed"), "$61.25"))
    wait(2s)
    desk.click("Send estimate")
    expect again.open_tab().texts(css(".fee output, .deposit"))
      == ["$53.00", "No deposit is needed."]

    office.pay(ann, 58.00)
    office.pay(under_way, 3.25)
    desk.reload()
    expect desk.count(css(".owed")) == 0
  })
}

test "a worksheet shows a debt for what's released, though the rest is pending" with test_tabs {
  play(() => {
    office = open_office()
    ann = office.order_for("ann", [office.contract, office.emails])
    office.pay(ann, 110.00, :check)
    (again, bo) = (asks_as(ann.client), asks("bo"))
    office.list(again.id, [office.emails])
    tabs = [again.id, bo.id].map(id => office.clerk.open_tab("/desk/{id}"))
    expect debts_on(tabs) == ["", ""]

    office.release(ann.id, [office.emails])
    expect debts_on(tabs) == [owing("$38.00"), ""]
    office.clerk.send(voiding(ann, 0, "Check returned"))
    expect debts_on(tabs) == [owing("$148.00"), ""]
    tabs[0].click("Send estimate")
    expect again.status() is :offered

    office.withhold(ann, office.contract)
    expect debts_on(tabs) == [owing("$148.00"), ""]
    office.pay(office.order_as(ann.client, [enter(office.clerk, "Audit")]), 20.00)
    expect debts_on(tabs) == [owing("$148.00"), ""]
  })
}

fn debts_on(tabs: [BrowserTab]) -> List<Text> {
  for tab in tabs { tab.reload() }
  tabs.map(tab => tab.texts(css(".owed")).join(""))
}

fn owing(amount: Str) -> Text { "The requester owes {amount} on other requests." }
