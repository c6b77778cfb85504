import test_tabs { css }
import server/scenarios { anonymous }
import ./account { signed_in }
import ./catalog { Particulars }
import ./filling
import ./main { play }
import ./office { advice, balance, open_office, record, set_deposit_limit, voiding }
import ./released

with scenarios

const too_soon = "The deposit has to be paid first."

test "nothing is released until the whole deposit is paid" {
  play(() => {
    office = open_office()
    ann = office.order_for("ann", [office.contract, office.emails])
    expect (ann.status(), ann.order().deposit()) == (:deposit_due, 11000)
    expect office.release(ann.id, [office.contract]) fails e and e.message == too_soon
    office.pay(ann, 109.99)
    expect office.release(ann.id, [office.contract]) fails e and e.message == too_soon
    expect anonymous().send(Server.released.list()).is_empty()

    office.pay(ann, 0.01)
    expect ann.status() is :accepted
    office.release(ann.id, [office.contract, office.emails])
    expect (ann.status(), ann.order().due()) == (:payment_due, 5800)
  })
}

test "a voided deposit holds back what's still pending" {
  play(() => {
    office = open_office()
    ann = office.order_for("ann", [office.contract, office.emails])
    office.pay(ann, 110.00, :check)
    office.release(ann.id, [office.emails])
    office.clerk.send(voiding(ann, 0, "Check returned"))
    expect (ann.status(), ann.order().deposit_due()) == (:deposit_due, 11000)
    expect office.release(ann.id, [office.contract]) fails e and e.message == too_soon

    office.withhold(ann, office.contract)
    expect (ann.status(), ann.order().deposit_due(), ann.order().due()) == (:payment_due, 0, 14800)
  })
}

test "review that just reaches the limit needs no deposit" {
  play(() => {
    office = open_office()
    (review_minutes, deposit) = each((100, 0), (101, 5050))
    audit = Particulars { title: "Audit", pages: 900, review_minutes }
    id = office.clerk.send(Server.catalog.add(audit))
    expect office.order_for("ann", [id]).order().deposit() == deposit
  })
}

test "an estimate and its order keep their limit, and a waiver can end the deposit" {
  play(() => {
    office = open_office()
    both = [office.contract, office.emails]
    bo = office.estimate_for("bo", both)
    set_deposit_limit(signed_in("admin"), 200.00)
    bo.accept(1, both)
    expect bo.order().deposit() == 11000 and office.order_for("ann", both).order().deposit() == 0

    office.clerk.send(Server.filling.waive_review(bo.id, office.emails))
    expect (bo.status(), bo.order().fee(), bo.order().deposit()) == (:accepted, 7300, 0)
    office.release(bo.id, both)
  })
}

test "a requester sees the deposit change as they tick, and is then told to pay it" with test_tabs {
  play(() => {
    office = open_office()
    ann = office.estimate_for("ann", [office.contract, office.emails])
    (tab, desk) = (ann.open_tab(), office.clerk.open_tab("/desk/{ann.id}"))
    figures = css(".fee output, .deposit")
    expect tab.texts(figures)
      == ["$168.00", "A deposit of $110.00 has to be paid before anything is released."]
    expect desk.texts(figures) == tab.texts(figures)
    tab.click("Emails")
    expect tab.texts(figures) == ["$20.00", "No deposit is needed."]
    tab.click("Emails")
    tab.click("Accept this fee")
    expect tab.has_text(css("dialog"), "You pay $110.00 of it first, as a deposit.")
    tab.click("Accept")

    desk.reload()
    record(desk, "Record payment", "109.99")
    expect advice(tab) == [
      "Deposit due",
      "Pay $0.01 at the clerk's counter to cover your deposit. Nothing is released until you do.",
    ]
    expect balance(tab) == "Deposit $110.00 Paid $109.99 Due $58.01"
    expect desk.is_disabled("Release Contract") and not desk.is_visible("Release all that remain")
    expect desk.is_visible("Nothing can be released until $0.01 more of the deposit is paid.")

    record(desk, "Record payment", "0.01")
    desk.click("Release all that remain")
    desk.click("Yes, release")
    expect balance(desk) == "Paid $110.00 Due $58.00"
  })
}
