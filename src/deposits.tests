import server/scenarios { anonymous }
import ./account { signed_in }
import ./catalog { Entry }
import ./filling
import ./main { play }
import ./office { open_counter, voiding }
import ./rates { set_deposit_limit }
import ./released

with scenarios

const too_soon = "The deposit has to be paid first."

test "nothing is released until the whole deposit is paid" {
  play(() => {
    office = open_counter()
    ann = office.order_for("ann", [office.contract, office.emails])
    expect (ann.status(), ann.order().deposit()) == (:deposit_due, 11000)
    expect office.release(ann.id, [office.contract]) fails e and e.message == too_soon
    office.pay(ann, 109.99)
    expect office.release(ann.id, [office.contract]) fails e and e.message == too_soon
    expect anonymous().send(Server.released.list()).is_empty()

    office.pay(ann, 0.01)
    expect ann.status() is :accepted
    office.release(ann.id, [office.contract, office.emails])
    expect (ann.status(), ann.order().due()) == (:payment_due, 5800)
  })
}

test "a voided deposit holds back what's still pending" {
  play(() => {
    office = open_counter()
    ann = office.order_for("ann", [office.contract, office.emails])
    office.pay(ann, 110.00, :check)
    office.release(ann.id, [office.emails])
    office.clerk.send(voiding(ann, 0, "Check returned"))
    expect (ann.status(), ann.order().deposit_due()) == (:deposit_due, 11000)
    expect office.release(ann.id, [office.contract]) fails e and e.message == too_soon

    office.withhold(ann, office.contract)
    expect (ann.status(), ann.order().deposit_due(), ann.order().due()) == (:payment_due, 0, 14800)
  })
}

test "review that just reaches the limit needs no deposit" {
  play(() => {
    office = open_counter()
    (review_minutes, deposit) = each((100, 0), (101, 5050))
    id = office.clerk.send(Server.catalog.add(Entry { title: "Audit", pages: 900, review_minutes }))
    expect office.order_for("ann", [id]).order().deposit() == deposit
  })
}

test "an estimate and its order keep their limit, and a waiver can end the deposit" {
  play(() => {
    office = open_counter()
    both = [office.contract, office.emails]
    bo = office.estimate_for("bo", both)
    set_deposit_limit(signed_in("admin"), 200.00)
    bo.accept(1, both)
    expect bo.order().deposit() == 11000 and office.order_for("ann", both).order().deposit() == 0

    office.clerk.send(Server.filling.waive_review(bo.id, office.emails))
    expect (bo.status(), bo.order().fee(), bo.order().deposit()) == (:accepted, 7300, 0)
    office.release(bo.id, both)
  })
}
