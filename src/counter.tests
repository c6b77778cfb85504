import server/scenarios { kill, start }
import ./account { joined, signed_in }
import ./filling
import ./main { play }
import ./office { open_office, paying, refunding, voiding }
import ./people { invited }

with scenarios

const out_of_range = "Enter an amount from $0.01 up to what's due."

test "an accepted fee is paid in parts, up to what's due, and the copies are then collected" {
  play(() => {
    office = open_office()
    ann = office.estimate_for("ann", [office.contract])
    expect office.pay(ann, 20.00) fails e and e.message.contains("hasn't accepted")

    ann.accept(1, [office.contract])
    office.release(ann.id, [office.contract])
    expect (ann.status(), ann.order().due()) == (:payment_due, 2000)
    for cents in [Int.min_value(), -1, 0, 2001, Int.max_value()] {
      expect office.pay(ann, Dollars.units(cents)) fails e and e.message == out_of_range
    }

    expect office.clerk.send(refunding(ann, 0.01)) fails e and e.message == "Nothing is overpaid."
    office.pay(ann, 12.50)
    expect (ann.status(), ann.order().due()) == (:payment_due, 750)
    expect office.collect(ann) fails e and e.message == "The fee has to be paid first."
    office.pay(ann, 7.50, :card)
    expect ann.status() is :ready_to_collect
    office.collect(ann)
    kill()
    start([])
    expect ann.status() is :complete
    expect office.collect(ann) fails e and e.message.contains("already been collected")
    expect ann.order().entries.map(it => (it.cents, it.method, Text(it.clerk)))
      == [(1250, Method.cash, Text("cleo")), (750, Method.card, Text("cleo"))]
    expect office.pay(ann, 0.01) fails e and e.message == "Nothing is due."
  })
}

test "a payment is refused if the fee or what's paid has changed since the clerk saw it" {
  play(() => {
    office = open_office()
    ann = office.order_for("ann", [office.contract])
    stale = paying(ann, 1.00)
    office.clerk.send(each(paying(ann, 1.00), Server.filling.waive_review(ann.id, office.contract)))
    expect office.clerk.send(stale) fails e and e.message.contains("has changed since you saw it")
  })
}

test "what's overpaid after a withholding is refunded, and the refund can be voided" {
  play(() => {
    office = open_office()
    ann = office.order_for("ann", [office.contract, office.emails])
    office.pay(ann, 168.00, :check)
    office.withhold(ann, office.emails)
    office.release(ann.id, [office.contract])
    expect (ann.status(), ann.order().overpaid()) == (:refund_due, 14800)
    expect office.pay(ann, 0.01) fails e and e.message == "Nothing is due."
    for cents in [Int.min_value(), -1, 0, 14801] {
      expect office.clerk.send(refunding(ann, Dollars.units(cents))) fails e
        and e.message == "Enter an amount from $0.01 up to what's overpaid."
    }

    office.collect(ann)
    expect ann.status() is :refund_due
    office.clerk.send(refunding(ann, 148.00))
    expect (ann.status(), ann.order().paid()) == (:complete, 2000)
    expect office.clerk.send(voiding(ann, 0)) fails e
      and e.message == "That would leave less than nothing paid."
    office.clerk.send(voiding(ann, 1))
    expect (ann.status(), ann.order().overpaid()) == (:refund_due, 14800)
  })
}

test "an entry is voided once, and a void can't be" {
  play(() => {
    office = open_office()
    ann = office.order_for("ann", [office.contract])
    office.pay(ann, 5.00)
    office.pay(ann, 15.00)
    office.clerk.send(voiding(ann, 0))
    for (position, why) in [(0, "already"), (2, "A void can't"), (3, "no such"), (-1, "no such")] {
      expect office.clerk.send(voiding(ann, position)) fails e and e.message.contains(why)
    }

    expect ann.order().due() == 500
  })
}

test "an entry is refused if what's paid has changed and changed back" {
  play(() => {
    office = open_office()
    ann = office.order_for("ann", [office.contract])
    office.pay(ann, 20.00)
    office.withhold(ann, office.contract)
    stale = each(refunding(ann, 20.00), voiding(ann, 0))
    office.clerk.send(refunding(ann, 20.00))
    office.clerk.send(voiding(ann, 1))
    expect office.clerk.send(stale) fails e and e.message.contains("has changed since you saw it")
  })
}

test "a collection needs no document pending, and one that's released" {
  play(() => {
    office = open_office()
    ann = office.order_for("ann", [office.contract, office.invoice])
    office.pay(ann, 23.25)
    office.release(ann.id, [office.contract])
    expect office.collect(ann) fails e and e.message.contains("every document first")

    bo = office.order_for("bo", [office.invoice])
    office.withhold(bo, office.invoice)
    expect office.collect(bo) fails e and e.message == "No document has been released."
  })
}

test "nobody records money or a collection on their own request, not even an admin" {
  play(() => {
    office = open_office()
    client = each(invited("dev", :clerk).0, signed_in("admin"), joined("ann"))
    own = office.order_as(client, [office.contract])
    office.release(own.id, [office.contract])
    expect own.client.send(paying(own, 20.00)) fails e and e.kind is :forbidden

    office.pay(own, 20.00)
    office.clerk.send(Server.filling.waive_review(own.id, office.contract))
    for call in [refunding(own, 15.00), voiding(own, 0), Server.counter.collect(own.id)] {
      expect own.client.send(call) fails e and e.kind is :forbidden
    }

    expect own.order().entries.size == 1 and not own.order().is_collected
  })
}
