import test_tabs { css }
import server/scenarios { anonymous, becomes_true }
import ../share/estimate { Outcome }
import ./main { play }
import ./office { advice, open_office, releasing, withholding_rest }
import ./released

with scenarios

test "a clerk releases one document and then the rest, as the requester watches" with test_tabs {
  play(() => {
    office = open_office()
    ann = office.order_for("ann", [office.contract, office.letters, office.invoice])
    (desk, tab) = (office.clerk.open_tab("/desk/{ann.id}"), ann.open_tab())
    desk.click("Release Letters")
    desk.click("Yes, release")
    outcomes = css("tbody .status")
    expect becomes_true(
      15s,
      () => tab.texts(outcomes) == ["Being prepared", "Released", "Being prepared"],
    )
    expect ann.stage().status() is :accepted

    desk.click("Release all that remain")
    desk.click("Yes, release")
    expect becomes_true(15s, () => tab.is_visible("Payment due"))
    expect tab.texts(css(".history span"))[3..] == ["1 document released", "2 documents released"]
    expect tab.texts(css(".fee output")) == ["$47.50"]
  })
}

test "a document that was released to someone else costs only its copying" with test_tabs {
  play(() => {
    office = open_office()
    ann = office.order_for("ann", [office.contract, office.letters])
    office.release(ann.id, [office.contract])

    bo = office.estimate_for("bo", [office.contract, office.letters])
    tab = bo.open_tab()
    expect tab.texts(css("td.price")) == ["$5.00", "$24.25"]
    expect tab.texts(css("tbody .badge")) == ["Already released: no review charge"]
    expect tab.texts(css("dt small")) == ["27 pages at $0.25", "45 minutes at $30.00 an hour"]
    expect tab.texts(css(".fee output")) == ["$29.25"]
    expect office.clerk.open_tab("/desk/{bo.id}").texts(css(".fee output")) == ["$29.25"]
    bo.accept(1, [office.contract, office.letters])
    expect bo.order().fee() == 2925
  })
}

test "a release after the estimate was sent still takes its review off the fee" {
  play(() => {
    office = open_office()
    bo = office.estimate_for("bo", [office.contract])
    office.release(office.order_for("ann", [office.contract]).id, [office.contract])
    bo.accept(1, [office.contract])
    expect bo.order().fee() == 500
  })
}

test "only a clerk releases a document, only once, and only if it was accepted" {
  play(() => {
    office = open_office()
    ann = office.estimate_for("ann", [office.contract, office.letters])
    expect office.release(ann.id, [office.contract]) fails e
      and e.message.contains("hasn't accepted")
    ann.accept(1, [office.contract])
    expect ann.client.send(releasing(office.clerk, ann.id, [office.contract])) fails e
      and e.kind is :forbidden
    expect office.release(ann.id, []) fails e and e.message.contains("at least one")
    expect office.release(ann.id, [office.contract, office.letters]) fails e
      and e.message.contains("didn't choose")
    office.release(ann.id, [office.contract])
    expect office.release(ann.id, [office.contract]) fails e
      and e.message == "“Contract” has already been dealt with."
  })
}

test "a withheld document costs nothing, and isn't counted as released" with test_tabs {
  play(() => {
    office = open_office()
    ann = office.order_for("ann", [office.contract, office.letters])
    desk = office.clerk.open_tab("/desk/{ann.id}")
    expect desk.texts(css(".private-note")) == ["Box 14"]
    desk.click("Withhold Letters")
    desk.type("Reason", "They're legal advice.")
    desk.click("Withhold it")

    tab = ann.open_tab()
    expect tab.texts(css("td.price")) == ["$20.00", "$0.00"]
    expect tab.texts(css(".fee output")) == ["$20.00"]
    expect tab.texts(css("dt small")) == ["20 pages at $0.25", "30 minutes at $30.00 an hour"]
    expect tab.is_visible("They're legal advice.")
      and tab.is_visible("Down from the $44.25 accepted.")
    expect office.release(ann.id, [office.letters]) fails e and e.message.contains("dealt with")
    expect office.order_for("bo", [office.letters]).order().fee() == 2425
  })
}

test "a clerk withholds all that remain of an order whose deposit never comes" with test_tabs {
  play(() => {
    office = open_office()
    bo = office.order_for("bo", [office.contract, office.emails])
    has_paid = each(false, true)
    if has_paid { office.pay(bo, 30.00) }
    desk = office.clerk.open_tab("/desk/{bo.id}")
    desk.click("Withhold all that remain")
    desk.type("Reason", "Deposit not paid")
    desk.click("Withhold all")

    tab = bo.open_tab()
    expect tab.texts(css(".items .written")) == ["Deposit not paid", "Deposit not paid"]
    expect tab.texts(css(".fee output")) == ["$0.00"]
    expect tab.texts(css(".history span"))[3..] == ["“Contract” withheld", "“Emails” withheld"]
    expect advice(tab)
      == if has_paid {
        ["Refund due", "Ask for your refund of $30.00 at the clerk's counter."]
      } else {
        ["Complete", "There's nothing more to settle."]
      }

    expect office.collect(bo) fails e and e.message == "No document has been released."
    expect office.clerk.send(withholding_rest(bo)) fails e and e.message.contains("dealt with")
    expect anonymous().send(Server.released.list()).is_empty()
  })
}

test "withholding the rest is stopped by an unseen payment, and leaves what's released" {
  play(() => {
    office = open_office()
    bo = office.order_for("bo", [office.contract, office.emails])
    stale = withholding_rest(bo)
    office.pay(bo, 110.00)
    expect office.clerk.send(stale) fails e and e.message.contains("changed")
    expect bo.status() is :accepted

    office.release(bo.id, [office.contract])
    office.clerk.send(withholding_rest(bo, "They're sealed."))
    expect bo.order().items.map(item => item.outcome)
      == [Outcome.released, Outcome.withheld("They're sealed.")]
    expect bo.order().overpaid() == 9000
  })
}

test "a clerk is told of a release since the acceptance, and waives the review" with test_tabs {
  play(() => {
    office = open_office()
    ann = office.order_for("ann", [office.contract])
    bo = office.order_for("bo", [office.contract, office.invoice])
    office.release(ann.id, [office.contract])
    desk = office.clerk.open_tab("/desk/{bo.id}")
    expect desk.texts(css("tbody .badge")) == ["Since released to someone else"]
    desk.click("Waive review of Contract")
    desk.click("Yes, waive")
    expect desk.texts(css("td.price")) == ["$5.00", "$3.25"]
    expect desk.texts(css("dt small")) == ["23 pages at $0.25", "5 minutes at $30.00 an hour"]
    expect ann.order().fee() == 2000 and bo.order().fee() == 825
    expect office.clerk.send(Server.filling.waive_review(bo.id, office.contract)) fails e
      and e.message == "“Contract” has no review charge."
  })
}

test "someone who accepts a document twice pays both reviews, unless one is waived" with test_tabs {
  play(() => {
    office = open_office()
    first = office.order_for("ann", [office.contract])
    second = office.order_as(first.client, [office.contract])
    office.release(first.id, [office.contract])
    expect [first, second].map(it => it.order().fee()) == [2000, 2000]

    desk = office.clerk.open_tab("/desk/{second.id}")
    expect desk.texts(css("tbody .badge")) == ["Since released to someone else"]
    desk.click("Waive review of Contract")
    desk.click("Yes, waive")
    expect [first, second].map(it => it.order().fee()) == [2000, 500]
  })
}

test "nobody lowers their own fee, and a released document can't be withheld" {
  play(() => {
    office = open_office()
    ann = office.order_for("ann", [office.contract])
    withholding = Server.filling.withhold(ann.id, office.contract, "No.")
    expect ann.client.send(withholding) fails e and e.kind is :forbidden
    expect ann.client.send(Server.filling.waive_review(ann.id, office.contract)) fails e
      and e.kind is :forbidden
    office.release(ann.id, [office.contract])
    expect office.clerk.send(withholding) fails e and e.message.contains("dealt with")
  })
}
