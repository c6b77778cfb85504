import test_tabs { css }
import server/scenarios { becomes_true }
import ./main { play }
import ./office { open_office }

with scenarios

test "a clerk releases one document and then the rest, as the requester watches" with test_tabs {
  play(() => {
    office = open_office()
    ann = office.order_for("ann", [office.contract, office.emails, office.invoice])
    (desk, tab) = (office.clerk.open_tab("/desk/{ann.id}"), ann.open_tab())
    desk.click("Release Emails")
    desk.click("Yes, release")
    outcomes = css("tbody .status")
    expect becomes_true(
      15s,
      () => tab.texts(outcomes) == ["Being prepared", "Released", "Being prepared"],
    )
    expect ann.stage().status() is :accepted

    desk.click("Release all that remain")
    desk.click("Yes, release")
    expect becomes_true(15s, () => tab.is_visible("Complete"))
    expect tab.texts(css(".history span"))[3..] == ["1 document released", "2 documents released"]
    expect tab.texts(css(".fee output")) == ["$47.50"]
  })
}

test "a document that was released to someone else costs only its copying" with test_tabs {
  play(() => {
    office = open_office()
    ann = office.order_for("ann", [office.contract, office.emails])
    office.release(ann.id, [office.contract])

    bo = office.estimate_for("bo", [office.contract, office.emails])
    tab = bo.open_tab()
    expect tab.texts(css("td.price")) == ["$5.00", "$24.25"]
    expect tab.texts(css("tbody .badge")) == ["Already released: no review charge"]
    expect tab.texts(css("dt small")) == ["27 pages at $0.25", "45 minutes at $30.00 an hour"]
    expect tab.texts(css(".fee output")) == ["$29.25"]
    expect office.clerk.open_tab("/desk/{bo.id}").texts(css(".fee output")) == ["$29.25"]
    bo.accept(1, [office.contract, office.emails])
    expect bo.order().fee() == 2925
  })
}

test "a release after the estimate was sent still takes its review off the fee" {
  play(() => {
    office = open_office()
    bo = office.estimate_for("bo", [office.contract])
    office.release(office.order_for("ann", [office.contract]).id, [office.contract])
    bo.accept(1, [office.contract])
    expect bo.order().fee() == 500
  })
}

test "only a clerk releases a document, only once, and only if it was accepted" {
  play(() => {
    office = open_office()
    ann = office.estimate_for("ann", [office.contract, office.emails])
    expect office.release(ann.id, [office.contract]) fails e
      and e.message.contains("hasn't accepted")
    ann.accept(1, [office.contract])
    expect ann.client.send(Server.filling.release(ann.id, [office.contract])) fails e
      and e.kind is :forbidden
    expect office.release(ann.id, []) fails e and e.message.contains("at least one")
    expect office.release(ann.id, [office.contract, office.emails]) fails e
      and e.message.contains("didn't choose")
    office.release(ann.id, [office.contract])
    expect office.release(ann.id, [office.contract]) fails e
      and e.message == "“Contract” has already been dealt with."
  })
}
