import test_tabs { css }
import server/scenarios { becomes_true, kill, start, wait }
import ../share/pricing { Rates }
import ./account { joined, sign_in_by_form, signed_in }
import ./catalog { Particulars }
import ./desk
import ./main { play }
import ./office { Asker, asks, correct, open_office, set_rates }
import ./requests
import ./worksheets

with scenarios

test "a requester accepts just what they ticked" with test_tabs {
  play(() => {
    office = open_office()
    ann = office.estimate_for("ann", [office.contract, office.letters, office.invoice])
    tab = ann.open_tab()
    tab.click("Untick all")
    expect tab.is_disabled("Accept this fee")
    tab.click("Contract")
    tab.click("Invoice")
    tab.click("Accept this fee")
    expect tab.is_visible("Accept $23.25 for 2 documents?")
    tab.click("Accept")
    expect tab.texts(css("tbody .title")) == ["Contract", "Invoice"]
    expect tab.texts(css(".fee output")) == ["$23.25"] and ann.order().fee() == 2325
    tab.click("My requests")
    expect tab.texts(css(".requests strong")) == ["$23.25"]
  })
}

test "a changed estimate is refused, both while it's being revised and once it's sent again" {
  play(() => {
    office = open_office()
    ann = office.estimate_for("ann", [office.contract])
    office.list(ann.id, [office.letters])
    expect ann.accept(1, [office.contract]) fails e
      and e.message.contains("has changed this estimate")

    // Even a list that's put back as it was is a new estimate.
    office.clerk.send(Server.worksheets.remove(ann.id, office.letters))
    office.send(ann.id)
    expect ann.accept(1, [office.contract]) fails e
      and e.message.contains("has changed this estimate")
    ann.accept(2, [office.contract])
  })
}

test "a revision that arrives unnoticed stops the next press, and keeps the ticks" with test_tabs {
  play(() => {
    office = open_office()
    ann = office.estimate_for("ann", [office.contract, office.invoice])
    tab = ann.open_tab()
    tab.click("Invoice")
    tab.click("Accept this fee")
    tab.hide()
    office.list(ann.id, [office.letters])
    office.send(ann.id)
    tab.show()
    expect becomes_true(15s, () => tab.has_text(css("body"), "$44.25"))
    tab.click("Accept")
    expect ann.stage() is :offered(_) and tab.has_text(css("body"), "has changed")

    tab.click("Accept this fee")
    tab.click("Accept")
    expect ann.order().fee() == 4425
  })
}

test "a document stays unticked if one revision removes it and another brings it back"
    with test_tabs {
  play(() => {
    office = open_office()
    ann = office.estimate_for("ann", [office.contract, office.letters])
    tab = ann.open_tab()
    tab.click("Letters")
    office.clerk.send(Server.worksheets.remove(ann.id, office.letters))
    office.send(ann.id)
    tab.reload()
    office.list(ann.id, [office.letters, office.invoice])
    office.send(ann.id)
    tab.reload()
    expect ["Contract", "Letters", "Invoice"].map(it => tab.is_checked(it)) == [true, false, true]
    expect tab.texts(css(".fee output")) == ["$23.25"]
  })
}

test "ticks last through a reload, but not through signing out" with test_tabs {
  play(() => {
    office = open_office()
    ann = office.estimate_for("ann", [office.contract, office.emails])
    tab = ann.open_tab()
    tab.click("Emails")
    tab.reload()
    expect tab.texts(css(".fee output")) == ["$20.00"]

    tab.click("Account menu")
    tab.click("Sign out")
    tab.visit("/requests/{ann.id}")
    sign_in_by_form(tab, "ann", "a-password")
    expect tab.texts(css(".fee output")) == ["$168.00"]
  })
}

test "an acceptance that the clerk's correction overtakes is refused in words" with test_tabs {
  play(() => {
    office = open_office()
    ann = office.estimate_for("ann", [office.contract])
    tab = ann.open_tab()
    tab.click("Accept this fee")
    tab.set_network(:late_request(5s))
    tab.click("Accept")
    correct(office.clerk, office.contract, it => Particulars { ..it, pages: 2_000 })
    office.send(ann.id)
    wait(6s)
    expect tab.has_text(css("body"), "nothing was accepted")
    expect ann.stage() is :offered(_)
  })
}

test "only the requester can accept, once, and only documents that were offered" {
  play(() => {
    office = open_office()
    ann = office.estimate_for("ann", [office.contract, office.letters])
    for other in [joined("mal"), copy office.clerk] {
      impostor = Asker { ..ann, client: other }
      expect impostor.accept(1, [office.contract]) fails e and e.kind is :not_found
    }

    expect asks("bo").accept(1, [office.contract]) fails e and e.message.contains("no estimate yet")
    expect ann.accept(1, []) fails e and e.message.contains("Tick at least one")
    expect ann.accept(1, [office.contract, office.invoice]) fails e
      and e.message.contains("isn't in")
    ann.accept(1, [office.contract, office.contract])
    expect ann.accept(1, [office.letters]) fails e and e.message.contains("already been accepted")
    expect ann.order().fee() == 2000
  })
}

test "an accepted fee outlasts a correction, new rates, a restart and all that the clerk tries" {
  play(() => {
    office = open_office()
    ann = office.estimate_for("ann", [office.contract])
    ann.accept(1, [office.contract])
    accepted = ann.order()

    correct(office.clerk, office.contract, it => Particulars {
      ..it,
      pages: 2_000,
      review_minutes: 600,
    })

    set_rates(signed_in("admin"), Rates { per_page: 1.00, per_hour: 90.00 })
    expect office.list(ann.id, [office.letters]) fails e
      and e.message.contains("already been accepted")
    expect office.send(ann.id) fails e and e.message.contains("already been accepted")
    expect office.clerk.send(Server.desk.close(ann.id, "No.")) fails e and e.kind is :invalid
    expect ann.client.send(Server.requests.withdraw(ann.id)) fails e and e.kind is :invalid
    kill()
    start([])
    expect ann.order() == accepted
  })
}

test "a fee is accepted once, whatever the network does" with test_tabs {
  play(() => {
    office = open_office()
    tab = office.estimate_for("ann", [office.contract]).open_tab()
    tab.click("Accept this fee")
    tab.set_network(each(:lost_request(1), :lost_reply(1), :repeat(5s)))
    tab.click("Accept")
    wait(45s)
    expect tab.texts(css(".history span"))
      == ["Request received", "Estimate 1 sent", "Fee of $20.00 accepted"]
    expect not tab.has_text(css("body"), "already been accepted")
  })
}
