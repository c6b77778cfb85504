import test_tabs { BrowserTab, css, open_blank_tab, open_tab }
import server/scenarios { anonymous }
import ../share/pricing { Dollars }
import ./account { joined, sign_in_by_form }
import ./main { play }
import ./office { Office, advice, moment, open_office, paying, refunding, voiding }
import ./people { invited }

with scenarios

fn open_in_los_angeles(name: Str, address: Str) -> BrowserTab {
  tab = open_blank_tab(browser: name)
  tab.set_time_zone("America/Los_Angeles")
  tab.visit(address)
  sign_in_by_form(tab, name, "a-password")
  tab
}

fn totals_on(tab: BrowserTab, day: Str) -> List<Text> {
  tab.type("Day", day)
  tab.texts(css(".total"))
}

test "the takings go by the clerk's own day, and a void counts on the day that it's made"
    with test_tabs {
  play(() => {
    var office = open_office().at("2028-01-10T09:00:00-08:00")
    (dev, _) = invited("dev", :clerk)
    (ann, bo) =
      (office.order_for("ann", [office.contract]), office.order_for("bo", [office.contract]))
    for asker in [ann, bo] { office.release(asker.id, [office.contract]) }
    office = office.at("2028-01-11T09:00:00-08:00")
    office.pay(bo, 5.00)
    office = office.at("2028-01-11T16:30:00-08:00")
    office.pay(ann, 20.00, :check)
    office.collect(ann)

    tab = open_in_los_angeles("cleo", "/takings")
    expect tab.value("Day") == "2028-01-11"
    eleventh = tab.texts(css("tbody td"))
    expect eleventh.map(it => it.replace("\u{202f}", " ")) == [
      "9:00 AM", "bo", "Payment", "Cash", "cleo", "$5.00",
      "4:30 PM", "ann", "Payment", "Check", "cleo", "$20.00",
    ]

    office = office.at("2028-01-12T10:00:00-08:00")
    dev.send(voiding(ann, 0, "Check returned"))
    expect dev.send(voiding(ann, 0)) fails e and e.message.contains("already been voided")
    expect totals_on(tab, "2028-01-12") == ["$0.00", "-$20.00", "$0.00"]
    expect tab.texts(css("tbody td"))[1..]
      == ["ann", "Void of a payment: Check returned", "Check", "dev", "-$20.00"]
    expect totals_on(tab, "2028-01-11") == ["$5.00", "$20.00", "$0.00"]
    expect tab.texts(css("tbody td")) == eleventh
    expect totals_on(tab, "2028-01-10") == ["$0.00", "$0.00", "$0.00"]
    expect tab.is_visible("Nothing was recorded on this day.")

    receipt = open_in_los_angeles("ann", "/requests/{ann.id}")
    expect advice(receipt) == ["Payment due", "Pay $20.00 at the clerk's counter."]
    expect receipt.is_visible("Collected")
    expect receipt.texts(css(".entries del"))
      == ["Payment", "Jan 11, 2028", "Check", "cleo", "$20.00"]
    expect receipt.texts(css(".entries small")) == ["Voided by dev on Jan 12, 2028: Check returned"]
  })
}

test "a day on which the clocks change has each of its entries, and no other day's" with test_tabs {
  play(() => {
    var office = open_office()
    ann = office.order_for("ann", [office.contract])
    for (when, cents) in [
      ("2027-03-13T23:59:00-08:00", 100),
      ("2027-03-14T00:01:00-08:00", 200),
      ("2027-03-14T23:59:00-07:00", 400),
      ("2027-03-15T00:01:00-07:00", 800),
    ] {
      office = office.at(when)
      office.pay(ann, Dollars.units(cents), :card)
    }

    office.withhold(ann, office.contract)
    office.clerk.send(refunding(ann, 0.50, :card))
    tab = open_in_los_angeles("cleo", "/takings")
    expect ["13", "14", "15"].map(day => totals_on(tab, "2027-03-{day}")[2])
      == ["$1.00", "$6.00", "$7.50"]
  })
}

test "an entry on the stroke of midnight belongs to the day that begins" {
  play(() => {
    office = open_office()
    ann = office.order_for("ann", [office.contract])
    office.pay(ann, 1.00)
    paid_at = ann.order().entries[0].at
    expect office.clerk.send(Server.takings.between(paid_at - 24h, paid_at)).rows.is_empty()
    expect office.clerk.send(Server.takings.between(paid_at, paid_at + 24h)).totals == [100, 0, 0]
    expect office.clerk.send(Server.takings.between(paid_at + 48h, paid_at)).rows.is_empty()
  })
}

test "a returned check is only voided after its refund is, and the takings then total nothing"
    with test_tabs {
  play(() => {
    office = open_office()
    ann = office.release_to("ann", [office.contract])
    office.pay(ann, 20.00, :check)
    office.count(ann, office.contract, 12)
    office.clerk.send(refunding(ann, 2.00))
    expect office.clerk.send(voiding(ann, 0)) fails e
      and e.message == "That would leave less than nothing paid."

    for position in [1, 0] { office.clerk.send(voiding(ann, position)) }
    expect (ann.status(), ann.order().due()) == (:payment_due, 1800)
    tab = office.clerk.open_tab("/takings")
    expect tab.texts(css("tbody td:last-child")) == ["$20.00", "-$2.00", "$2.00", "-$20.00"]
    expect tab.texts(css(".total")) == ["$0.00", "$0.00", "$0.00"]
  })
}

test "a clerk's takings include what another recorded on her own request" with test_tabs {
  play(() => {
    (office, (dev, _)) = (open_office(), invited("dev", :clerk))
    cleo = Office { ..office, clerk: dev }.order_as(office.clerk, [office.contract])
    dev.send(paying(cleo, 20.00, :card))
    tab = office.clerk.open_tab("/takings")
    expect tab.texts(css("tbody td"))[1..] == ["cleo", "Payment", "Card", "dev", "$20.00"]
    expect tab.texts(css(".total")) == ["$0.00", "$0.00", "$20.00"]
  })
}

test "only clerks see the takings" with test_tabs {
  play(() => {
    (bo, start) = (joined("bo"), moment("2027-03-01T00:00:00Z"))
    listing = Server.takings.between(start, start + 24h)
    expect bo.send(listing) fails e and e.kind is :forbidden
    expect anonymous().send(listing) fails e and e.kind is :signed_out
    expect not bo.open_tab("/takings").is_visible("Takings")
    expect open_tab("/takings").is_visible("Password")
  })
}
