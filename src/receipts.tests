// The counter's books, as the clerk and the requester see them.
import test_tabs { BrowserTab, css }
import server/scenarios { becomes_true, kill, start, wait }
import ../share/pricing { Rates }
import ./account { signed_in }
import ./filling
import ./main { play }
import ./office { advice, balance, contract, counting, emails, open_office, record, set_rates }
import ./people { invited }

with scenarios, test_tabs

test "a clerk takes a fee in two payments, and the receipt shows both" {
  play(() => {
    office = open_office()
    ann = office.order_for("ann", [office.contract])
    tab = ann.open_tab()
    expect advice(tab)
      == ["Accepted", "The clerk is preparing your documents. We'll email you when that's done."]
    office.release(ann.id, [office.contract])
    expect advice(tab)
      == ["Payment due", "Pay $20.00 at the clerk's counter, and collect your copies there."]

    desk = office.clerk.open_tab("/desk/{ann.id}")
    expect not desk.is_visible("Record collection") and not desk.is_visible("Record refund")
    for amount in ["0.00", "20.01"] {
      record(desk, "Record payment", amount)
      expect desk.is_visible("Enter an amount from $0.01 up to what's due.")
    }

    record(desk, "Record payment", "12.50")
    expect balance(desk) == "Paid $12.50 Due $7.50" and desk.value("Amount") == ""
    record(desk, "Record payment", "7.50", "Card")
    expect advice(tab) == ["Ready to collect", "Collect your copies at the clerk's counter."]
    desk.click("Record collection")
    desk.click("Yes, collected")

    kill()
    start([])
    expect advice(tab) == ["Complete", "There's nothing more to settle."]
    expect balance(tab) == "Paid $20.00 Due $0.00"
    expect tab.texts(css(".entries td")) == [
      "Payment", "Mar 1, 2027", "Cash", "cleo", "$12.50",
      "Payment", "Mar 1, 2027", "Card", "cleo", "$7.50",
    ]
    expect tab.texts(css(".history span")).last() == "Copies collected"
  })
}

test "a clerk refunds what's overpaid, and a refund that's voided stays, struck out" {
  play(() => {
    office = open_office()
    ann = office.order_for("ann", [office.contract, office.emails])
    office.pay(ann, 168.00, :check)
    office.withhold(ann, office.emails)
    office.release(ann.id, [office.contract])
    (desk, tab) = (office.clerk.open_tab("/desk/{ann.id}"), ann.open_tab())
    expect balance(tab) == "Paid $168.00 Overpaid $148.00" and not desk.is_visible("Record payment")
    expect advice(tab)[1]
      == "Ask for your refund of $148.00 at the clerk's counter, and collect your copies there."

    desk.click("Record collection")
    desk.click("Yes, collected")
    record(desk, "Record refund", "148")
    expect advice(tab)[0] == "Complete"

    expect desk.texts(css(".entries td button")) == ["Void this", "Void this"]
    desk.click("Void this refund of $148.00")
    desk.type("Reason", "Wrong request")
    desk.click("Void it")
    expect advice(tab) == ["Refund due", "Ask for your refund of $148.00 at the clerk's counter."]
    expect tab.texts(css(".entries del")) == ["Refund", "Mar 1, 2027", "Cash", "cleo", "-$148.00"]
    expect tab.texts(css(".entries small")) == ["Voided by cleo on Mar 1, 2027: Wrong request"]
    expect desk.count(css(".entries td button")) == 1 and tab.count(css(".entries td button")) == 0
  })
}

test "of two clerks who both saw the same amount due, the second is stopped and sees what's left" {
  play(() => {
    (office, (dev, _)) = (open_office(), invited("dev", :clerk))
    ann = office.release_to("ann", [office.contract])
    desk = dev.open_tab("/desk/{ann.id}")
    desk.type("Amount", "10")
    if each(true, false) {
      desk.set_network(:late_request(5s))
      desk.click("Record payment")
      office.pay(ann, 10.00)
      wait(20s)
    } else {
      office.pay(ann, 10.00)
      expect becomes_true(15s, () => balance(desk) == "Paid $10.00 Due $10.00")
      wait(2s)
      desk.click("Record payment")
    }

    expect desk.has_text(css("body"), "changed") and balance(desk) == "Paid $10.00 Due $10.00"
    expect ann.order().entries.size == 1
  })
}

test "a payment is recorded once, whatever the network does" {
  play(() => {
    office = open_office()
    ann = office.release_to("ann", [office.contract])
    desk = office.clerk.open_tab("/desk/{ann.id}")
    desk.type("Amount", "10")
    desk.set_network(each(:lost_request(1), :lost_reply(1), :repeat(5s)))
    desk.click("Record payment")
    wait(45s)
    expect ann.order().entries.size == 1 and balance(desk) == "Paid $10.00 Due $10.00"
    expect not desk.has_text(css("body"), "changed")
  })
}

// ## Counts

fn enter_count(desk: BrowserTab, title: Str, count: Str) {
  desk.click("Count pages of {title}")
  desk.type("Pages copied", count)
  desk.click("Save count")
}

// The fee, what its copying line says, and that line's amount.
fn copying(tab: BrowserTab) -> List<Text> {
  tab.texts(css(".fee output, .fee-card dt small, .fee-card dd"))[..3]
}

test "a count shows beside the estimate, and the fee follows it, before a restart and after" {
  play(() => {
    office = open_office()
    ann = office.order_for("ann", [office.contract, office.emails])
    enter_count(office.clerk.open_tab("/desk/{ann.id}"), emails.title, "150")
    tab = ann.open_tab()
    expect advice(tab)[0] == "Deposit due"
    expect balance(tab) == "Deposit $110.00 Paid $0.00 Due $152.50"
    expect tab.count(css(".items td button")) == 0

    office.pay(ann, 110.00)
    office.release(ann.id, [office.contract, office.emails])
    if each(false, true) {
      kill()
      start([])
    }

    expect advice(tab)[0] == "Payment due" and balance(tab) == "Paid $110.00 Due $42.50"
    expect tab.texts(css(".size")) == [
      "20 pages · 30 minutes of review",
      "150 pages copied, 212 estimated · 190 minutes of review",
    ]
    expect tab.texts(css("td.copying, td.review")) == ["$5.00", "$15.00", "$37.50", "$95.00"]
    expect copying(tab) == ["$152.50", "170 pages at $0.25", "$42.50"]
    expect tab.is_visible("Down from the $168.00 accepted.") and tab.count(css(".uncharged")) == 0
    expect tab.texts(css(".history span")).has("“{emails.title}” counted at 150 pages")
  })
}

test "the copying line still adds up when a count is too high to be charged" {
  play(() => {
    office = open_office()
    ann = office.order_for("ann", [office.contract, office.emails])
    desk = office.clerk.open_tab("/desk/{ann.id}")
    enter_count(desk, contract.title, "25")
    for count in ["150", "160"] { enter_count(desk, emails.title, count) }
    tab = ann.open_tab()
    expect tab.texts(css(".size, .uncharged")) == [
      "25 pages copied, 20 estimated · 30 minutes of review",
      "Charged for 20 pages, since a fee never rises.",
      "160 pages copied, 212 estimated · 190 minutes of review",
      "Charged for 150 pages, since a fee never rises.",
    ]
    expect copying(tab) == ["$152.50", "170 pages at $0.25", "$42.50"]
  })
}

test "a counted document that's then withheld is left out of the copying line" {
  play(() => {
    office = open_office()
    ann = office.order_for("ann", [office.contract, office.emails])
    office.clerk.send(Server.filling.waive_review(ann.id, office.emails))
    office.count(ann, office.emails, 150)
    office.withhold(ann, office.emails)
    desk = office.clerk.open_tab("/desk/{ann.id}")
    expect copying(desk) == ["$20.00", "20 pages at $0.25", "$5.00"]
    expect not desk.is_visible("Count pages of {emails.title}")
    expect desk.count(css(".uncharged")) == 0
  })
}

test "if copying is free, its line adds up by the counts, however high they are" {
  play(() => {
    office = open_office()
    set_rates(signed_in("admin"), Rates { per_page: 0.00, per_hour: 30.00 })
    ann = office.order_for("ann", [office.contract, office.emails])
    office.count(ann, office.contract, 25)
    tab = ann.open_tab()
    expect copying(tab) == ["$110.00", "237 pages at $0.00", "$0.00"]
    expect tab.count(css(".uncharged")) == 0

    for id in [office.contract, office.emails] { office.count(ann, id, Int.max_value()) }
    tab.reload()
    expect copying(tab) == ["$110.00", "18,446,744,073,709,551,614 pages at $0.00", "$0.00"]
  })
}

test "the page refuses a count that's blank, or isn't a whole number from 1 up" {
  play(() => {
    office = open_office()
    ann = office.order_for("ann", [office.contract])
    desk = office.clerk.open_tab("/desk/{ann.id}")
    desk.click("Count pages of {contract.title}")
    for count in ["", "0", "-1", "2.5"] {
      desk.type("Pages copied", count)
      desk.click("Save count")
      expect desk.attribute("Pages copied", "aria-invalid") == "true"
      expect ann.order().items[0].copied_pages is none
    }
  })
}

test "a payment is refused if a count has changed the fee since the clerk saw it" {
  play(() => {
    (office, (dev, _)) = (open_office(), invited("dev", :clerk))
    ann = office.release_to("ann", [office.contract])
    desk = office.clerk.open_tab("/desk/{ann.id}")
    expect balance(desk) == "Paid $0.00 Due $20.00"
    desk.set_network(:late_request(5s))
    record(desk, "Record payment", "10")
    dev.send(counting(ann, office.contract, 12))
    wait(20s)
    expect desk.has_text(css("body"), "changed") and balance(desk) == "Paid $0.00 Due $18.00"

    desk.set_network(:ok)
    record(desk, "Record payment", "18")
    expect balance(desk) == "Paid $18.00 Due $0.00"
    expect desk.texts(css(".entries td button")) == ["Void this"]
  })
}
