// The counter's books, as the clerk and the requester see them.
import test_tabs { css }
import server/scenarios { becomes_true, kill, start, wait }
import ./main { play }
import ./office { advice, balance, open_office, record, voiding }
import ./people { invited }

with scenarios, test_tabs

test "a clerk takes a fee in two payments, and the receipt shows both" {
  play(() => {
    office = open_office()
    ann = office.order_for("ann", [office.contract])
    tab = ann.open_tab()
    expect advice(tab)
      == ["Accepted", "The clerk is preparing your documents. We'll email you when that's done."]
    office.release(ann.id, [office.contract])
    expect advice(tab)
      == ["Payment due", "Pay $20.00 at the clerk's counter, and collect your copies there."]

    desk = office.clerk.open_tab("/desk/{ann.id}")
    expect not desk.is_visible("Record collection") and not desk.is_visible("Record refund")
    for amount in ["0.00", "20.01"] {
      record(desk, "Record payment", amount)
      expect desk.is_visible("Enter an amount from $0.01 up to what's due.")
    }

    record(desk, "Record payment", "12.50")
    expect balance(desk) == "Paid $12.50 Due $7.50" and desk.value("Amount") == ""
    record(desk, "Record payment", "7.50", "Card")
    expect advice(tab) == ["Ready to collect", "Collect your copies at the clerk's counter."]
    desk.click("Record collection")
    desk.click("Yes, collected")

    kill()
    start([])
    expect advice(tab) == ["Complete", "There's nothing more to settle."]
    expect balance(tab) == "Paid $20.00 Due $0.00"
    expect tab.texts(css(".entries td")) == [
      "Payment", "Mar 1, 2027", "Cash", "cleo", "$12.50",
      "Payment", "Mar 1, 2027", "Card", "cleo", "$7.50",
    ]
    expect tab.texts(css(".history span")).last() == "Copies collected"
  })
}

test "a clerk refunds what's overpaid, and a refund that's voided stays, struck out" {
  play(() => {
    office = open_office()
    ann = office.order_for("ann", [office.contract, office.emails])
    office.pay(ann, 168.00, :check)
    office.withhold(ann, office.emails)
    office.release(ann.id, [office.contract])
    (desk, tab) = (office.clerk.open_tab("/desk/{ann.id}"), ann.open_tab())
    expect balance(tab) == "Paid $168.00 Overpaid $148.00" and not desk.is_visible("Record payment")
    expect advice(tab)[1]
      == "Ask for your refund of $148.00 at the clerk's counter, and collect your copies there."

    desk.click("Record collection")
    desk.click("Yes, collected")
    record(desk, "Record refund", "148")
    expect advice(tab)[0] == "Complete"

    expect desk.texts(css(".entries td button")) == ["Void this", "Void this"]
    desk.click("Void this refund of $148.00")
    desk.type("Reason", "Wrong request")
    desk.click("Void it")
    expect advice(tab) == ["Refund due", "Ask for your refund of $148.00 at the clerk's counter."]
    expect tab.texts(css(".entries del")) == ["Refund", "Mar 1, 2027", "Cash", "cleo", "-$148.00"]
    expect tab.texts(css(".entries small")) == ["Voided by cleo on Mar 1, 2027: Wrong request"]
    expect desk.count(css(".entries td button")) == 1 and tab.count(css(".entries td button")) == 0
  })
}

test "of two clerks who both saw the same amount due, the second is stopped and sees what's left" {
  play(() => {
    (office, (dev, _)) = (open_office(), invited("dev", :clerk))
    ann = office.release_to("ann", [office.contract])
    desk = dev.open_tab("/desk/{ann.id}")
    desk.type("Amount", "10")
    if each(true, false) {
      desk.set_network(:late_request(5s))
      desk.click("Record payment")
      office.pay(ann, 10.00)
      wait(20s)
    } else {
      office.pay(ann, 10.00)
      expect becomes_true(15s, () => balance(desk) == "Paid $10.00 Due $10.00")
      wait(2s)
      desk.click("Record payment")
    }

    expect desk.has_text(css("body"), "changed") and balance(desk) == "Paid $10.00 Due $10.00"
    expect ann.order().entries.size == 1
  })
}

test "a payment is recorded once, whatever the network does" {
  play(() => {
    office = open_office()
    ann = office.release_to("ann", [office.contract])
    desk = office.clerk.open_tab("/desk/{ann.id}")
    desk.type("Amount", "10")
    desk.set_network(each(:lost_request(1), :lost_reply(1), :repeat(5s)))
    desk.click("Record payment")
    wait(45s)
    expect ann.order().entries.size == 1 and balance(desk) == "Paid $10.00 Due $10.00"
    expect not desk.has_text(css("body"), "changed")
  })
}

test "a form that another clerk's change has just brought isn't stopped by that change" {
  play(() => {
    office = open_office()
    ann = office.order_for("ann", [office.contract])
    office.pay(ann, 20.00)
    desk = office.clerk.open_tab("/desk/{ann.id}")
    is_refund = each(false, true)
    if is_refund {
      office.withhold(ann, office.contract)
    } else {
      office.clerk.send(voiding(ann, 0))
    }

    verb = if is_refund { "Record refund" } else { "Record payment" }
    expect becomes_true(15s, () => desk.is_visible(verb))
    wait(2s)
    record(desk, verb, "5")
    expect ann.order().paid() == if is_refund { 1500 } else { 500 }
  })
}
