// Counting the pages that were really copied.
import test_tabs { BrowserTab, css }
import server/scenarios { anonymous, checkpoint, kill, start, wait }
import ../share/pricing { Charge, Rates }
import ./account { signed_in }
import ./desk
import ./filling
import ./main { play }
import ./office {
  Asker, Office, advice, balance, contract, counting, emails, look_up, open_office, record,
  refunding, set_rates,
}
import ./people { invited }
import ./released
import ./requests { Details }
import ./takings

with scenarios

fn details(asker: Asker) -> Details { asker.client.send(Server.requests.one(asker.id)) }

fn counts_in_history(asker: Asker) -> List<Int> {
  details(asker).history
    .filter_map(event => if event.step is :counted(_, pages) { pages } else { none })
}

test "a count after collection leaves a refund due, sends no mail and isn't in the takings" {
  play(() => {
    office = open_office()
    ann = office.release_to("ann", [office.contract])
    office.pay(ann, 20.00)
    office.collect(ann)
    ever = Server.takings.between(Moment.epoch(), Moment.epoch() + 1_000_000h)
    taken = office.clerk.send(ever)
    wait(10s)
    since = checkpoint()

    office.count(ann, office.contract, 12)
    wait(10s)
    expect (ann.status(), ann.order().fee(), ann.order().overpaid()) == (:refund_due, 1800, 200)
    expect office.clerk.send(Server.desk.queue(:at_counter)).requests.map(it => copy it.summary.id)
      == [ann.id]
    expect ann.order().is_collected and office.clerk.send(ever) == taken
    expect since.outgoing_calls("MAIL ann@example.com").is_empty()

    office.clerk.send(refunding(ann, 2.00))
    expect ann.status() is :complete
  })
}

test "each count is charged at the order's rate, and goes in the history" {
  play(() => {
    (office, (dev, _)) = (open_office(), invited("dev", :clerk))
    bo = office.order_for("bo", [office.contract])
    set_rates(signed_in("admin"), Rates { per_page: 0.40, per_hour: 30.00 })
    for (clerk, count, fee) in [
      (office.clerk, 20, 2000),
      (office.clerk, 16, 1900),
      (dev, 15, 1875),
    ] {
      clerk.send(counting(bo, office.contract, count))
      expect bo.order().fee() == fee
    }

    expect counts_in_history(bo) == [20, 16, 15]
  })
}

test "a count above the estimate or an earlier count is recorded, and raises no charge" {
  play(() => {
    office = open_office()
    ann = office.order_for("ann", [office.contract])

    // The waiver leaves room under the accepted fee, which a count still can't use.
    office.clerk.send(Server.filling.waive_review(ann.id, office.contract))
    for (count, fee) in [(21, 500), (Int.max_value(), 500), (12, 300), (13, 300), (11, 275)] {
      office.count(ann, office.contract, count)
      expect (ann.order().items[0].copied_pages, ann.order().fee()) == (some(count), fee)
    }

    expect counts_in_history(ann) == [21, Int.max_value(), 12, 13, 11]
  })
}

test "a count reaches no other order or estimate, nor the catalog or the public list" {
  play(() => {
    (office, (dev, _)) = (open_office(), invited("dev", :clerk))
    (ann, bo) =
      (office.order_for("ann", [office.contract]), office.order_for("bo", [office.contract]))
    devs = office.estimate_as(dev, [office.contract])
    office.release(ann.id, [office.contract])

    office.count(ann, office.contract, 12)
    devs.accept(1, [office.contract])
    expect [ann, bo, devs].map(it => it.order().fee()) == [1800, 2000, 500]
    expect look_up(office.clerk, office.contract).particulars.pages == 20
    expect anonymous().send(Server.released.list()).map(it => it.pages) == [20]
  })
}

test "a count leaves a waiver as it is, and a withheld document can't be counted" {
  play(() => {
    office = open_office()
    ann = office.order_for("ann", [office.contract, office.emails])
    office.clerk.send(Server.filling.waive_review(ann.id, office.emails))
    office.count(ann, office.emails, 150)
    expect ann.order().fee() == 5750
    expect ann.order().items.map(item => item.charge)
      == [Charge { copying: 500, review: 1500 }, Charge { copying: 3750, review: 0 }]

    office.withhold(ann, office.emails)
    expect office.count(ann, office.emails, 100) fails e and e.message.contains("was withheld")
    expect ann.order().fee() == 2000 and counts_in_history(ann) == [150]
  })
}

test "only a document that was accepted can be counted" {
  play(() => {
    office = open_office()
    ann = office.estimate_for("ann", [office.contract, office.emails])
    is_accepted = each(false, true)
    if is_accepted { ann.accept(1, [office.emails]) }
    before = details(ann)
    expect office.count(ann, office.contract, 12) fails e
      and e.message.contains(if is_accepted { "didn't choose" } else { "hasn't accepted" })
    expect details(ann) == before
  })
}

test "only a clerk or an admin enters a count, and never on their own request" {
  play(() => {
    (office, admin) = (open_office(), signed_in("admin"))
    ann = office.order_for("ann", [office.contract])
    admins = office.order_as(admin, [office.contract])
    cleos = Office { ..office, clerk: admin }.order_as(office.clerk, [office.contract])
    for asker in [ann, cleos, admins] {
      (before, call) = (details(asker), counting(asker, office.contract, 12))
      expect asker.client.send(call) fails e and e.kind is :forbidden
      expect anonymous().send(call) fails e and e.kind is :signed_out
      expect details(asker) == before
    }

    admin.send(counting(cleos, office.contract, 12))
    expect cleos.order().fee() == 1800
  })
}

test "the server refuses a count that isn't a whole number from 1 up" {
  play(() => {
    office = open_office()
    ann = office.order_for("ann", [office.contract])
    before = details(ann)
    for count in ["0", "-1", "2.5", "null", `""`] {
      expect status_of_count(office, ann, count) == 400
    }

    expect details(ann) == before
    expect status_of_count(office, ann, "1") == 200 and ann.order().fee() == 1525
  })
}

// A typed call can't hold a bad count, so this writes the JSON itself.
fn status_of_count(office: Office, asker: Asker, count: Str) -> Int {
  body = `{"id":"` + asker.id + `","document_id":"` + office.contract + `","count":` + count + "}"
  office.clerk.post("/_calls/filling/count_pages", body).status()
}

// ## On the page

fn enter_count(desk: BrowserTab, title: Str, count: Str) {
  desk.click("Count pages of {title}")
  desk.type("Pages copied", count)
  desk.click("Save count")
}

// The fee, what its copying line says, and that line's amount.
fn copying(tab: BrowserTab) -> List<Text> {
  tab.texts(css(".fee output, .fee-card dt small, .fee-card dd"))[..3]
}

test "a count shows beside the estimate, and the fee follows it, before a restart and after"
    with test_tabs {
  play(() => {
    office = open_office()
    ann = office.order_for("ann", [office.contract, office.emails])
    enter_count(office.clerk.open_tab("/desk/{ann.id}"), emails.title, "150")
    tab = ann.open_tab()
    expect advice(tab)[0] == "Deposit due"
    expect balance(tab) == "Deposit $110.00 Paid $0.00 Due $152.50"
    expect tab.count(css(".items td button")) == 0

    office.pay(ann, 110.00)
    office.release(ann.id, [office.contract, office.emails])
    if each(false, true) {
      kill()
      start([])
    }

    expect advice(tab)[0] == "Payment due" and balance(tab) == "Paid $110.00 Due $42.50"
    expect tab.texts(css(".size")) == [
      "20 pages · 30 minutes of review",
      "150 pages copied, 212 estimated · 190 minutes of review",
    ]
    expect tab.texts(css("td.copying, td.review")) == ["$5.00", "$15.00", "$37.50", "$95.00"]
    expect copying(tab) == ["$152.50", "170 pages at $0.25", "$42.50"]
    expect tab.is_visible("Down from the $168.00 accepted.") and tab.count(css(".uncharged")) == 0
    expect tab.texts(css(".history span")).has("“{emails.title}” counted at 150 pages")
  })
}

test "the copying line still adds up when a count is too high to be charged" with test_tabs {
  play(() => {
    office = open_office()
    ann = office.order_for("ann", [office.contract, office.emails])
    desk = office.clerk.open_tab("/desk/{ann.id}")
    enter_count(desk, contract.title, "25")
    for count in ["150", "160"] { enter_count(desk, emails.title, count) }
    tab = ann.open_tab()
    expect tab.texts(css(".size, .uncharged")) == [
      "25 pages copied, 20 estimated · 30 minutes of review",
      "Charged for 20 pages, since a fee never rises.",
      "160 pages copied, 212 estimated · 190 minutes of review",
      "Charged for 150 pages, since a fee never rises.",
    ]
    expect copying(tab) == ["$152.50", "170 pages at $0.25", "$42.50"]
  })
}

test "a counted document that's then withheld is left out of the copying line" with test_tabs {
  play(() => {
    office = open_office()
    ann = office.order_for("ann", [office.contract, office.emails])
    office.clerk.send(Server.filling.waive_review(ann.id, office.emails))
    office.count(ann, office.emails, 150)
    office.withhold(ann, office.emails)
    desk = office.clerk.open_tab("/desk/{ann.id}")
    expect copying(desk) == ["$20.00", "20 pages at $0.25", "$5.00"]
    expect not desk.is_visible("Count pages of {emails.title}")
    expect desk.count(css(".uncharged")) == 0
  })
}

test "if copying is free, its line adds up by the counts, however high they are" with test_tabs {
  play(() => {
    office = open_office()
    set_rates(signed_in("admin"), Rates { per_page: 0.00, per_hour: 30.00 })
    ann = office.order_for("ann", [office.contract, office.emails])
    office.count(ann, office.contract, 25)
    tab = ann.open_tab()
    expect copying(tab) == ["$110.00", "237 pages at $0.00", "$0.00"]
    expect tab.count(css(".uncharged")) == 0

    for id in [office.contract, office.emails] { office.count(ann, id, Int.max_value()) }
    tab.reload()
    expect copying(tab) == ["$110.00", "18,446,744,073,709,551,614 pages at $0.00", "$0.00"]
  })
}

test "the page refuses a count that's blank, or isn't a whole number from 1 up" with test_tabs {
  play(() => {
    office = open_office()
    ann = office.order_for("ann", [office.contract])
    desk = office.clerk.open_tab("/desk/{ann.id}")
    desk.click("Count pages of {contract.title}")
    for count in ["", "0", "-1", "2.5"] {
      desk.type("Pages copied", count)
      desk.click("Save count")
      expect desk.attribute("Pages copied", "aria-invalid") == "true"
      expect ann.order().items[0].copied_pages is none
    }
  })
}

test "a payment is refused if a count has changed the fee since the clerk saw it" with test_tabs {
  play(() => {
    (office, (dev, _)) = (open_office(), invited("dev", :clerk))
    ann = office.release_to("ann", [office.contract])
    desk = office.clerk.open_tab("/desk/{ann.id}")
    expect balance(desk) == "Paid $0.00 Due $20.00"
    desk.set_network(:late_request(5s))
    record(desk, "Record payment", "10")
    dev.send(counting(ann, office.contract, 12))
    wait(20s)
    expect desk.has_text(css("body"), "changed") and balance(desk) == "Paid $0.00 Due $18.00"

    desk.set_network(:ok)
    record(desk, "Record payment", "18")
    expect balance(desk) == "Paid $18.00 Due $0.00"
    expect desk.texts(css(".entries td button")) == ["Void this"]
  })
}
