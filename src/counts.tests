// Counting the pages that were really copied.
import server/scenarios { anonymous, checkpoint, wait }
import ../share/pricing { Charge, Rates }
import ./account { signed_in }
import ./desk
import ./filling
import ./main { play }
import ./office { Asker, Office, counting, look_up, open_office, refunding, set_rates }
import ./people { invited }
import ./released
import ./requests { Details }
import ./takings

with scenarios

fn details(asker: Asker) -> Details { asker.client.send(Server.requests.one(asker.id)) }

fn counts_in_history(asker: Asker) -> List<Int> {
  details(asker).history
    .filter_map(event => if event.step is :counted(_, pages) { pages } else { none })
}

test "a count after collection leaves a refund due, sends no mail and isn't in the takings" {
  play(() => {
    office = open_office()
    ann = office.release_to("ann", [office.contract])
    office.pay(ann, 20.00)
    office.collect(ann)
    ever = Server.takings.between(Moment.epoch(), Moment.epoch() + 1_000_000h)
    taken = office.clerk.send(ever)
    wait(10s)
    since = checkpoint()

    office.count(ann, office.contract, 12)
    wait(10s)
    expect (ann.status(), ann.order().fee(), ann.order().overpaid()) == (:refund_due, 1800, 200)
    expect office.clerk.send(Server.desk.queue(:at_counter)).requests.map(it => copy it.summary.id)
      == [ann.id]
    expect ann.order().is_collected and office.clerk.send(ever) == taken
    expect since.outgoing_calls("MAIL ann@example.com").is_empty()

    office.clerk.send(refunding(ann, 2.00))
    expect ann.status() is :complete
  })
}

test "each count is charged at the order's rate, and goes in the history" {
  play(() => {
    (office, (dev, _)) = (open_office(), invited("dev", :clerk))
    bo = office.order_for("bo", [office.contract])
    set_rates(signed_in("admin"), Rates { per_page: 0.40, per_hour: 30.00 })
    for (clerk, count, fee) in [
      (office.clerk, 20, 2000),
      (office.clerk, 16, 1900),
      (dev, 15, 1875),
    ] {
      clerk.send(counting(bo, office.contract, count))
      expect bo.order().fee() == fee
    }

    expect counts_in_history(bo) == [20, 16, 15]
  })
}

test "a count above the estimate or an earlier count is recorded, and raises no charge" {
  play(() => {
    office = open_office()
    ann = office.order_for("ann", [office.contract])

    // The waiver leaves room under the accepted fee, which a count still can't use.
    office.clerk.send(Server.filling.waive_review(ann.id, office.contract))
    for (count, fee) in [(21, 500), (Int.max_value(), 500), (12, 300), (13, 300), (11, 275)] {
      office.count(ann, office.contract, count)
      expect (ann.order().items[0].copied_pages, ann.order().fee()) == (some(count), fee)
    }

    expect counts_in_history(ann) == [21, Int.max_value(), 12, 13, 11]
  })
}

test "a count reaches no other order or estimate, nor the catalog or the public list" {
  play(() => {
    (office, (dev, _)) = (open_office(), invited("dev", :clerk))
    (ann, bo) =
      (office.order_for("ann", [office.contract]), office.order_for("bo", [office.contract]))
    devs = office.estimate_as(dev, [office.contract])
    office.release(ann.id, [office.contract])

    office.count(ann, office.contract, 12)
    devs.accept(1, [office.contract])
    expect [ann, bo, devs].map(it => it.order().fee()) == [1800, 2000, 500]
    expect look_up(office.clerk, office.contract).entry.pages == 20
    expect anonymous().send(Server.released.list()).map(it => it.pages) == [20]
  })
}

test "a count leaves a waiver as it is, and a withheld document can't be counted" {
  play(() => {
    office = open_office()
    ann = office.order_for("ann", [office.contract, office.emails])
    office.clerk.send(Server.filling.waive_review(ann.id, office.emails))
    office.count(ann, office.emails, 150)
    expect ann.order().fee() == 5750
    expect ann.order().items.map(item => item.charge)
      == [Charge { copying: 500, review: 1500 }, Charge { copying: 3750, review: 0 }]

    office.withhold(ann, office.emails)
    expect office.count(ann, office.emails, 100) fails e and e.message.contains("was withheld")
    expect ann.order().fee() == 2000 and counts_in_history(ann) == [150]
  })
}

test "only a document that was accepted can be counted" {
  play(() => {
    office = open_office()
    ann = office.estimate_for("ann", [office.contract, office.emails])
    is_accepted = each(false, true)
    if is_accepted { ann.accept(1, [office.emails]) }
    before = details(ann)
    expect office.count(ann, office.contract, 12) fails e
      and e.message.contains(if is_accepted { "didn't choose" } else { "hasn't accepted" })
    expect details(ann) == before
  })
}

test "only a clerk or an admin enters a count, and never on their own request" {
  play(() => {
    (office, admin) = (open_office(), signed_in("admin"))
    ann = office.order_for("ann", [office.contract])
    admins = office.order_as(admin, [office.contract])
    cleos = Office { ..office, clerk: admin }.order_as(office.clerk, [office.contract])
    for asker in [ann, cleos, admins] {
      (before, call) = (details(asker), counting(asker, office.contract, 12))
      expect asker.client.send(call) fails e and e.kind is :forbidden
      expect anonymous().send(call) fails e and e.kind is :signed_out
      expect details(asker) == before
    }

    admin.send(counting(cleos, office.contract, 12))
    expect cleos.order().fee() == 1800
  })
}

test "the server refuses a count that isn't a whole number from 1 up" {
  play(() => {
    office = open_office()
    ann = office.order_for("ann", [office.contract])
    before = details(ann)
    for count in ["0", "-1", "2.5", "null", `""`] {
      expect status_of_count(office, ann, count) == 400
    }

    expect details(ann) == before
    expect status_of_count(office, ann, "1") == 200 and ann.order().fee() == 1525
  })
}

// A typed call can't hold a bad count, so this writes the JSON itself.
fn status_of_count(office: Office, asker: Asker, count: Str) -> Int {
  body = `{"id":"` + asker.id + `","document_id":"` + office.contract + `","count":` + count + "}"
  office.clerk.post("/_calls/filling/count_pages", body).status()
}
