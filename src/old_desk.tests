// test/old_desk is the data folder of a desk that the last build without books saved. Dev, a clerk,
// released Contract to Ann. Bo has accepted Emails, and Cleo, a clerk, has an estimate of it.
import test_tabs { css }
import server/scenarios { kill, start, wait }
import ./account { signed_in }
import ./desk
import ./filling
import ./main { play_on }
import ./office { Asker, Office, asks_as }
import ./rates
import ./receipts { advice }
import ./requests
import ./worksheets

with scenarios

const log: [u8] = embed "../test/old_desk/state.0"
const spare_log: [u8] = embed "../test/old_desk/state.1"
const repeats: [u8] = embed "../test/old_desk/state.repeats"

fn play_old_desk(scene: fn(Office)) {
  files = [("data/state.0", log), ("data/state.1", spare_log), ("data/state.repeats", repeats)]
  play_on(files, () => {
    // Every scene uses the same idempotency keys, so those that the desk saved have to expire.
    wait(72h)
    (contract, emails) = (asker("ann").stage().document_ids(), asker("bo").stage().document_ids())
    scene(Office {
      clerk: signed_in("dev"),
      contract: contract[0],
      emails: emails[0],
      invoice: "",
      letters: "",
    })
  })
}

fn asker(name: Str) -> Asker {
  client = signed_in(name)
  Asker { id: client.send(Server.requests.mine())[0].id, client }
}

test "an order that was complete stays so, owes nothing and takes no entries or counts"
    with test_tabs {
  play_old_desk(office => {
    ann = asker("ann")
    expect (ann.status(), ann.order().fee(), ann.order().due()) == (:complete, 2000, 0)
    expect office.clerk.send(Server.desk.queue(:finished)).requests.map(it => copy it.requester)
      == ["ann"]
    expect office.pay(ann, 20.00) fails e and e.message.contains("before the desk kept books")
    expect office.collect(ann) fails e and e.message.contains("before the desk kept books")
    expect office.count(ann, office.contract, 12) fails e
      and e.message.contains("before the desk kept books")
    expect ann.order().fee() == 2000
    expect office.clerk.send(Server.worksheets.open(asks_as(ann.client).id)).owed == 0
    expect advice(ann.open_tab()) == ["Complete", "There's nothing more to settle."]
    desk = office.clerk.open_tab("/desk/{ann.id}")
    expect desk.is_visible("Nothing is due. This was complete before the desk recorded payments.")
    expect not desk.is_visible("Record payment") and not desk.is_visible("Record collection")
    expect desk.texts(css(".item-buttons button")) == ["Waive review"]

    office.clerk.send(Server.filling.waive_review(ann.id, office.contract))
    kill()
    start([])
    expect (ann.status(), ann.order().fee(), ann.order().due()) == (:complete, 500, 0)
  })
}

test "an order that was under way is released with nothing paid, and its fee is then due" {
  play_old_desk(office => {
    bo = asker("bo")
    expect (bo.status(), bo.order().paid()) == (:accepted, 0)
    office.release(bo.id, [office.emails])
    kill()
    start([])
    expect (bo.status(), bo.order().due()) == (:payment_due, 14800)
    office.count(bo, office.emails, 150)
    expect bo.order().due() == 13250
  })
}

test "an estimate that was on offer needs no deposit, though the desk's limit is $50.00" {
  play_old_desk(office => {
    cleo = asker("cleo")
    cleo.accept(1, [office.emails])
    expect (cleo.status(), cleo.order().fee(), cleo.order().deposit()) == (:accepted, 14800, 0)
    expect cleo.client.send(Server.rates.deposit_limit()) == 50.00
    expect office.order_for("di", [office.emails]).order().deposit() == 9500
  })
}
