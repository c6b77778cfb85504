// test/old_desk is the data folder of a desk that the last build without books saved. Dev, a clerk,
// released Contract to Ann. Bo has accepted Emails, and Cleo, a clerk, has an estimate of it.
import test_tabs { css }
import server/scenarios { kill, start }
import ./account { signed_in }
import ./desk
import ./filling
import ./office { Asker, Office, advice, asks_as, play_saved_desk }
import ./rates
import ./requests
import ./worksheets

with scenarios

const old_desk = embed "../test/old_desk/"

// This desk has only two documents, which have the figures of the office's Contract and Emails.
fn play_old_desk(scene: fn(Office)) {
  play_saved_desk(old_desk, () => {
    contract = saved_asker("ann").stage().document_ids()[0]
    emails = saved_asker("bo").stage().document_ids()[0]
    scene(Office { clerk: signed_in("dev"), contract, emails, invoice: "", letters: "" })
  })
}

fn saved_asker(name: Str) -> Asker {
  client = signed_in(name)
  Asker { id: client.send(Server.requests.mine())[0].id, client }
}

test "an order that was complete stays so, owes nothing and takes no entries or counts"
    with test_tabs {
  play_old_desk(office => {
    ann = saved_asker("ann")
    expect (ann.status(), ann.order().fee(), ann.order().due()) == (:complete, 2000, 0)
    expect office.clerk.send(Server.desk.queue(:finished)).requests.map(it => copy it.requester)
      == ["ann"]
    expect office.pay(ann, 20.00) fails e and e.message.contains("before the desk kept books")
    expect office.collect(ann) fails e and e.message.contains("before the desk kept books")
    expect office.count(ann, office.contract, 12) fails e
      and e.message.contains("before the desk kept books")
    expect ann.order().fee() == 2000
    expect office.clerk.send(Server.worksheets.open(asks_as(ann.client).id)).owed == 0
    expect advice(ann.open_tab()) == ["Complete", "There's nothing more to settle."]
    desk = office.clerk.open_tab("/desk/{ann.id}")
    expect desk.is_visible("Nothing is due. This was complete before the desk recorded payments.")
    expect not desk.is_visible("Record payment") and not desk.is_visible("Record collection")
    expect desk.texts(css(".item-buttons button")) == ["Waive review"]

    office.clerk.send(Server.filling.waive_review(ann.id, office.contract))
    kill()
    start([])
    expect (ann.status(), ann.order().fee(), ann.order().due()) == (:complete, 500, 0)
  })
}

test "an order that was under way is released with nothing paid, and its fee is then due" {
  play_old_desk(office => {
    bo = saved_asker("bo")
    expect (bo.status(), bo.order().paid()) == (:accepted, 0)
    office.release(bo.id, [office.emails])
    kill()
    start([])
    expect (bo.status(), bo.order().due()) == (:payment_due, 14800)
    office.count(bo, office.emails, 150)
    expect bo.order().due() == 13250
  })
}

test "an estimate that was on offer needs no deposit, though the desk's limit is $50.00" {
  play_old_desk(office => {
    cleo = saved_asker("cleo")
    cleo.accept(1, [office.emails])
    expect (cleo.status(), cleo.order().fee(), cleo.order().deposit()) == (:accepted, 14800, 0)
    expect cleo.client.send(Server.rates.deposit_limit()) == 50.00
    expect office.order_for("di", [office.emails]).order().deposit() == 9500
  })
}
