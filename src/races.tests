// What happens when several people act at once, or the server fails under them.
import calls { ExportCall, Seen }
import tasks
import server/scenarios { TestClient }
import ./catalog { Particulars }
import ./filling
import ./main { play }
import ./office {
  asks, contract, correcting, counting, open_office, paying, releasing, retitling, voiding,
}
import ./people { invited }
import ./released
import ./requests
import ./worksheets

with scenarios

// Sends every call at the same time, and returns whether each one went through.
fn race(entrants: [(TestClient, ExportCall<()>)]) -> List<Bool> {
  tasks.map_index(entrants.size, i => entrants[i].0.post_call(entrants[i].1).status() == 200)
}

test "of an acceptance and a change to its estimate, exactly one goes through" {
  play(() => {
    office = open_office()
    ann = office.estimate_for("ann", [office.contract])
    won = simulate(only: [], () => race([
      (ann.client, Server.requests.accept(ann.id, Seen.of(1), [office.contract])),
      (office.clerk, Server.worksheets.reuse(ann.id, office.letters)),
    ]))
    expect won[0] != won[1]
    expect if won[0] { ann.order().fee() == 2000 } else { ann.stage() is :revising }
  })
}

test "an acceptance that races a correction is refused, or else gets the price that it saw" {
  play(() => {
    office = open_office()
    ann = office.estimate_for("ann", [office.contract])
    accepting = Server.requests.accept(ann.id, Seen.of(1), [office.contract])
    lengthening =
      correcting(office.clerk, office.contract, it => Particulars { ..it, pages: 2_000 })
    statuses = simulate(only: [], () => tasks.map_index(2, i => {
      if i == 0 {
        ann.client.post_call(accepting).status()
      } else {
        office.clerk.post_call(lengthening).status()
      }
    }))

    expect statuses[1] == 200
    expect if statuses[0] == 200 { ann.order().fee() == 2000 } else { ann.stage() is :revising }
  })
}

test "of two clerks who enter one title at once, just one succeeds" {
  play(() => {
    ((cleo, _), (dev, _), ann) = (invited("cleo", :clerk), invited("dev", :clerk), asks("ann"))
    won = simulate(only: [], () => race([
      (cleo, Server.worksheets.add_new(ann.id, Particulars { ..contract, title: "Paving bid" })),
      (dev, Server.worksheets.add_new(ann.id, Particulars { ..contract, title: "Paving  Bid" })),
    ]))
    expect won[0] != won[1]
    expect cleo.send(Server.catalog.list()).size == 1
  })
}

test "a released document's title isn't free even while it's being changed" {
  play(() => {
    (office, (dev, _)) = (open_office(), invited("dev", :clerk))
    _ = office.release_to("ann", [office.contract])
    call = retitling(office.clerk, office.contract, "Lease")
    statuses = simulate(only: [], () => tasks.map_index(2, i => {
      if i == 0 {
        office.clerk.post_call(call).status()
      } else {
        dev.post_call(Server.catalog.add(contract)).status()
      }
    }))

    expect statuses == [200, 400]
  })
}

test "of a release and a withholding, one goes through, and the fee and the public list agree" {
  play(() => {
    (office, (dev, _)) = (open_office(), invited("dev", :clerk))
    ann = office.order_for("ann", [office.contract])
    won = simulate(only: [], () => race([
      (office.clerk, releasing(office.clerk, ann.id, [office.contract])),
      (dev, Server.filling.withhold(ann.id, office.contract, "It's sealed.")),
    ]))
    expect won[0] != won[1]
    expect (ann.order().fee(), dev.send(Server.released.list()).size)
      == if won[0] { (2000, 1) } else { (0, 0) }
  })
}

test "an acceptance is saved once, even if the server crashes or its disk fails" {
  play(() => {
    office = open_office()
    ann = office.estimate_for("ann", [office.contract, office.letters])
    same_call = ann.client.with_header("idempotency-key", "accepting")
    accepting = Server.requests.accept(ann.id, Seen.of(1), [office.letters])
    _ = simulate(() => same_call.post_call(accepting))
    same_call.send(accepting)
    expect ann.order().fee() == 2425
    expect ann.client.send(Server.requests.one(ann.id)).history.size == 3
  })
}

test "of two clerks who each take $10.00 of the same $20.00 at once, just one succeeds" {
  play(() => {
    (office, (dev, _)) = (open_office(), invited("dev", :clerk))
    ann = office.release_to("ann", [office.contract])
    call = paying(ann, 10.00)
    won = simulate(only: [], () => race([(office.clerk, call), (dev, call)]))
    expect won[0] != won[1] and ann.order().due() == 1000
  })
}

test "a release that races the void of its deposit is either first or refused" {
  play(() => {
    (office, (dev, _)) = (open_office(), invited("dev", :clerk))
    ann = office.order_for("ann", [office.emails])
    office.pay(ann, 95.00, :check)
    entrants = [
      (office.clerk, releasing(office.clerk, ann.id, [office.emails])),
      (dev, voiding(ann, 0)),
    ]
    won = simulate(only: [], () => race(entrants))
    expect won[1]
    expect (ann.status(), dev.send(Server.released.list()).size)
      == if won[0] { (:payment_due, 1) } else { (:deposit_due, 0) }
  })
}

test "a payment is saved once, even if the server crashes or its disk fails" {
  play(() => {
    office = open_office()
    ann = office.order_for("ann", [office.contract])
    (same_call, call) = (office.clerk.with_header("idempotency-key", "paying"), paying(ann, 5.00))
    _ = simulate(() => same_call.post_call(call))
    same_call.send(call)
    expect ann.order().entries.map(entry => entry.cents) == [500]
  })
}

test "two counts at once are both recorded, and the lower one is charged" {
  play(() => {
    (office, (dev, _)) = (open_office(), invited("dev", :clerk))
    ann = office.order_for("ann", [office.contract])
    won = simulate(only: [], () => race([
      (office.clerk, counting(ann, office.contract, 16)),
      (dev, counting(ann, office.contract, 15)),
    ]))
    expect won == [true, true] and ann.order().fee() == 1875
    expect ann.client.send(Server.requests.one(ann.id)).history.size == 5
  })
}

test "a payment that races a count is either first or refused" {
  play(() => {
    (office, (dev, _)) = (open_office(), invited("dev", :clerk))
    ann = office.release_to("ann", [office.contract])
    entrants = [(office.clerk, paying(ann, 10.00)), (dev, counting(ann, office.contract, 12))]
    won = simulate(only: [], () => race(entrants))
    expect won[1] and ann.order().due() == if won[0] { 800 } else { 1800 }
  })
}

test "a count is saved once, even if the server crashes or its disk fails" {
  play(() => {
    office = open_office()
    ann = office.order_for("ann", [office.contract])
    same_call = office.clerk.with_header("idempotency-key", "counting")
    _ = simulate(() => same_call.post_call(counting(ann, office.contract, 12)))
    same_call.send(counting(ann, office.contract, 12))
    expect ann.order().fee() == 1800
    expect ann.client.send(Server.requests.one(ann.id)).history.size == 4
  })
}
