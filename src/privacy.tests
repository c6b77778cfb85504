// Each of these plays a scene twice, changing only a secret, and fails if any route then sends an
// outsider something different.
import calls { Seen }
import server/scenarios { Reply, TestClient, anonymous, move_clock }
import server/two_worlds
import ../share/books { Standing }
import ../share/estimate { Estimate }
import ../share/pricing { Rates }
import ./account { joined }
import ./catalog { Particulars }
import ./counter
import ./filling
import ./main { play }
import ./office {
  Office, asks, asks_as, contract, correcting, enter, invoice, letters, open_office, paying,
  releasing, retitle, retitling, voiding,
}
import ./people { invited }
import ./takings
import ./worksheets { Proposal }

with scenarios

test "nobody outside the office can tell who asked for a released document" {
  set_time_limit(5m)
  two_worlds.run(play, worlds => {
    (office, ann, bo, mal) = (open_office(), joined("ann"), joined("bo"), joined("mal"))
    _ = worlds.secretly_either(
      owner: office.clerk,
      outsiders: [mal, anonymous()],
      () => obtain(office, ann, "The mayor's brother", [office.contract]),
      () => obtain(office, bo, "Paving", [office.contract]),
    )
    try_clerks_work([mal, anonymous()], "any", office.contract)
  })
}

// two_worlds needs the last reply, which `Office.release` doesn't return.
fn obtain(office: Office, client: TestClient, subject: Str, document_ids: [Text]) -> Reply {
  asker = office.order_as(client, document_ids, subject)
  office.clerk.post_call(releasing(office.clerk, asker.id, document_ids))
}

test "a visitor can't tell which of a month's documents were entered or released together" {
  set_time_limit(5m)
  two_worlds.run(play, worlds => {
    (office, residents) = (open_office(), [joined("ann"), joined("bo"), joined("cy")])
    (zoning, permit, dogs) = ("Zoning map", "Building permit", "Dog licenses")
    _ = worlds.secretly_either(
      owner: office.clerk,
      outsiders: [anonymous()],
      () => obtain_in_batches(office, residents, [[zoning, permit], [dogs]]),
      () => obtain_in_batches(office, residents, [[dogs], [zoning], [permit]]),
    )
    try_clerks_work([anonymous()], "any", office.contract)
  })
}

// Each batch goes to another person on another day. It takes six days, however many there are.
fn obtain_in_batches(office: Office, residents: [TestClient], batches: [List<Text>]) -> Reply {
  for i, titles in batches {
    _ = obtain(office, residents[i], "Records", titles.map(title => enter(office.clerk, title)))
    move_clock(Duration.from_ms(144h.ms() / batches.size))
  }

  office.clerk.post_call(Server.catalog.list())
}

test "neither a requester nor a visitor can tell what a clerk's note says, or that it changed" {
  set_time_limit(5m)
  two_worlds.run(play, worlds => {
    office = open_office()
    ann = office.order_for("ann", [office.contract])
    bo = office.estimate_for("bo", [office.contract])
    office.release(ann.id, [office.contract])
    note = "Ask counsel about page 4."
    noting = correcting(office.clerk, office.contract, it => Particulars { ..it, note })
    _ = worlds.secretly(
      owner: office.clerk,
      outsiders: [ann.client, bo.client, anonymous()],
      () => office.clerk.post_call(noting),
    )
    try_clerks_work([ann.client, bo.client, anonymous()], ann.id, office.contract)
  })
}

test "no outsider can tell what name was taken out of a released document's title" {
  set_time_limit(5m)
  two_worlds.run(play, worlds => {
    (office, mal) = (open_office(), joined("mal"))
    ann = office.release_to("ann", [office.contract])
    _ = worlds.secretly_either(
      owner: office.clerk,
      outsiders: [ann.client, mal, anonymous()],
      () => take_name_out(office, "Ann Smith"),
      () => take_name_out(office, "Bo Jones"),
    )
    try_clerks_work([ann.client, mal, anonymous()], ann.id, office.contract)
  })
}

fn take_name_out(office: Office, name: Str) -> Reply {
  retitle(office.clerk, office.contract, "Lease for {name}")
  office.clerk.post_call(retitling(office.clerk, office.contract, "Lease"))
}

// This has a small catalog of its own. With all of the office's documents, there would be too many
// combinations of ids and words for two_worlds to try them all.
test "no route tells a clerk what's on the unsent list for their own request" {
  set_time_limit(5m)
  two_worlds.run(play, worlds => {
    ((cleo, _), (dev, _), bo) = (invited("cleo", :clerk), invited("dev", :clerk), asks("bo"))
    [contract_id, letters_id, invoice_id] = [contract, letters, invoice].map(
      it => cleo.send(Server.catalog.add(it))
    ) else panic("there are three")
    id = asks_as(cleo, "Salaries").id
    for listed in [contract_id, letters_id] { cleo.send(Server.worksheets.reuse(bo.id, listed)) }
    _ = cleo.send(Server.worksheets.suggest(bo.id, ""))
    _ = worlds.secretly_either(
      owner: dev,
      outsiders: [cleo],
      () => dev.post_call(Server.worksheets.reuse(id, contract_id)),
      () => dev.post_call(Server.worksheets.reuse(id, invoice_id)),
    )
    try_counter_work(cleo, id, contract_id)
  })
}

test "neither another resident nor a visitor can tell of a payment, void, collection or count" {
  set_time_limit(5m)
  two_worlds.run(play, worlds => {
    office = open_office()
    (ann, bo) =
      (office.release_to("ann", [office.contract]), office.order_for("bo", [office.contract]))
    _ = worlds.secretly(owner: office.clerk, outsiders: [bo.client, anonymous()], () => {
      office.pay(ann, 20.00, :check)
      office.collect(ann)
      office.count(ann, office.contract, 12)
      office.clerk.send(voiding(ann, 0, "Check returned"))
      office.clerk.post_call(paying(ann, 5.00))
    })

    try_clerks_work([bo.client, anonymous()], ann.id, office.contract)
  })
}

// two_worlds can't make up these calls by itself.
pub fn try_clerks_work(outsiders: [TestClient], id: Str, document_id: Str) {
  guess = Estimate { version: 1, rates: Rates { per_page: 0.25, per_hour: 30.00 }, lines: [] }
  for outsider in outsiders {
    expect outsider.send(Server.worksheets.send(id, Seen.of(Proposal {
      estimate: guess,
      marks: Map(),
    }))) fails e and e.kind is :forbidden | :signed_out

    expect outsider.send(Server.filling.withhold(id, document_id, "No.")) fails e
      and e.kind is :forbidden | :signed_out
    expect outsider.send(
      Server.takings.between(Moment.epoch(), Moment.epoch() + 1_000_000h)
    ) fails e and e.kind is :forbidden | :signed_out
    expect outsider.send(Server.worksheets.suggest(id, "")) fails e
      and e.kind is :forbidden | :signed_out
    try_counter_work(outsider, id, document_id)
  }
}

fn try_counter_work(outsider: TestClient, id: Str, document_id: Str) {
  seen = Seen.of(Standing { fee: 2000, paid: 0, entry_count: 0 })
  for call in [
    Server.filling.withhold_rest(id, seen, "No."),
    Server.filling.count_pages(id, document_id, 12),
    Server.counter.pay(id, seen, 1.00, :cash),
    Server.counter.refund(id, seen, 1.00, :cash),
    Server.counter.void(id, seen, 0, "No."),
    Server.counter.collect(id),
  ] {
    expect outsider.send(call) fails e and e.kind is :forbidden | :signed_out
  }
}
