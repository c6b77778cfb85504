// The helpers that scenes share. `play` is in main.tests, and the starter's helpers for accounts
// are in account.tests and people.tests.
//
// A helper such as `paying` or `correcting` returns a call without sending it, so that a scene can
// send it late, or as someone else.
import calls { Edit, ExportCall, Seen }
import test_tabs { BrowserTab, css }
import time
import server/scenarios { TestClient, anonymous, move_clock, wait }
import ../share/books { Method, Standing }
import ../share/order { Order }
import ../share/pricing { CopiedPages, DepositLimit, Dollars, Rates }
import ../share/progress { Reason, Stage, Status }
import ./account { joined, signed_in }
import ./catalog { Cataloged, Particulars }
import ./counter
import ./desk
import ./filling
import ./main { play_on }
import ./people { invited }
import ./rates
import ./released
import ./requests
import ./takings
import ./worksheets

// ## The office

// At a new desk's rates, this costs $5.00 + $15.00.
pub const contract = Particulars {
  title: "Contract",
  pages: 20,
  review_minutes: 30,
  note: "Box 14",
}

// $53.00 + $95.00. This is the only one whose review is over a new desk's deposit limit.
pub const emails = Particulars { title: "Emails", pages: 212, review_minutes: 190 }

// $0.75 + $2.50.
pub const invoice = Particulars {
  title: "Invoice",
  department: :finance,
  pages: 3,
  review_minutes: 5,
}

// $1.75 + $22.50.
pub const letters = Particulars { title: "Letters", pages: 7, review_minutes: 45 }

// A clerk, and the ids of the four documents in her catalog.
pub data Office { clerk: TestClient, contract: Text, emails: Text, invoice: Text, letters: Text }

pub fn open_office() -> Office {
  (clerk, _) = invited("cleo", :clerk)
  ids = [contract, emails, invoice, letters].map(it => clerk.send(Server.catalog.add(it)))
  Office { clerk, contract: ids[0], emails: ids[1], invoice: ids[2], letters: ids[3] }
}

pub fn moment(text: Str) -> Moment { time.parse(text) else panic("that's not a time") }

// Sets the server's clock, and returns the office with its clerk signed in again.
pub fn Office.at(self, when: Str) -> Office {
  move_clock(moment(when) - @clerk.send(Server.takings.clock()))
  Office { ..self, clerk: signed_in("cleo") }
}

pub fn set_rates(admin: TestClient, rates: Rates) {
  _ = admin.send(Server.rates.change(Edit.of(admin.send(Server.rates.current()), rates)))
}

pub fn set_deposit_limit(admin: TestClient, limit: DepositLimit) {
  change = Edit.of(admin.send(Server.rates.deposit_limit()), limit)
  _ = admin.send(Server.rates.change_deposit_limit(change))
}

// ## Desks that earlier builds saved

// Runs a scene on a saved data folder, which is embedded as a name and its bytes for each file.
pub fn play_saved_desk(folder: [(Str, [u8])], scene: fn()) {
  paths = folder.map(file => "data/{file.0}")
  play_on(List.filled_by(folder.size, i => (paths[i][..], folder[i].1)), () => {
    // Every scene uses the same idempotency keys, so those that the desk saved have to expire.
    wait(72h)
    scene()
  })
}

// ## The catalog

// At a new desk's rates, this costs $5.00 + $15.00.
pub fn titled(title: Str) -> Particulars { Particulars { title, pages: 20, review_minutes: 30 } }

// Returns the new document's id.
pub fn enter(clerk: TestClient, title: Str) -> Text {
  clerk.send(Server.catalog.add(titled(title)))
}

pub fn look_up(clerk: TestClient, id: Str) -> Cataloged {
  clerk.send(Server.catalog.list()).first_where(it => it.id == id) else panic("it isn't there")
}

// The change is made to the document as it is now.
pub fn correcting(
  clerk: TestClient,
  id: Str,
  change: fn(Particulars) -> Particulars,
) -> ExportCall<Particulars> {
  particulars = look_up(clerk, id).particulars
  Server.catalog.correct(id, Edit.of(particulars, change(particulars)))
}

pub fn correct(clerk: TestClient, id: Str, change: fn(Particulars) -> Particulars) {
  _ = clerk.send(correcting(clerk, id, change))
}

pub fn retitling(clerk: TestClient, id: Str, title: Str) -> ExportCall<Particulars> {
  correcting(clerk, id, it => Particulars { ..it, title })
}

pub fn retitle(clerk: TestClient, id: Str, title: Str) {
  _ = clerk.send(retitling(clerk, id, title))
}

// ## Asking and accepting

// A resident, and the id of their request.
pub data Asker { client: TestClient, id: Text }

const usual_subject = "Paving records"

// Has a new resident ask.
pub fn asks(name: Str) -> Asker { asks_as(joined(name)) }

pub fn asks_as(client: TestClient, subject: Str = usual_subject) -> Asker {
  Asker { client, id: client.send(Server.requests.ask(subject, "")) }
}

pub fn Asker.stage(self) -> Stage { @client.send(Server.requests.one(@id)).stage }

pub fn Asker.order(self) -> Order { @stage().order() else panic("nothing has been accepted") }

pub fn Asker.status(self) -> Status { @stage().status() }

pub fn Asker.accept(self, version: Int, ticked_ids: [Text]) {
  @client.send(Server.requests.accept(@id, Seen.of(version), ticked_ids))
}

pub fn Asker.open_tab(self) -> BrowserTab { @client.open_tab("/requests/{@id}") }

pub fn Office.list(self, id: Str, document_ids: [Text]) {
  for document_id in document_ids { @clerk.send(Server.worksheets.reuse(id, document_id)) }
}

pub fn Office.send(self, id: Str) {
  proposal = @clerk.send(Server.worksheets.open(id)).proposal
  @clerk.send(Server.worksheets.send(id, Seen.of(proposal)))
}

// Has someone ask, and sends them an estimate of these documents.
pub fn Office.estimate_as(
  self,
  client: TestClient,
  document_ids: [Text],
  subject: Str = usual_subject,
) -> Asker {
  asker = asks_as(client, subject)
  @list(asker.id, document_ids)
  @send(asker.id)
  asker
}

// The same, and they accept all of it.
pub fn Office.order_as(
  self,
  client: TestClient,
  document_ids: [Text],
  subject: Str = usual_subject,
) -> Asker {
  asker = @estimate_as(client, document_ids, subject)
  asker.accept(1, document_ids)
  asker
}

// These two are for a new resident.
pub fn Office.estimate_for(self, name: Str, document_ids: [Text]) -> Asker {
  @estimate_as(joined(name), document_ids)
}

pub fn Office.order_for(self, name: Str, document_ids: [Text]) -> Asker {
  @order_as(joined(name), document_ids)
}

// Ann accepts "Report 1" and so on up to this number, and pays any deposit.
pub fn Office.order_reports(self, count: Size) -> Asker {
  ann = @order_for("ann", List.filled_by(count, i => enter(@clerk, "Report {i + 1}")))
  @pay_deposit(ann)
  ann
}

// ## Filling an order

// The call that releases these documents, under the titles that they have now.
pub fn releasing(clerk: TestClient, id: Str, document_ids: [Text]) -> ExportCall<()> {
  titles = Map.of(clerk.send(Server.catalog.list()), it => (it.id, it.particulars.title))
  ordered_ids = clerk.send(Server.desk.open(id)).stage.document_ids()
  Server.filling.release(
    id,
    document_ids,
    Seen.of(ordered_ids.map(it => Text(titles.get(it) else panic("it isn't in the catalog")))),
  )
}

pub fn Office.release(self, id: Str, document_ids: [Text]) {
  @clerk.send(releasing(@clerk, id, document_ids))
}

// Has a new resident ask for these documents, accept them, pay any deposit and get them.
pub fn Office.release_to(self, name: Str, document_ids: [Text]) -> Asker {
  asker = @order_for(name, document_ids)
  @pay_deposit(asker)
  @release(asker.id, document_ids)
  asker
}

pub fn public_titles() -> List<Text> {
  anonymous().send(Server.released.list()).map(it => copy it.title)
}

pub fn Office.withhold(self, asker: Asker, document_id: Str) {
  @clerk.send(Server.filling.withhold(asker.id, document_id, "It's sealed."))
}

pub fn withholding_rest(asker: Asker, reason: Reason = "Deposit not paid") -> ExportCall<()> {
  Server.filling.withhold_rest(asker.id, asker.seen(), reason)
}

pub fn counting(asker: Asker, document_id: Str, count: CopiedPages) -> ExportCall<()> {
  Server.filling.count_pages(asker.id, document_id, count)
}

pub fn Office.count(self, asker: Asker, document_id: Str, count: CopiedPages) {
  @clerk.send(counting(asker, document_id, count))
}

// ## The counter

// What a clerk would see now. There's nothing to see until the fee is accepted.
fn Asker.seen(self) -> Seen<Standing> {
  Seen.of(@stage().order()?.standing() else Standing { fee: 0, paid: 0, entry_count: 0 })
}

// The call that records a payment, for a clerk who sees the order as it is now.
pub fn paying(asker: Asker, amount: Dollars, method: Method = :cash) -> ExportCall<()> {
  Server.counter.pay(asker.id, asker.seen(), amount, method)
}

pub fn Office.pay(self, asker: Asker, amount: Dollars, method: Method = :cash) {
  @clerk.send(paying(asker, amount, method))
}

pub fn Office.pay_deposit(self, asker: Asker) {
  due = asker.order().deposit_due()
  if due > 0 { @pay(asker, Dollars.units(due)) }
}

pub fn refunding(asker: Asker, amount: Dollars, method: Method = :cash) -> ExportCall<()> {
  Server.counter.refund(asker.id, asker.seen(), amount, method)
}

pub fn voiding(asker: Asker, position: Int, reason: Reason = "A slip") -> ExportCall<()> {
  Server.counter.void(asker.id, asker.seen(), position, reason)
}

pub fn Office.collect(self, asker: Asker) { @clerk.send(Server.counter.collect(asker.id)) }

// ## The page

pub fn fill_in(tab: BrowserTab, particulars: Particulars) {
  tab.type("Title", particulars.title)
  tab.type(css("dialog select"), particulars.department.label)
  tab.type("Page count", "{particulars.pages}")
  tab.type("Minutes to review", "{particulars.review_minutes}")
  tab.type("Private note", particulars.note)
}

pub fn record(desk: BrowserTab, verb: Str, amount: Str, method: Str = "Cash") {
  desk.type("Amount", amount)
  desk.type(css(".money-form select"), method)
  desk.click(verb)
}

pub fn balance(tab: BrowserTab) -> Text { tab.texts(css(".balance dt, .balance dd")).join(" ") }

// The status, and what the requester is told to do.
pub fn advice(tab: BrowserTab) -> List<Text> {
  tab.reload()
  tab.texts(css("hgroup .badge, .next-step"))
}
