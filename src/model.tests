// Plays generated steps on the server and on a plain model of NOTES.md, which shares no code with
// it. The proofs say what can't happen, and this checks that what should go through does.
import server/scenarios { TestClient, kill, start }
import ../share/books { Method }
import ../share/pricing { Dollars, Rates }
import ./account { joined, signed_in }
import ./catalog { Particulars }
import ./desk
import ./filling
import ./main { play }
import ./office {
  Asker, Office, asks_as, contract, correct, invoice, look_up, open_office, public_titles,
  refunding, set_deposit_limit, set_rates, voiding, withholding_rest,
}
import ./requests
import ./takings
import ./worksheets

with scenarios

// With two of each, steps often meet on the same one.
type Resident = ann | bo
type Paper = contract | invoice

type Step =
  | list(Paper)
  | unlist(Paper)
  | send
  | accept(ticked: List<Paper>, is_stale: Bool)
  | withdraw
  | close
  | release(Paper)
  | withhold(Paper)
  | waive(Paper)
  | add_a_page(Paper)
  | change_rates
  | restart
  | lower_limit
  | withhold_rest
  | pay(Sum, Method)
  | refund(Sum, Method)
  | void(Position)
  | collect
  | count(Paper, Count)

// An amount, by how it compares with what's due or overpaid.
type Sum = nothing | a_cent | half | all | too_much | just_the_review
type Position = Int where 0 <= it <= 3
type Count = Int where 1 <= it <= 25  // The contract has 20 pages, and the invoice 3.

// ## The model

// In cents.
data Prices { page: Int, hour: Int, limit: Int = 5000 }

data Bill {
  copying: Int,
  review: Int,
  is_settled: Bool = false,
  is_out: Bool = false,
  count: Int? = none,
}

// A void is a blank, which only takes up a position.
data Slip { paid: Int = 0, refunded: Int = 0, method: Method = :cash, is_voided: Bool = false }

data Case {
  listed: List<Paper> = [:contract, :invoice],
  version: Int = 1,
  offer: Prices? = Prices { page: 25, hour: 3000 },
  is_open: Bool = true,
  bills: Map<Paper, Bill> = Map(),
  accepted_fee: Int? = none,
  limit: Int = 0,
  page_price: Int = 0,
  slips: List<Slip> = [],
  is_collected: Bool = false,
}

data Model {
  prices: Prices = Prices { page: 25, hour: 3000 },
  documents: List<Particulars> = [contract, invoice],
  public: Set<Paper> = Set(),
  cases: List<Case> = [Case {}, Case {}],
}

fn Case.fee(self) -> Int { @bills.values().sum(bill => bill.copying + bill.review) }

fn Case.review(self) -> Int { @bills.values().sum(bill => bill.review) }
fn Case.is_pending(self) -> Bool { @bills.values().any(bill => not bill.is_settled) }

fn Case.has_copies(self) -> Bool {
  @bills.values().any(bill => bill.is_out) and not @is_collected
}

fn Case.is_short(self) -> Bool { @review() > @limit and @paid() < @review() }
fn Case.paid(self) -> Int { net(@slips) }

fn Case.debt(self) -> Int {
  var unpaid = -@paid()
  for _, bill in @bills {
    if bill.is_out { unpaid += bill.copying + bill.review }
  }

  max(unpaid, 0)
}

fn net(slips: [Slip]) -> Int {
  standing = slips.filter(slip => not slip.is_voided)
  standing.sum(slip => slip.paid) - standing.sum(slip => slip.refunded)
}

fn Case.cents(self, sum: Sum) -> Int {
  gap = (@fee() - @paid()).abs()
  match sum {
    :nothing => 0
    :a_cent => 1
    :half => gap / 2
    :all => gap
    :too_much => gap + 1
    :just_the_review => @review() - @paid()
  }
}

fn Case.status(self) -> Str {
  if @is_pending() {
    return if @is_short() { "Deposit due" } else { "Accepted" }
  }

  if @paid() < @fee() { return "Payment due" }
  if @paid() > @fee() { return "Refund due" }
  if @has_copies() { "Ready to collect" } else { "Complete" }
}

// Returns whether the step goes through.
fn Model.apply(edit self, resident: Resident, step: Step) -> Bool {
  var case = copy @cases[Int(resident)]
  match step {
    :list(paper) => if not case.listed.has(paper) {
      if not case.is_open { return false }
      case.listed.push(paper)
      case.offer = none
    }
    :unlist(paper) => if case.listed.has(paper) {
      if not case.is_open { return false }
      case.listed.retain(other => other != paper)
      case.offer = none
    }
    :send => {
      if not case.is_open or case.offer is not none or case.listed.is_empty() { return false }
      case.version += 1
      case.offer = @prices
    }
    :accept(ticked, is_stale) => {
      prices = case.offer else return false
      if is_stale or ticked.is_empty() or ticked.any(it => not case.listed.has(it)) { return false }
      for paper in ticked {
        document = @documents[Int(paper)]
        review = if @public.has(paper) { 0 } else { document.review_minutes * prices.hour / 60 }
        case.bills[paper] = Bill { copying: document.pages * prices.page, review }
      }

      case = Case {
        ..case,
        offer: none,
        is_open: false,
        accepted_fee: case.fee(),
        limit: prices.limit,
        page_price: prices.page,
      }
    }
    :withdraw | :close => {
      if not case.is_open { return false }
      case = Case { ..case, offer: none, is_open: false }
    }
    :release(paper) | :withhold(paper) => {
      if step is :release(_) and case.is_short() { return false }
      edit bill = case.bills.get(paper) else return false
      if bill.is_settled { return false }
      if step is :release(_) {
        @public.add(paper)
      } else {
        bill = Bill { ..bill, copying: 0, review: 0 }
      }

      bill.is_settled = true
      bill.is_out = step is :release(_)
    }
    :waive(paper) => {
      edit bill = case.bills.get(paper) else return false
      if bill.review == 0 { return false }
      bill.review = 0
    }
    :add_a_page(paper) => {
      @documents[Int(paper)].pages += 1
      for edit other in @cases {
        if other.listed.has(paper) { other.offer = none }
      }

      return true
    }
    :change_rates => @prices = Prices { ..@prices, page: 10, hour: 2500 }
    :restart => {}
    :lower_limit => @prices.limit = 250
    :withhold_rest => {
      if not case.is_pending() { return false }
      for paper in case.bills.keys() {
        if case.bills.get(paper) is some(bill) and not bill.is_settled {
          case.bills[paper] = Bill { ..bill, copying: 0, review: 0, is_settled: true }
        }
      }
    }
    :pay(sum, method) => {
      paid = case.cents(sum)
      if paid < 1 or case.paid() + paid > case.fee() { return false }
      case.slips.push(Slip { paid, method })
    }
    :refund(sum, method) => {
      refunded = case.cents(sum)
      if refunded < 1 or case.paid() - refunded < case.fee() { return false }
      case.slips.push(Slip { refunded, method })
    }
    :void(position) => {
      if position >= case.slips.size or case.slips[position].is_voided { return false }
      case.slips[position].is_voided = true
      if case.paid() < 0 { return false }
      case.slips.push(Slip { is_voided: true })
    }
    :collect => {
      if case.is_pending() or not case.has_copies() or case.paid() < case.fee() { return false }
      case.is_collected = true
    }
    :count(paper, count) => {
      copying = count * case.page_price
      edit bill = case.bills.get(paper) else return false
      if bill.is_settled and not bill.is_out { return false }
      bill.count = count
      if copying < bill.copying { bill.copying = copying }
    }
  }

  @cases[Int(resident)] = case
  true
}

// ## The server

// `next` is another request of Ann's, whose worksheet says what she owes.
data Town { office: Office, admin: TestClient, askers: List<Asker>, next: Asker }

fn Town.id_of(self, paper: Paper) -> Text {
  if paper is :contract { @office.contract } else { @office.invoice }
}

// The model is as it was before this step, and stands for what the caller has on their screen.
fn Town.apply(self, seen: Model, resident: Resident, step: Step) {
  (asker, clerk) = (@askers[Int(resident)], @office.clerk)
  case = seen.cases[Int(resident)]
  match step {
    :list(paper) => @office.list(asker.id, [@id_of(paper)])
    :unlist(paper) => clerk.send(Server.worksheets.remove(asker.id, @id_of(paper)))
    :send => @office.send(asker.id)
    :accept(ticked, is_stale) => {
      version = case.version - if is_stale { 1 } else { 0 }
      asker.accept(version, ticked.map(paper => @id_of(paper)))
    }
    :withdraw => asker.client.send(Server.requests.withdraw(asker.id))
    :close => clerk.send(Server.desk.close(asker.id, "We have none."))
    :release(paper) => @office.release(asker.id, [@id_of(paper)])
    :withhold(paper) => @office.withhold(asker, @id_of(paper))
    :waive(paper) => clerk.send(Server.filling.waive_review(asker.id, @id_of(paper)))
    :add_a_page(paper) => {
      expect look_up(clerk, @id_of(paper)).particulars == seen.documents[Int(paper)]
      correct(clerk, @id_of(paper), it => Particulars { ..it, pages: it.pages + 1 })
    }
    :change_rates => set_rates(@admin, Rates { per_page: 0.10, per_hour: 25.00 })
    :restart => {
      kill()
      start([])
    }
    :lower_limit => set_deposit_limit(@admin, 2.50)
    :withhold_rest => clerk.send(withholding_rest(asker))
    :pay(sum, method) => @office.pay(asker, Dollars.units(case.cents(sum)), method)
    :refund(sum, method) => clerk.send(refunding(asker, Dollars.units(case.cents(sum)), method))
    :void(position) => clerk.send(voiding(asker, position))
    :collect => @office.collect(asker)
    :count(paper, count) => @office.count(asker, @id_of(paper), count)
  }
}

fn Town.expect_same_as(self, model: Model) {
  for i, case in model.cases {
    stage = @askers[i].stage()
    expect stage.is_open() == case.is_open
    expect stage.order()?.accepted_fee == case.accepted_fee
    expect (stage.order()?.fee() else 0) == case.fee()
    expect (stage is :offered(_)) == (case.offer is not none)
    if stage is :accepted(order) {
      expect (order.paid(), stage.status().label) == (case.paid(), case.status())
      expect order.due() - order.overpaid() == case.fee() - case.paid()
      expect 0 <= order.paid() <= order.accepted_fee
      for paper, bill in case.bills {
        item = order.item(@id_of(paper)) else panic("it isn't in the order")
        expect (item.charge.copying, item.charge.review) == (bill.copying, bill.review)
        expect item.copied_pages == bill.count
        expect item.charged_pages(order.rates) * case.page_price == bill.copying
      }
    }

    if stage is :offered(estimate) {
      expect estimate.document_ids().sorted() == case.listed.map(paper => @id_of(paper)).sorted()
    }
  }

  var owed = 0
  for i, case in model.cases {
    if @askers[i].client.name == "ann" { owed += case.debt() }
  }

  expect @office.clerk.send(Server.worksheets.open(@next.id)).owed == owed

  slips = model.cases.flat_map(case => copy case.slips)
  ever = Server.takings.between(Moment.epoch(), Moment.epoch() + 1_000_000h)
  expect @office.clerk.send(ever).totals
    == Method.all.map(method => net(slips.filter(slip => slip.method == method)))

  expect public_titles()
    == Paper.all.filter(it => model.public.has(it)).map(it => Text(model.documents[Int(it)].title))
}

// Ann and Bo each start with an estimate for both papers. If they're one person, both are hers.
fn compare(steps: [(Resident, Step)], is_one_person: Bool = false) {
  play(() => {
    office = open_office()
    ann = joined("ann")
    askers = [copy ann, if is_one_person { copy ann } else { joined("bo") }].map(
      client => office.estimate_as(client, [office.contract, office.invoice])
    )
    town = Town { office, admin: signed_in("admin"), askers, next: asks_as(ann) }
    var model = Model {}
    for (resident, step) in steps {
      var went_through = true
      town.apply(model, resident, step) catch refusal {
        expect refusal.kind is :invalid
        went_through = false
      }

      should_go_through = model.apply(resident, step)
      expect went_through == should_go_through
      town.expect_same_as(model)
    }
  })
}

type Steps = List<(Resident, Step)> where it.size <= 20

test "the desk agrees with a plain model" (steps: Steps) {
  set_time_limit(5m)
  compare(steps)
}

// Drawn steps seldom get as far as this by themselves.
test "the desk agrees with a plain model, around two acceptances" (
  between: Steps,
  after: Steps,
  is_one_person: Bool,
) {
  set_time_limit(5m)
  both = Step.accept([:contract, :invoice], false)
  compare(
    [(Resident.ann, both)] + between + [(Resident.bo, Step.send), (Resident.bo, both)] + after,
    is_one_person,
  )
}

// These are the steps that an accepted order can take.
type CounterStep =
  | pay(Sum, Method)
  | refund(Sum, Method)
  | void(Position)
  | collect
  | release(Paper)
  | release_both
  | withhold(Paper)
  | withhold_rest
  | waive(Paper)
  | count(Paper, Count)

fn CounterStep.steps(self) -> List<Step> {
  match self {
    :pay(sum, method) => [:pay(sum, method)]
    :refund(sum, method) => [:refund(sum, method)]
    :void(position) => [:void(position)]
    :collect => [:collect]
    :release(paper) => [:release(paper)]
    :release_both => [:release(:contract), :release(:invoice)]
    :withhold(paper) => [:withhold(paper)]
    :withhold_rest => [:withhold_rest]
    :waive(paper) => [:waive(paper)]
    :count(paper, count) => [:count(paper, count)]
  }
}

type CounterSteps = List<CounterStep> where it.size <= 20

// The review comes to $17.50, and to just the limit if the contract's is taken off.
test "the desk agrees with a plain model, at the counter" (first: Sum, drawn: CounterSteps) {
  set_time_limit(5m)
  opening: List<Step> = [
    :lower_limit, :unlist(:invoice), :list(:invoice), :send,
    :accept([:contract, :invoice], false), :pay(first, :check),
  ]
  compare((opening + drawn.flat_map(it => it.steps())).map(step => (Resident.ann, copy step)))
}
