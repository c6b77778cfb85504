// Plays generated steps on the server and on a plain model of NOTES.md, which shares no code with
// it. The proofs say what can't happen, and this checks that what should go through does.
import calls { Edit }
import server/scenarios { TestClient, anonymous, kill, start }
import ../share/pricing { Rates }
import ./account { signed_in }
import ./catalog { Entry, contract, invoice }
import ./desk
import ./filling
import ./main { play }
import ./office { Asker, Office, open_office }
import ./rates { set_rates }
import ./released
import ./requests
import ./worksheets

with scenarios

// With two of each, steps often meet on the same one.
type Resident = ann | bo
type Paper = contract | invoice

type Step =
  | list(Paper)
  | unlist(Paper)
  | send
  | accept(ticked: List<Paper>, is_stale: Bool)
  | withdraw
  | close
  | release(Paper)
  | withhold(Paper)
  | waive(Paper)
  | add_a_page(Paper)
  | change_rates
  | restart

// ## The model

// In cents.
data Prices { page: Int, hour: Int }
data Bill { copying: Int, review: Int, is_settled: Bool = false }

data Case {
  listed: List<Paper> = [:contract, :invoice],
  version: Int = 1,
  offer: Prices? = Prices { page: 25, hour: 3000 },
  is_open: Bool = true,
  bills: Map<Paper, Bill> = Map(),
  accepted_fee: Int? = none,
}

data Model {
  prices: Prices = Prices { page: 25, hour: 3000 },
  entries: List<Entry> = [contract, invoice],
  public: Set<Paper> = Set(),
  cases: List<Case> = [Case {}, Case {}],
}

fn Case.fee(self) -> Int { @bills.values().sum(bill => bill.copying + bill.review) }

// Returns whether the step goes through.
fn Model.apply(edit self, resident: Resident, step: Step) -> Bool {
  var case = copy @cases[Int(resident)]
  match step {
    :list(paper) => if not case.listed.has(paper) {
      if not case.is_open { return false }
      case.listed.push(paper)
      case.offer = none
    }
    :unlist(paper) => if case.listed.has(paper) {
      if not case.is_open { return false }
      case.listed.retain(other => other != paper)
      case.offer = none
    }
    :send => {
      if not case.is_open or case.offer is not none or case.listed.is_empty() { return false }
      case.version += 1
      case.offer = @prices
    }
    :accept(ticked, is_stale) => {
      prices = case.offer else return false
      if is_stale or ticked.is_empty() or ticked.any(it => not case.listed.has(it)) { return false }
      for paper in ticked {
        entry = @entries[Int(paper)]
        review = if @public.has(paper) { 0 } else { entry.review_minutes * prices.hour / 60 }
        case.bills[paper] = Bill { copying: entry.pages * prices.page, review }
      }

      case = Case { ..case, offer: none, is_open: false, accepted_fee: case.fee() }
    }
    :withdraw | :close => {
      if not case.is_open { return false }
      case = Case { ..case, offer: none, is_open: false }
    }
    :release(paper) | :withhold(paper) => {
      edit bill = case.bills.get(paper) else return false
      if bill.is_settled { return false }
      if step is :release(_) { @public.add(paper) } else { bill = Bill { copying: 0, review: 0 } }
      bill.is_settled = true
    }
    :waive(paper) => {
      edit bill = case.bills.get(paper) else return false
      if bill.review == 0 { return false }
      bill.review = 0
    }
    :add_a_page(paper) => {
      @entries[Int(paper)].pages += 1
      for edit other in @cases {
        if other.listed.has(paper) { other.offer = none }
      }

      return true
    }
    :change_rates => @prices = Prices { page: 10, hour: 2500 }
    :restart => {}
  }

  @cases[Int(resident)] = case
  true
}

// ## The server

data Town { office: Office, admin: TestClient, askers: List<Asker> }

fn Town.id_of(self, paper: Paper) -> Text {
  if paper is :contract { @office.contract } else { @office.invoice }
}

// The model is as it was before this step, and stands for what the caller has on their screen.
fn Town.apply(self, seen: Model, resident: Resident, step: Step) {
  (asker, clerk) = (@askers[Int(resident)], @office.clerk)
  match step {
    :list(paper) => @office.list(asker.id, [@id_of(paper)])
    :unlist(paper) => clerk.send(Server.worksheets.remove(asker.id, @id_of(paper)))
    :send => @office.send(asker.id)
    :accept(ticked, is_stale) => {
      version = seen.cases[Int(resident)].version - if is_stale { 1 } else { 0 }
      asker.accept(version, ticked.map(paper => @id_of(paper)))
    }
    :withdraw => asker.client.send(Server.requests.withdraw(asker.id))
    :close => clerk.send(Server.desk.close(asker.id, "We have none."))
    :release(paper) => @office.release(asker.id, [@id_of(paper)])
    :withhold(paper) => clerk.send(Server.filling.withhold(asker.id, @id_of(paper), "It's sealed."))
    :waive(paper) => clerk.send(Server.filling.waive_review(asker.id, @id_of(paper)))
    :add_a_page(paper) => {
      entry = seen.entries[Int(paper)]
      longer = Edit.of(entry, Entry { ..entry, pages: entry.pages + 1 })
      _ = clerk.send(Server.catalog.correct(@id_of(paper), longer))
    }
    :change_rates => set_rates(@admin, Rates { per_page: 0.10, per_hour: 25.00 })
    :restart => {
      kill()
      start([])
    }
  }
}

fn Town.expect_same_as(self, model: Model) {
  for i, case in model.cases {
    stage = @askers[i].stage()
    expect stage.is_open() == case.is_open
    expect stage.order()?.accepted_fee == case.accepted_fee
    expect (stage.order()?.fee() else 0) == case.fee()
    expect (stage is :offered(_)) == (case.offer is not none)
    if stage is :offered(estimate) {
      expect estimate.document_ids().sorted() == case.listed.map(paper => @id_of(paper)).sorted()
    }
  }

  public_titles = anonymous().send(Server.released.list()).map(it => copy it.title)
  expect public_titles
    == Paper.all.filter(it => model.public.has(it)).map(it => Text(model.entries[Int(it)].title))
}

// Ann and Bo each start with an estimate for both papers.
fn compare(steps: [(Resident, Step)]) {
  play(() => {
    office = open_office()
    askers = Resident.all.map(it => office.estimate_for(it.name, [office.contract, office.invoice]))
    town = Town { office, admin: signed_in("admin"), askers }
    var model = Model {}
    for (resident, step) in steps {
      var went_through = true
      town.apply(model, resident, step) catch refusal {
        expect refusal.kind is :invalid
        went_through = false
      }

      should_go_through = model.apply(resident, step)
      expect went_through == should_go_through
      town.expect_same_as(model)
    }
  })
}

type Steps = List<(Resident, Step)> where it.size <= 20

test "the desk agrees with a plain model" (steps: Steps) {
  set_time_limit(5m)
  compare(steps)
}

// Drawn steps seldom get as far as this by themselves.
test "the desk agrees with a plain model, around two acceptances" (between: Steps, after: Steps) {
  set_time_limit(5m)
  both = Step.accept([:contract, :invoice], false)
  compare(
    [(Resident.ann, both)] + between + [(Resident.bo, Step.send), (Resident.bo, both)] + after
  )
}
