// A request for records, and the steps that it goes through until it's accepted or ends.
//
// An accepted order's steps are with their routes, in filling.stet and counter.stet, since some
// also need the catalog or the public list. Each checks the order, and gives `move_to` the new one.
import calls
import ../share/estimate { Estimate, Line, fee_for }
import ../share/order { Order }
import ../share/pricing { DepositLimit, Rates }
import ../share/progress { Event, Reason, Stage, Step }

// A form shows the message that follows each `where`.
pub type Subject = Text
  where not it.is_blank() and it.char_count() <= 200, "Say what you need, in up to 200 characters."

pub type Description = Text where it.char_count() <= 4_000, "Keep this to 4,000 characters."

// Anyone may join, and a request is kept for good, so one person could otherwise fill the server.
pub const most_requests_a_day = 100

pub data Request {
  subject: Subject,
  description: Description,
  asked_at: Moment,
  stage: Stage = :searching,
  estimates_sent: Int = 0,
  history: List<Event> = [],
}

pub fn Request.new(subject: Subject, description: Description, now: Moment) -> Request {
  Request { subject, description, asked_at: now, history: [Event { at: now, step: :asked }] }
}

// Every change of stage goes through this. The history gets a line for each of the steps.
pub fn Request.move_to(edit self, take stage: Stage, steps: [Step], now: Moment) {
  @stage = stage
  @history += steps.map(step => Event { at: now, step })
}

pub fn Request.check_open(self) {
  claim succeeds == @stage.is_open()

  match @stage {
    :searching | :offered(_) | :revising => {}
    :accepted(_) => fail calls.invalid("The fee for this request has already been accepted.")
    :withdrawn => fail calls.invalid("This request has been withdrawn.")
    :closed(_) => fail calls.invalid("This request has been closed.")
  }
}

pub fn Request.accepted_order(self) -> Order {
  @stage.order() else fail calls.invalid("The requester hasn't accepted a fee.")
}

pub fn Request.order_on_books(self) -> Order {
  order = @accepted_order()
  if order.predates_books {
    fail calls.invalid("This request was complete before the desk kept books.")
  }

  order
}

pub fn Request.next_estimate(self, rates: Rates, limit: DepositLimit, lines: [Line]) -> Estimate {
  Estimate { version: @estimates_sent + 1, rates, lines, deposit_limit: limit }
}

pub fn Request.offer(edit self, rates: Rates, limit: DepositLimit, lines: [Line], now: Moment) {
  @check_open()
  if @stage is :offered(_) { fail calls.invalid("This estimate has already been sent.") }
  if lines.is_empty() { fail calls.invalid("List at least one document first.") }

  estimate = @next_estimate(rates, limit, lines)
  @estimates_sent = estimate.version
  @move_to(:offered(estimate), [:estimated(estimate.version)], now)
}

pub fn Request.take_back_estimate(edit self, now: Moment) {
  if @stage is :offered(_) { @move_to(:revising, [:taken_back], now) }
}

pub fn Request.accept(
  edit self,
  seen_version: Int,
  ticked_ids: [Text],
  released_ids: [Text],
  now: Moment,
) {
  // Refusing everything would keep every rule, so this says exactly when it goes through.
  claim succeeds
    == (old @stage is :offered(offer)
      and offer.version == seen_version
      and ticked_ids.size > 0
      and every id in ticked_ids {
        any line in offer.lines { line.document_id == id }
      })

  // Nobody is made to pay for a document that they didn't tick.
  claim if succeeds {
    @stage is :accepted(made) and every item in made.items { ticked_ids.has(item.line.document_id) }
  }

  // Nor is one that they did tick left out.
  claim if succeeds {
    @stage is :accepted(made) and every id in ticked_ids { made.has_outcome(id, :pending) }
  }

  claim identical(self, Request { ..old self, stage: @stage, history: @history })
  claim if succeeds {
    old @stage is :offered(offer)
      and @stage is :accepted(made)
      and is_made_from(made, offer, released_ids)
  }

  estimate = @estimate_on_offer(seen_version)
  if ticked_ids.is_empty() {
    fail calls.invalid("Tick at least one document, or withdraw the request.")
  }

  offered_ids = Set.of(estimate.document_ids())
  if not ticked_ids.all(id => offered_ids.has(id)) {
    fail calls.invalid("One of those documents isn't in this estimate.")
  }

  items = estimate.price_ticked(ticked_ids, released_ids)
  order = Order {
    version: estimate.version,
    rates: estimate.rates,
    accepted_fee: fee_for(items),
    items,
    deposit_limit: estimate.deposit_limit,
  }

  @move_to(:accepted(order), [:accepted(order.fee())], now)
}

// What the rules need to know of a new order.
spec fn is_made_from(order: Order, estimate: Estimate, released_ids: [Text]) -> Bool {
  opaque
  Estimate { version, rates, lines, deposit_limit } = estimate
  items = order.items
  identical(order, Order { version, rates, accepted_fee: order.accepted_fee, items, deposit_limit })
    and order.accepted_fee == order.fee()
    and items.size > 0
    and (if lines.all_distinct(line => line.document_id) {
      items.map(item => item.line).all_distinct(line => line.document_id)
    })
    and every item in items {
      is_released = released_ids.has(item.line.document_id)
      lines.has(item.line)
        and item.outcome is :pending
        and item.copied_pages is none
        and item.charge == rates.charge(item.line.pages, item.line.review_minutes, is_released)
        and item.review == if is_released { :already_released } else { :charged }
    }
}

fn Request.estimate_on_offer(self, seen_version: Int) -> Estimate {
  @check_open()
  match @stage {
    :offered(estimate) if estimate.version == seen_version => estimate
    :searching => fail calls.invalid("There's no estimate yet.")
    else => fail calls.invalid(
      "The clerk has changed this estimate since you saw it, so nothing was accepted."
    )
  }
}

pub fn Request.withdraw(edit self, now: Moment) {
  @check_open()
  @move_to(:withdrawn, [:withdrawn], now)
}

pub fn Request.close(edit self, reason: Reason, now: Moment) {
  @check_open()
  @move_to(:closed(reason), [:closed], now)
}
