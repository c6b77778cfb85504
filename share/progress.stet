// How far a request has come. All of this is for its requester to see.
import json { Json }
import ./estimate { Estimate }
import ./order { Order }

pub type Reason = Text
  where not it.is_blank() and it.char_count() <= 1_000, "Give a reason, in up to 1,000 characters."

pub type Stage =
  | searching
  | offered(Estimate)
  | revising  // The clerk has changed something, so the last estimate can't be accepted.
  | accepted(Order)
  | withdrawn
  | closed(Reason)

pub Stage is Json

// The trays on the clerk's desk. Every request is in one.
pub table Tray   | label: Str {
  to_estimate    | "To estimate"
  with_requester | "With requester"
  to_release     | "To release"
  at_counter     | "At the counter"
  finished       | "Finished"
}

// A stage in a word or two, for lists and badges.
pub table Status   | label: Str         | tray: Tray {
  searching        | "Searching"        | :to_estimate
  offered          | "Estimate ready"   | :with_requester
  revising         | "Being revised"    | :to_estimate
  deposit_due      | "Deposit due"      | :with_requester
  accepted         | "Accepted"         | :to_release
  payment_due      | "Payment due"      | :at_counter
  refund_due       | "Refund due"       | :at_counter
  ready_to_collect | "Ready to collect" | :at_counter
  complete         | "Complete"         | :finished
  withdrawn        | "Withdrawn"        | :finished
  closed           | "Closed"           | :finished
}

pub fn Stage.status(self) -> Status {
  match self {
    :searching => :searching
    :offered(_) => :offered
    :revising => :revising
    :accepted(order) => status_of(order)
    :withdrawn => :withdrawn
    :closed(_) => :closed
  }
}

fn status_of(order: Order) -> Status {
  claim if result.tray is :finished { order.predates_books or is_settled(order) }
  claim if result is :deposit_due { order.paid() < 0 or is_short_of_deposit(order) }

  if order.deposit_due() > 0 { return :deposit_due }
  if order.has_pending() { return :accepted }
  if order.due() > 0 { return :payment_due }
  if order.overpaid() > 0 { return :refund_due }
  if order.has_copies_to_collect() { :ready_to_collect } else { :complete }
}

// Neither side is owed money or copies.
spec fn is_settled(order: Order) -> Bool {
  opaque
  order.paid() == order.fee() and every item in order.items {
    item.outcome is :withheld(_) or (item.outcome is :released and order.is_collected)
  }
}

spec fn is_short_of_deposit(order: Order) -> Bool {
  opaque
  review = order.items.sum(item => item.charge.review)
  order.deposit_limit is some(limit) and review > limit.units and order.paid() < review
}

pub fn Stage.order(self) -> Order? {
  if self is :accepted(order) { order } else { none }
}

// The documents that the requester can see at this stage.
pub fn Stage.document_ids(self) -> List<Text> {
  match self {
    :offered(estimate) => estimate.document_ids()
    :accepted(order) => order.items.map(item => copy item.line.document_id)
    else => []
  }
}

// An open request can still be estimated, withdrawn or closed.
pub fn Stage.is_open(self) -> Bool { self is :searching | :offered(_) | :revising }

pub type Step =
  | asked
  | estimated(version: Int)
  | taken_back
  | accepted(fee: Int)
  | released(count: Int)
  | withheld(title: Text)
  | waived(title: Text)
  | withdrawn
  | closed
  | collected
  | counted(title: Text, pages: Int)

pub data Event { at: Moment, step: Step }
pub Event is Json
