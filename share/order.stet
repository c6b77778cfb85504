// The part of an estimate that a requester accepted.
import ./estimate { Item, fee_for }
import ./pricing { Rates }

pub data Order { version: Int, rates: Rates, items: List<Item> }

pub fn Order.fee(self) -> Int { fee_for(@items) }
