// The part of an estimate that a requester accepted.
import bytes { Bytes }
import ./books { BookEntry, Standing }
import ./estimate { Item, Outcome, deposit_for, fee_for }
import ./pricing { Charge, CopiedPages, DepositLimit, Rates }

// `accepted_fee` is what the items came to on the day. They may have come down since.
pub data Order {
  version: Int,
  rates: Rates,
  accepted_fee: Int,
  items: List<Item>,
  deposit_limit: DepositLimit? = none,
  entries: List<BookEntry> = [],
  is_collected: Bool = false,

  // It was complete before the desk kept books, so it owes nothing and takes no entries.
  predates_books: Bool = false,
}

pub Order is Bytes {
  version = 2

  fn upgrade(take saved: OrderV1) -> Order {
    predates_books = saved.items.all(item => item.outcome is not :pending)
    Order {
      version: saved.version,
      rates: saved.rates,
      accepted_fee: saved.accepted_fee,
      items: saved.items,
      predates_books,
    }
  }
}

// An order as it was saved before the desk kept books.
data OrderV1 { version: Int, rates: Rates, accepted_fee: Int, items: List<Item> }
pub OrderV1 is Bytes

pub fn Order.fee(self) -> Int {
  // The rule that a fee never rises calls this too, so only this claim would notice a slip here.
  claim result == @items.sum(amount)

  fee_for(@items)
}

pub fn Order.paid(self) -> Int { @entries.sum(entry => entry.cents) }

pub fn Order.due(self) -> Int {
  if @predates_books { 0 } else { max(@fee() - @paid(), 0) }
}

// What's due for the documents that have already gone out.
pub fn Order.debt(self) -> Int {
  // Nobody is said to owe more than is due, and no document goes out unpaid without showing here.
  claim 0 <= result <= @due()
  claim @predates_books or every item in @items {
    item.outcome is not :released or amount(item) <= @paid() + result
  }

  if @predates_books { return 0 }
  max(fee_for(@items.filter(item => item.outcome is :released)) - @paid(), 0)
}

pub fn Order.overpaid(self) -> Int { max(@paid() - @fee(), 0) }

pub fn Order.deposit(self) -> Int { deposit_for(@items, @deposit_limit) }

// How much more has to be paid before a pending document can be released.
pub fn Order.deposit_due(self) -> Int {
  if @has_pending() { max(@deposit() - @paid(), 0) } else { 0 }
}

pub fn Order.is_voided(self, position: Int) -> Bool {
  @entries.any(entry => entry.kind is :void(voided, _) and voided == position)
}

pub fn Order.standing(self) -> Standing {
  Standing { fee: @fee(), paid: @paid(), entry_count: @entries.size }
}

// Whether this has the same documents as an earlier order, and no charge that's higher.
pub spec fn Order.is_no_dearer_than(self, earlier: Order) -> Bool {
  @items.size == earlier.items.size and every i in 0..@items.size {
    @items[i].line == earlier.items[i].line
      and @items[i].charge.copying <= earlier.items[i].charge.copying
      and @items[i].charge.review <= earlier.items[i].charge.review
  }
}

// If no item costs more than it did, then neither do all of them together.
pub proof fn no_higher_in_sum(later: [Item], earlier: [Item]) {
  require later.size == earlier.size
  require every i in 0..later.size { amount(later[i]) <= amount(earlier[i]) }
  claim later.sum(amount) <= earlier.sum(amount)

  if later.size > 0 {
    no_higher_in_sum(later[..later.size - 1], earlier[..later.size - 1])
  }
}

spec fn amount(item: Item) -> Int { item.charge.copying + item.charge.review }

pub fn Order.has_pending(self) -> Bool { @items.any(item => item.outcome is :pending) }

pub fn Order.has_copies_to_collect(self) -> Bool {
  not @predates_books and not @is_collected and @items.any(item => item.outcome is :released)
}

pub fn Order.item(self, document_id: Str) -> Item? {
  @items.first_where(item => item.line.document_id == document_id)
}

pub fn Order.has_outcome(self, document_id: Str, outcome: Outcome) -> Bool {
  @items.any(item => item.line.document_id == document_id and item.outcome == outcome)
}

// Whether this is an earlier order with these of its pending documents released, and no other
// change.
pub spec fn Order.is_release_of(self, earlier: Order, document_ids: [Text]) -> Bool {
  identical(self, Order { ..earlier, items: @items })
    and @items.size == earlier.items.size
    and every i in 0..@items.size {
      was = earlier.items[i]
      goes_out = was.outcome is :pending and document_ids.has(was.line.document_id)
      @items[i].line == was.line
        and @items[i].charge == was.charge
        and @items[i].review == was.review
        and @items[i].copied_pages == was.copied_pages
        and if goes_out { @items[i].outcome is :released } else { @items[i].outcome == was.outcome }
    }
}

pub fn Order.with_released(self, document_ids: [Text]) -> Order {
  claim result.is_release_of(self, document_ids)

  @with_settled(
    item => document_ids.has(item.line.document_id),
    item => Item { ..item, outcome: :released },
  )
}

pub fn Order.with_withheld(self, document_id: Text, reason: Text) -> Order {
  claim result.is_no_dearer_than(self)
  claim every i, item in @items {
    if item.line.document_id == document_id and item.outcome is :pending {
      result.items[i].outcome == :withheld(reason) and result.items[i].charge.total() == 0
    } else {
      result.items[i] == item
    }
  }

  @with_settled(item => item.line.document_id == document_id, item => withheld(item, reason))
}

// Whether this is an earlier order with its pending documents withheld, and no other change.
pub spec fn Order.is_rest_withheld(self, earlier: Order, reason: Text) -> Bool {
  identical(self, Order { ..earlier, items: @items })
    and @is_no_dearer_than(earlier)
    and every i in 0..@items.size {
      if earlier.items[i].outcome is :pending {
        @items[i].outcome == :withheld(reason)
          and @items[i].charge == Charge { copying: 0, review: 0 }
      } else {
        @items[i] == earlier.items[i]
      }
    }
}

pub fn Order.with_rest_withheld(self, reason: Text) -> Order {
  claim result.is_rest_withheld(self, reason)

  @with_settled(_ => true, item => withheld(item, reason))
}

fn withheld(item: Item, reason: Text) -> Item {
  Item { ..item, charge: Charge { copying: 0, review: 0 }, outcome: :withheld(reason) }
}

pub fn Order.with_review_waived(self, document_id: Text) -> Order {
  claim result.is_no_dearer_than(self)
  claim every i, item in @items {
    if item.line.document_id == document_id {
      result.items[i].charge == Charge { copying: item.charge.copying, review: 0 }
    } else {
      result.items[i] == item
    }
  }

  @with_changed(
    item => item.line.document_id == document_id,
    item => Item { ..item, charge: Charge { ..item.charge, review: 0 }, review: :waived },
  )
}

// Whether this is an earlier order with one document counted, and no other change.
pub spec fn Order.is_count_of(self, earlier: Order, document_id: Text, count: Int) -> Bool {
  identical(self, Order { ..earlier, items: @items })
    and @items.size == earlier.items.size
    and every i in 0..@items.size {
      (was, item) = (earlier.items[i], @items[i])
      if was.line.document_id == document_id {
        item == Item { ..was, charge: item.charge, copied_pages: item.copied_pages }
          and item.copied_pages == count
          and item.charge.copying == min(count * earlier.rates.per_page.units, was.charge.copying)
          and item.charge.review == was.charge.review
      } else {
        item == was
      }
    }
}

// An accepted charge never rises, so a count that would raise one is recorded and leaves it as it
// is.
pub fn Order.with_count(self, document_id: Text, count: CopiedPages) -> Order {
  claim result.is_no_dearer_than(self)
  claim result.is_count_of(self, document_id, count)

  by_count = i128(count) * @rates.per_page.units
  @with_changed(
    item => item.line.document_id == document_id,
    item => Item {
      ..item,
      charge: Charge { ..item.charge, copying: Int(min(by_count, i128(item.charge.copying))) },
      copied_pages: count,
    },
  )
}

// An item that has already been released or withheld stays as it is.
fn Order.with_settled(self, is_chosen: fn(Item) -> Bool, settle: fn(Item) -> Item) -> Order {
  @with_changed(item => item.outcome is :pending and is_chosen(item), settle)
}

fn Order.with_changed(self, is_chosen: fn(Item) -> Bool, change: fn(Item) -> Item) -> Order {
  items = @items.map(item => if is_chosen(item) { change(item) } else { copy item })
  Order { ..self, items }
}
