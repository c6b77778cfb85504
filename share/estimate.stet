// An estimate as it was sent, and what any part of it costs.
import fields
import json { Json }
import ./pricing { Charge, CopiedPages, DepositLimit, Minutes, Pages, Rates }

// A copy of what the catalog said about a document, so that no later edit can change a price.
pub data Line { document_id: Text, title: Text, pages: Pages, review_minutes: Minutes }

pub fn has_no_repeats(lines: [Line]) -> Bool {
  claim result == lines.all_distinct(line => line.document_id)

  var seen = Set<Text>()
  for at, line in lines {
    invariant every id: Text {
      seen.has(id) == any i in 0..at { lines[i].document_id == id }
    }

    invariant lines[..at].all_distinct(it => it.document_id)

    if seen.has(line.document_id) { return false }
    seen.add(line.document_id)
  }

  true
}

// A request's first estimate is version 1. One from before the desk took deposits has no limit.
pub data Estimate {
  version: Int,
  rates: Rates,
  lines: List<Line>,
  deposit_limit: DepositLimit? = none,
}

pub Estimate is Json

// Whether a document's review is charged, and if it isn't, why not.
pub type Review = charged | already_released | waived

pub type Outcome = pending | released | withheld(reason: Text)

// A line with its price. Its outcome is pending until it's accepted and a clerk deals with it.
pub data Item {
  line: Line,
  charge: Charge,
  review: Review,
  outcome: Outcome = :pending,
  copied_pages: CopiedPages? = none,  // The latest count. The line keeps the estimated pages.
}

pub Item is fields.Fields

// The pages that its copying charge pays for. That's fewer than its count if the count would have
// raised the charge.
pub fn Item.charged_pages(self, rates: Rates) -> Int {
  per_page = rates.per_page.units
  if per_page == 0 { @copied_pages else @line.pages } else { @charge.copying / per_page }
}

pub fn Estimate.document_ids(self) -> List<Text> { @lines.map(line => copy line.document_id) }

// An estimate saves no prices, since a document may be released between its sending and its
// acceptance. `released_ids` has those that have been by now.
pub fn Estimate.price(self, line: Line, released_ids: [Text]) -> Item {
  is_released = released_ids.has(line.document_id)
  Item {
    line,
    charge: @rates.charge(line.pages, line.review_minutes, is_released),
    review: if is_released { :already_released } else { :charged },
  }
}

pub fn Estimate.price_ticked(self, ticked_ids: [Text], released_ids: [Text]) -> List<Item> {
  claim result.map(item => item.line) == @lines.filter(line => ticked_ids.has(line.document_id))
  claim every line in @lines {
    if ticked_ids.has(line.document_id) {
      any item in result { item.line == line }
    }
  }

  claim if @lines.all_distinct(line => line.document_id) {
    result.all_distinct(item => item.line.document_id)
  }

  claim every item in result {
    @lines.has(item.line)
      and ticked_ids.has(item.line.document_id)
      and item.outcome is :pending
      and item.copied_pages is none
      and item.review
        == (if released_ids.has(item.line.document_id) { :already_released } else { :charged })
      and item.charge == @rates.charge(
        item.line.pages,
        item.line.review_minutes,
        released_ids.has(item.line.document_id),
      )
  }

  ticked = @lines.filter(line => ticked_ids.has(line.document_id))
  ticked.map(line => @price(line, released_ids))
}

pub fn fee_for(items: [Item]) -> Int { items.sum(item => item.charge.total()) }

// What has to be paid before any of these is released.
pub fn deposit_for(items: [Item], limit: DepositLimit?) -> Int {
  review = items.sum(item => item.charge.review)
  if limit is some(most) and review > most.units { review } else { 0 }
}
