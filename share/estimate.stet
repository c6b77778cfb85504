// An estimate as it was sent, and what any part of it costs.
import fields
import json { Json }
import ./pricing { Charge, Minutes, Pages, Rates }

// A copy of what the catalog said about a document, so that no later edit can change a price.
pub data Line { document_id: Text, title: Text, pages: Pages, review_minutes: Minutes }

// A request's first estimate is version 1.
pub data Estimate { version: Int, rates: Rates, lines: List<Line> }
pub Estimate is Json

// A line with its price.
pub data Item { line: Line, charge: Charge }
pub Item is fields.Fields

pub fn Estimate.document_ids(self) -> List<Text> { @lines.map(line => copy line.document_id) }

pub fn Estimate.price(self, line: Line) -> Item {
  Item { line, charge: @rates.charge(line.pages, line.review_minutes, is_released: false) }
}

pub fn Estimate.price_ticked(self, ticked_ids: [Text]) -> List<Item> {
  ticked = @lines.filter(line => ticked_ids.has(line.document_id))
  ticked.map(line => @price(line))
}

pub fn fee_for(items: [Item]) -> Int { items.sum(item => item.charge.total()) }
