// What a document costs. The page shows a fee with the same code that the server charges it with.
import json { Json }

pub type Cents = Int where it >= 0
pub type Dollars = Decimal(2)

// The upper limits catch a slip of the keyboard, and keep every charge far from overflowing.
pub type Rate = Dollars where 0 <= it.units <= 100_000, "Enter an amount from 0 to 1,000."
pub type Pages = Int where 1 <= it <= 100_000, "Enter from 1 to 100,000 pages."
pub type Minutes = Int where 0 <= it <= 100_000, "Enter from 0 to 100,000 minutes."

// A count never raises a charge, so it needs no upper limit.
pub type CopiedPages = Int where it >= 1, "Enter a whole number of pages, from 1 up."

pub type DepositLimit = Dollars
  where 0 <= it.units <= 10_000_000, "Enter an amount from 0 to 100,000."

pub data Rates { per_page: Rate, per_hour: Rate }
pub Rates is Json

pub data Charge { copying: Cents, review: Cents }

pub fn Charge.total(self) -> Int { @copying + @review }

pub fn Rates.copying(self, pages: Pages) -> Cents { @per_page.units * pages }

pub fn Rates.charge(self, pages: Pages, review_minutes: Minutes, is_released: Bool) -> Charge {
  claim result.copying == pages * @per_page.units
  claim if is_released { result.review == 0 }

  // A fraction of a cent goes to the requester, and nothing more than that is lost.
  spec sixtieths = review_minutes * @per_hour.units
  claim if not is_released { sixtieths - 60 < result.review * 60 <= sixtieths }

  Charge {
    copying: @copying(pages),
    review: if is_released { 0 } else { @per_hour.units * review_minutes / 60 },
  }
}

// A requester's screen may not know of a release yet. That never has them pay more than it showed.
pub proof fn a_release_never_raises_a_price(rates: Rates, pages: Pages, minutes: Minutes) {
  claim rates.charge(pages, minutes, is_released: true).total()
    <= rates.charge(pages, minutes, is_released: false).total()
}
