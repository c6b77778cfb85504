// How amounts are written on every screen.
import locale
import ../../share/books { Kind }

pub fn dollars(cents: Int) -> Text { locale.money_minor(cents, "USD") }

// Counts have no upper limit, so their sum may not fit an Int.
pub fn pages(count: i128) -> Text {
  if count == 1 { "1 page" } else { "{count} pages".with_commas() }
}

pub fn minutes(count: Int) -> Text { count.with_noun("minute", "minutes") }

pub table kind_name(kind: Kind) -> Str {
  :payment    => "Payment"
  :refund     => "Refund"
  :void(_, _) => "Void"
}
