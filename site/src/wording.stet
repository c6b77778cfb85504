// How amounts are written on every screen.
import locale
import ../../share/books { Kind }

pub fn dollars(cents: Int) -> Text { locale.money_minor(cents, "USD") }

pub fn pages(count: Int) -> Text { count.with_noun("page", "pages") }
pub fn minutes(count: Int) -> Text { count.with_noun("minute", "minutes") }

pub table kind_name(kind: Kind) -> Str {
  :payment    => "Payment"
  :refund     => "Refund"
  :void(_, _) => "Void"
}
