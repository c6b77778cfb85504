// How amounts are written on every screen.
import locale

pub fn dollars(cents: Int) -> Text { locale.money_minor(cents, "USD") }
