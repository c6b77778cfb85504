// The money that has changed hands at the counter for an order.

pub table Method | label: Str {
  cash           | "Cash"
  check          | "Check"
  card           | "Card"
}

pub type Kind = payment

// `cents` is what this adds to the till. `clerk` is a name, as the receipt shows it.
pub data BookEntry { at: Moment, clerk: Text, kind: Kind, method: Method, cents: Int }

// What a clerk decides on when they make an entry. The count tells if what's paid has changed and
// changed back.
pub data Standing { fee: Int, paid: Int, entry_count: Int }
