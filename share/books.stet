// The money that has changed hands at the counter for an order.
import fields

pub table Method | label: Str {
  cash           | "Cash"
  check          | "Check"
  card           | "Card"
}

// A void is an entry of its own, which takes back the cents of the one at `position`.
pub type Kind = payment | refund | void(position: Int, reason: Text)

// `cents` is what this adds to the till, so a refund's is negative. `clerk` is a name, as the
// receipt shows it.
pub data BookEntry { at: Moment, clerk: Text, kind: Kind, method: Method, cents: Int }
pub BookEntry is fields.Fields

// What a clerk decides on when they make an entry. The count tells if what's paid has changed and
// changed back.
pub data Standing { fee: Int, paid: Int, entry_count: Int }
