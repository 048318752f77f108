// A shopper's cart, and how its lines become individual units.

part meanings/cart

import ./ledger { Ledger, Unit }

// Several lines may have the same SKU. The price of one unit is in cents, and the tags are whatever
// the caller's catalog says about the product, such as its category and its brand. Their order and
// their repeats mean nothing.
pub data Line { sku: Text, price: Int, tags: List<Text> = [], quantity: Int = 1 }

pub data Cart {
  lines: List<Line>,
  now: Moment,
  coupons: List<Text> = [],        // The codes as the shopper typed them.
  customer_tags: List<Text> = [],  // What the caller knows of the shopper, such as "member".
}

pub type CartError =
  | negative_price(Size)  // This holds the line's position, and so does the next.
  | negative_quantity(Size)
  | too_many_units(Int)  // This holds the limit.
  | too_expensive

CartError is Shown {
  fn text(self) -> Text {
    match self {
      :negative_price(line) => "the line at index {line} has a negative price"
      :negative_quantity(line) => "the line at index {line} has a negative quantity"
      :too_many_units(limit) => "the cart has more units than the limit of {limit}"
      :too_expensive => "the cart's subtotal doesn't fit in 64 bits"
    }
  }
}

pub fn check_lines(lines: [Line], max_units: Int) fails CartError {
  claim succeeds == are_acceptable(lines, max_units)

  if lines.find_where(line => line.price < 0) is some(at) { fail :negative_price(at) }
  if lines.find_where(line => line.quantity < 0) is some(at) { fail :negative_quantity(at) }
  if lines.sum(line => i128(line.quantity)) > max_units { fail :too_many_units(max_units) }

  // The quantities add up to an Int, so this sum fits.
  proof worth_is_bounded(lines)
  if lines.sum(line => i128(line.price) * line.quantity) > Int.max_value() { fail :too_expensive }
}

pub spec fn are_in_line_order(units: [Unit]) -> Bool {
  every i, unit in units {
    every j in 0..i { units[j].line <= unit.line }
  }
}

// Starts a ledger that has every unit of these lines at its list price.
pub fn open_ledger(lines: [Line]) -> Ledger {
  proved require lines.all(line => line.price >= 0 and line.quantity >= 0)
  proved require worth(lines) <= Int.max_value()
  claim result.units.size == lines.sum(line => line.quantity)
  claim result.units.sum(unit => unit.list_price) == worth(lines)
  claim result.discounts.is_empty() and are_all_units_of(result.units, lines)
  claim are_in_line_order(result.units)

  var units = List<Unit>()
  for at, line in lines {
    invariant are_all_units_of(units, lines[..at]) and are_in_line_order(units)

    // The ledger needs this total to fit, and the prover is slow to find it.
    invariant units.sum(unit => unit.list_price) == worth(lines[..at])

    units.grow_by(line.quantity, Unit { line: at, list_price: line.price, price: line.price })
  }

  Ledger(units)
}

proof fn worth_is_bounded(lines: [Line]) {
  require lines.all(line => line.price >= 0 and line.quantity >= 0)
  claim 0 <= worth(lines) <= Int.max_value() * lines.sum(line => line.quantity)
}
