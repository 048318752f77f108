// A shopper's cart, and how its lines become individual units.

import ./ledger { Ledger, Unit }

// Several lines may have the same SKU. The price of one unit is in cents, and the tags are whatever
// the caller's catalog says about the product, such as its category and its brand. Their order and
// their repeats mean nothing.
pub data Line { sku: Text, price: Int, tags: List<Text> = [], quantity: Int = 1 }

// Tidy lines are priced in this order, which settles ties between their units. The quantity is
// compared last, so that splitting a line doesn't change the order of the units.
fn Line.rank(self) -> (Str, Int, Int, [Text], Int) { (@sku, @price, @tags.size, @tags, @quantity) }

pub data Cart {
  lines: List<Line>,
  now: Moment,
  coupons: List<Text> = [],        // The codes as the shopper typed them.
  customer_tags: List<Text> = [],  // What the caller knows of the shopper, such as "member".
}

pub type CartError =
  | negative_price(Size)  // This holds the line's position, and so does the next.
  | negative_quantity(Size)
  | too_many_units(Int)  // This holds the limit.
  | too_expensive

CartError is Shown {
  fn text(self) -> Text {
    match self {
      :negative_price(line) => "the line at index {line} has a negative price"
      :negative_quantity(line) => "the line at index {line} has a negative quantity"
      :too_many_units(limit) => "the cart has more units than the limit of {limit}"
      :too_expensive => "the cart's subtotal doesn't fit in 64 bits"
    }
  }
}

pub fn check_lines(lines: [Line], max_units: Int) fails CartError {
  claim succeeds == are_acceptable(lines, max_units)

  if lines.find_where(line => line.price < 0) is some(at) { fail :negative_price(at) }
  if lines.find_where(line => line.quantity < 0) is some(at) { fail :negative_quantity(at) }
  if lines.sum(line => i128(line.quantity)) > max_units { fail :too_many_units(max_units) }

  // The quantities add up to an Int, so this sum fits.
  proof worth_is_bounded(lines)
  if lines.sum(line => i128(line.price) * line.quantity) > Int.max_value() { fail :too_expensive }
}

pub spec fn are_acceptable(lines: [Line], max_units: Int) -> Bool {
  lines.all(line => line.price >= 0 and line.quantity >= 0)
    and lines.sum(line => line.quantity) <= max_units
    and worth(lines) <= Int.max_value()
}

pub spec fn worth(lines: [Line]) -> Int { lines.sum(line => line.price * line.quantity) }

// The lines only differ in the order of their tags, and in how often each is listed.
pub spec fn are_alike(lines: [Line], others: [Line]) -> Bool {
  lines.size == others.size and every at, line in lines { line.is_like(others[at]) }
}

spec fn Line.is_like(self, other: Line) -> Bool {
  @sku == other.sku
    and @price == other.price
    and @quantity == other.quantity
    and every tag: Text { @tags.has(tag) == other.tags.has(tag) }
}

// Each line has a unit, and the prices add up to an Int.
pub spec fn are_ready_to_price(lines: [Line]) -> Bool {
  lines.all(line => line.price >= 0 and line.quantity >= 1) and worth(lines) <= Int.max_value()
}

// Each unit names one of the lines, and has its list price.
pub spec fn are_units_of(units: [Unit], lines: [Line]) -> Bool {
  every unit in units {
    unit.line < lines.size and unit.list_price == lines[unit.line].price
  }
}

// Each line has as many units as its quantity.
pub spec fn are_all_units_of(units: [Unit], lines: [Line]) -> Bool {
  are_units_of(units, lines)
    and every at, line in lines { units.count(unit => unit.line == at) == line.quantity }
}

pub spec fn are_in_line_order(units: [Unit]) -> Bool {
  every i, unit in units {
    every j in 0..i { units[j].line <= unit.line }
  }
}

// Starts a ledger that has every unit of these lines at its list price.
pub fn open_ledger(lines: [Line]) -> Ledger {
  proved require lines.all(line => line.price >= 0 and line.quantity >= 0)
  proved require worth(lines) <= Int.max_value()
  claim result.units.size == lines.sum(line => line.quantity)
  claim result.units.sum(unit => unit.list_price) == worth(lines)
  claim result.discounts.is_empty() and are_all_units_of(result.units, lines)
  claim are_in_line_order(result.units)

  var units = List<Unit>()
  for at, line in lines {
    invariant are_all_units_of(units, lines[..at]) and are_in_line_order(units)

    // The ledger needs this total to fit, and the prover is slow to find it.
    invariant units.sum(unit => unit.list_price) == worth(lines[..at])

    units.grow_by(line.quantity, Unit { line: at, list_price: line.price, price: line.price })
  }

  Ledger(units)
}

pub spec fn are_sorted_by_product(lines: [Line]) -> Bool {
  every i, line in lines {
    every j in 0..i {
      lines[j].sku < line.sku or (lines[j].sku == line.sku and lines[j].price <= line.price)
    }
  }
}

// Returns the lines with their tags sorted, and each listed once.
pub fn tidy(lines: [Line]) -> List<Line> {
  claim are_alike(result, lines) and worth(result) == worth(lines)
  claim result.sum(line => line.quantity) == lines.sum(line => line.quantity)

  lines.map(line => line.tidied())
}

fn Line.tidied(self) -> Line {
  claim result.is_like(self) and result.tags.strictly_sorted((a, b) => a < b)

  var tags = @tags.sorted()
  tags.dedup()
  Line { ..self, tags }
}

fn in_order(lines: [Line]) -> List<Line> { lines.sorted_by(line => line.rank()) }

// Returns the lines that have any units, sorted.
pub fn lines_to_price(lines: [Line]) -> List<Line> {
  proved require lines.all(line => line.price >= 0 and line.quantity >= 0)
  claim result == in_order(lines).filter(line => line.quantity > 0)
  claim result.all(line => line.price >= 0 and line.quantity >= 1)
  claim worth(result) == worth(lines) and are_sorted_by_product(result)
  claim result.sum(line => line.quantity) == lines.sum(line => line.quantity)

  var sorted = in_order(lines)
  proof sorting_sorts_by_product(sorted)
  sorted.retain(line => line.quantity > 0)
  sorted
}

// Returns the position in the cart of each of those lines.
pub fn origins_of(lines: [Line]) -> List<Size> {
  proved require lines.all(line => line.quantity >= 0)
  claim are_origins(result, in_order(lines).filter(line => line.quantity > 0), lines)

  positions = sorted_positions(lines)
  origins = positions.filter(at => lines[at].quantity > 0)
  prove origins.map(at => lines[at])
    == positions.map(at => lines[at]).filter(line => line.quantity > 0)
  origins
}

// Returns the position that each of the sorted lines had before sorting.
fn sorted_positions(lines: [Line]) -> List<Size> {
  claim are_origins(result, in_order(lines), lines)

  var positions: List<Size> = List.filled_by(lines.size, at => at)
  spec unsorted = positions
  positions.sort_with((a, b) => lines[a].rank() < lines[b].rank())
  prove positions.all_distinct(at => at) and every at in positions { at < lines.size }
  spec moved = positions.map(at => lines[at])
  prove unsorted.map(at => lines[at]) == lines
  prove is_permutation(moved, lines)
  prove moved.sorted((a, b) => a.rank() < b.rank())
  proof one_sorted_order(moved, lines)
  prove every at in 0..lines.size { unsorted[at] == at and positions.has(at) }
  positions
}

// Each sorted line came from a different one of the lines, and none that has units is left out.
pub spec fn are_origins(origins: [Size], sorted: [Line], lines: [Line]) -> Bool {
  origins.size == sorted.size
    and origins.all_distinct(at => at)
    and (every i, at in origins { at < lines.size and lines[at] == sorted[i] })
    and every at in 0..lines.size {
      lines[at].quantity == 0 or any origin in origins { origin == at }
    }
}

// Returns the units of the sorted lines, with each naming its line in the cart.
pub fn name_origins(
  units: [Unit],
  origins: [Size],
  sorted: ProofOnly<List<Line>>,
  lines: ProofOnly<List<Line>>,
) -> List<Unit> {
  proved require are_origins(origins, sorted, lines) and are_all_units_of(units, sorted)
  claim are_all_units_of(result, lines)
  claim result.size == units.size and every at, unit in result {
    unit == Unit { ..units[at], line: unit.line } and lines[unit.line] == sorted[units[at].line]
  }

  units.map(unit => Unit { ..unit, line: origins[unit.line] })
}

pub proof fn tidying_forgets_the_listing(a: [Line], b: [Line]) {
  require are_alike(a, b)
  claim tidy(a) == tidy(b)

  prove every at, line in a { line.tidied() == b[at].tidied() } by {
    same_members_sorted(line.tidied().tags, b[at].tidied().tags, (x, y) => x < y)
  }
}

pub proof fn sorting_forgets_the_order(a: [Line], b: [Line]) {
  require is_permutation(a, b)
  claim in_order(a) == in_order(b)

  one_sorted_order(in_order(a), b)
}

proof fn one_sorted_order(a: [Line], b: [Line]) {
  require is_permutation(a, b), a.sorted((x, y) => x.rank() < y.rank())
  claim a == in_order(b)

  spec sorted = in_order(b)
  prove every i in 1..sorted.size {
    sorted[i - 1].rank() < sorted[i].rank() or identical(sorted[i - 1], sorted[i])
  } by {
    only_equal_lines_tie(sorted[i - 1], sorted[i])
  }

  permutation_sorted(a, sorted, (x, y) => x.rank() < y.rank())
}

proof fn sorting_sorts_by_product(lines: [Line]) {
  require lines.sorted((a, b) => a.rank() < b.rank())
  claim are_sorted_by_product(lines)
    and are_sorted_by_product(lines.filter(line => line.quantity > 0))
}

proof fn only_equal_lines_tie(a: Line, b: Line) {
  claim a.rank() < b.rank() or b.rank() < a.rank() or identical(a, b)
}

proof fn worth_is_bounded(lines: [Line]) {
  require lines.all(line => line.price >= 0 and line.quantity >= 0)
  claim 0 <= worth(lines) <= Int.max_value() * lines.sum(line => line.quantity)
}
