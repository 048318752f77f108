// Gets a cart's lines ready to price. Pricing only takes ReadyLines, which only this module makes,
// so neither the order of a cart's lines nor that of their tags can affect it.

part proofs/ready

import ./cart { Line, are_alike, are_all_units_of, worth }
import ./ledger { Unit }

// These have their tags tidied, and are sorted by rank. Each has a unit, so the limit on units
// bounds the work for each line too.
pub type ReadyLines { pub readonly lines: List<Line> }
  claim @lines.all(line => line.price >= 0 and line.quantity >= 1)
  claim worth(@lines) <= Int.max_value() and are_sorted_by_product(@lines)

// A cart's ready lines, and the position in the cart that each came from. The positions do depend
// on the cart's order, so they're kept where pricing can't see them.
pub type Prepared {
  pub readonly ready: ReadyLines,
  pub readonly tidied: ProofOnly<List<Line>>,
  origins: List<Size>,
}
  claim are_origins(@origins, @ready.lines, @tidied)

pub fn prepare(lines: [Line]) -> Prepared {
  proved require lines.all(line => line.price >= 0 and line.quantity >= 0)
  proved require worth(lines) <= Int.max_value()
  claim result.tidied == tidy(lines) and result.ready.lines == lines_to_price(tidy(lines))
  claim worth(result.ready.lines) == worth(lines)
  claim result.ready.lines.sum(line => line.quantity) == lines.sum(line => line.quantity)

  tidied = tidy(lines)
  origins = origins_of(tidied)
  sorted = origins.map(at => tidied[at])
  proof sorting_keeps_the_units(tidied)
  Prepared { ready: ReadyLines { lines: sorted }, tidied: proof_only(tidied), origins }
}

// Returns the units of the ready lines, with each naming its line in the cart.
pub fn Prepared.name_origins(self, units: [Unit]) -> List<Unit> {
  proved require are_all_units_of(units, @ready.lines)
  claim are_all_units_of(result, @tidied)
  claim result.size == units.size and every at, unit in result {
    unit == Unit { ..units[at], line: unit.line }
      and @tidied[unit.line] == @ready.lines[units[at].line]
  }

  units.map(unit => Unit { ..unit, line: @origins[unit.line] })
}

// Returns the lines with their tags sorted, and each listed once. Other modules only use this in
// claims.
pub fn tidy(lines: [Line]) -> List<Line> {
  claim are_alike(result, lines) and worth(result) == worth(lines)
  claim result.sum(line => line.quantity) == lines.sum(line => line.quantity)

  lines.map(line => with_tidy_tags(line))
}

fn with_tidy_tags(line: Line) -> Line {
  claim result.is_like(line) and result.tags.strictly_sorted((a, b) => a < b)

  var tags = line.tags.sorted()
  tags.dedup()
  Line { ..line, tags }
}

// Tidy lines are priced in this order, which settles ties between their units. The quantity is
// compared last, so that splitting a line doesn't change the order of the units.
fn rank(line: Line) -> (Str, Int, Int, [Text], Int) {
  (line.sku, line.price, line.tags.size, line.tags, line.quantity)
}

// Returns the positions of the tidy lines that have any units, in the order of their ranks.
fn origins_of(lines: [Line]) -> List<Size> {
  proved require lines.all(line => line.quantity >= 0)
  claim are_origins(result, lines_to_price(lines), lines)

  positions = sorted_positions(lines)
  origins = positions.filter(at => lines[at].quantity > 0)
  prove origins.map(at => lines[at])
    == positions.map(at => lines[at]).filter(line => line.quantity > 0)
  origins
}

// Returns the position that each of the sorted lines had before sorting.
fn sorted_positions(lines: [Line]) -> List<Size> {
  claim are_origins(result, in_order(lines), lines)

  var positions: List<Size> = List.filled_by(lines.size, at => at)
  spec unsorted = positions
  positions.sort_with((a, b) => rank(lines[a]) < rank(lines[b]))
  prove positions.all_distinct(at => at) and every at in positions { at < lines.size }
  spec moved = positions.map(at => lines[at])
  prove unsorted.map(at => lines[at]) == lines
  prove is_permutation(moved, lines)
  prove moved.sorted((a, b) => rank(a) < rank(b))
  proof one_sorted_order(moved, lines)
  prove every at in 0..lines.size { unsorted[at] == at and positions.has(at) }
  positions
}
