// Groups a quote's units into rows of quantity and price, as an invoice lists them.

import ./cart { Line }
import ./ledger { Cents, Unit }

// Some units of one product, which is a SKU at one list price. The shopper pays `price` for each.
pub data Row { sku: Text, list_price: Cents, quantity: Int, price: Int }

// The lines are sorted and the units are in their order, so each product's units are together.
pub fn rows_of(units: [Unit], lines: [Line]) -> List<Row> {
  var rows = List<Row>(), start: Size = 0
  while start < units.size {
    end = product_end(start, units, lines)
    paid = units[start..end].sum(unit => unit.price)
    rows.append(average(lines[units[start].line], end - start, paid))
    start = end
  }

  rows
}

// Returns the position of the first unit after `start` that's of another product.
fn product_end(start: Size, units: [Unit], lines: [Line]) -> Size {
  first = lines[units[start].line]
  for at in start + 1..units.size {
    line = lines[units[at].line]
    if line.price != first.price or line.sku != first.sku { return at }
  }

  units.size
}

// Returns one row at the average price, if that's a whole number of cents. A rounded one wouldn't
// add up to what's paid, so otherwise a second row has the units that pay the odd cents.
fn average(line: Line, quantity: Int, paid: Cents) -> List<Row> {
  odd_cents = paid % quantity
  row = Row { sku: line.sku, list_price: line.price, quantity, price: paid / quantity }
  if odd_cents == 0 { return [row] }

  [
    Row { ..row, quantity: quantity - odd_cents },
    Row { ..row, quantity: odd_cents, price: row.price + 1 },
  ]
}
