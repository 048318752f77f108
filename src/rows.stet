// Groups a quote's units into rows of quantity and price, as an invoice lists them.

part meanings/rows, proofs/rows

import ./cart { Line, are_in_line_order, are_units_of }
import ./ledger { Cents, Unit, prices_are_in_range }
import ./meanings/terms { Item, items_of }
import ./ready { are_sorted_by_product }

// Some units of one product, which is a SKU at one list price. The shopper pays `price` for each.
pub data Row { sku: Text, list_price: Cents, quantity: Int, price: Int }

// The lines are sorted and the units are in their order, so each product's units are together.
pub fn rows_of(units: [Unit], lines: [Line]) -> List<Row> {
  proved require are_units_of(units, lines) and are_in_line_order(units)
  proved require are_sorted_by_product(lines) and prices_are_in_range(units)
  proved require units.sum(unit => unit.list_price) <= Int.max_value()
  claim account_for(result, items_of(units, lines))
    and are_in_row_order(result)
    and rows_are_in_range(result)
  claim result.sum(row => row.quantity * row.price) == units.sum(unit => unit.price)

  spec items = items_of(units, lines)
  var rows = List<Row>(), start: Size = 0
  while start < units.size {
    // The rows so far are just those of the units before `start`.
    invariant start <= units.size and account_for(rows, items[..start])
    invariant rows.sum(row => row.quantity * row.price) == units[..start].sum(unit => unit.price)

    // They stay in order, since each product that's left comes after all of theirs.
    invariant are_in_row_order(rows) and rows_are_in_range(rows)
    invariant start == units.size or every row in rows {
      is_before(row, items[start].line.sku, items[start].line.price)
    }

    decreases units.size - start

    end = product_end(start, units, lines)
    line = lines[units[start].line]
    proof a_run_fits(units, start, end)
    added = average(line, units[start..end])
    proof one_more_product(rows, added, items[..start], items[start..end], line)
    rows.append(added)
    start = end
  }

  rows
}

// Returns the position of the first unit after `start` that's of another product.
fn product_end(start: Size, units: [Unit], lines: [Line]) -> Size {
  proved require start < units.size and are_units_of(units, lines)
  spec product = lines[units[start].line]
  claim start < result <= units.size
  claim every at in start..result {
    is_product(lines[units[at].line], product.sku, product.price)
  }

  claim result == units.size
    or not is_product(lines[units[result].line], product.sku, product.price)

  first = lines[units[start].line]
  for at in start + 1..units.size {
    line = lines[units[at].line]
    if line.price != first.price or line.sku != first.sku { return at }
  }

  units.size
}

// Returns one row at the average price, if that's a whole number of cents. A rounded one wouldn't
// add up to what's paid, so otherwise a second row has the units that pay the odd cents.
fn average(line: Line, units: [Unit]) -> List<Row> {
  proved require every unit in units { 0 <= unit.price <= line.price }
  proved require units.size > 0 and units.sum(unit => unit.price) <= Int.max_value()
  claim every row in result { row.sku == line.sku and row.list_price == line.price }
  claim result.sum(row => row.quantity) == units.size
  claim result.sum(row => row.quantity * row.price) == units.sum(unit => unit.price)
  claim are_in_row_order(result) and rows_are_in_range(result)

  quantity = units.size
  paid = units.sum(unit => unit.price)
  odd_cents = paid % quantity
  row = Row { sku: line.sku, list_price: line.price, quantity, price: paid / quantity }
  if odd_cents == 0 { return [row] }

  [
    Row { ..row, quantity: quantity - odd_cents },
    Row { ..row, quantity: odd_cents, price: row.price + 1 },
  ]
}
