// What the claims mean by a quote's rows. Together, these leave only one list that they can be.

part of rows

// For every product, the rows have as many units as the quote does, and charge the same for them.
pub spec fn account_for(rows: [Row], items: [Item]) -> Bool {
  every sku: Text, list_price: Int { account_for_product(rows, items, sku, list_price) }
}

spec fn account_for_product(rows: [Row], items: [Item], sku: Text, list_price: Int) -> Bool {
  own_rows = rows.filter(row => row.sku == sku and row.list_price == list_price)
  own_items = items.filter(item => is_product(item.line, sku, list_price))
  own_rows.sum(row => row.quantity) == own_items.size
    and own_rows.sum(row => row.quantity * row.price) == own_items.sum(item => item.price)
}

spec fn is_product(line: Line, sku: Text, list_price: Int) -> Bool {
  line.sku == sku and line.price == list_price
}

// They're sorted by product. Any two of one product are a cent apart, so there can't be a third.
pub spec fn are_in_row_order(rows: [Row]) -> Bool {
  every i, row in rows {
    every j in 0..i {
      is_before(rows[j], row.sku, row.list_price)
        or (rows[j].sku == row.sku
          and rows[j].list_price == row.list_price
          and rows[j].price + 1 == row.price)
    }
  }
}

spec fn is_before(row: Row, sku: Text, list_price: Int) -> Bool {
  row.sku < sku or (row.sku == sku and row.list_price < list_price)
}

pub spec fn rows_are_in_range(rows: [Row]) -> Bool {
  every row in rows { row.quantity > 0 and 0 <= row.price <= row.list_price }
}
