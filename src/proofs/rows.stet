// Why rows that are added one product at a time account for every unit.

part of rows

proof fn one_more_product(rows: [Row], added: [Row], items: [Item], run: [Item], product: Line) {
  require account_for(rows, items)
  require every item in run { is_product(item.line, product.sku, product.price) }
  require every row in added { row.sku == product.sku and row.list_price == product.price }
  require added.sum(row => row.quantity) == run.size
  require added.sum(row => row.quantity * row.price) == run.sum(item => item.price)
  claim account_for(rows + added, items + run)

  prove every sku: Text, list_price: Int {
    account_for_product(rows + added, items + run, sku, list_price)
  } by {
    prove account_for_product(rows, items, sku, list_price)
    prove account_for_product(added, run, sku, list_price) by {
      cases is_product(product, sku, list_price)
    }
  }
}

proof fn a_run_fits(units: [Unit], start: Int, end: Int) {
  require 0 <= start <= end <= units.size and prices_are_in_range(units)
  claim 0 <= units[start..end].sum(unit => unit.price) <= units.sum(unit => unit.list_price)
}
