fn line(price: Int, quantity: Int) -> Line { Line { sku: "tea", price, quantity } }

test "a line has a unit for each of its quantity" {
  ledger = open_ledger([line(300, 2), line(100, 0), line(0, 1)])
  expect ledger.units.map(unit => (unit.line, unit.price)) == [(0, 300), (0, 300), (2, 0)]
}

test "numbers that are out of range are refused" {
  most = Int.max_value()
  expect check_lines([line(1, 1), line(-1, 1)], 10) fails :negative_price(1)
  expect check_lines([line(1, -1)], 10) fails :negative_quantity(0)
  expect check_lines([line(1, 6), line(1, 5)], 10) fails :too_many_units(10)
  expect check_lines([line(most, most), line(most, most)], most) fails :too_many_units(_)
  expect check_lines([line(most, most)], most) fails :too_expensive
  expect check_lines([line(most, 1), line(1, 1)], 10) fails :too_expensive
}

test "a cart that's just at the limits is accepted" {
  check_lines([line(Int.max_value(), 1), line(0, 9)], 10)
}
