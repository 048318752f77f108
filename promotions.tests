test "units are sorted by SKU, and name their lines in the cart" {
  lines = [cart.Line { sku: "tea", price: 300, quantity: 2 }, cart.Line { sku: "mug", price: 900 }]
  quote = compile([]).quote(Cart { lines, now: Moment.epoch() })
  expect quote.units.map(unit => (unit.line, unit.price)) == [(1, 900), (0, 300), (0, 300)]
  expect quote.subtotal == 1500 and quote.total == 1500
}

test "the caller chooses the limit on units" {
  cart = Cart { lines: [cart.Line { sku: "tea", price: 300, quantity: 3 }], now: Moment.epoch() }
  expect compile([], max_units: 2).quote(cart) fails :too_many_units(2)
  expect compile([], max_units: 3).quote(cart).total == 900
}
