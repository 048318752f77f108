import ./tests/shop { cart_of, deal, everything, reasons, sale, savings, slot, tea, teas }

test "units are sorted by SKU, and name their lines in the cart" {
  lines = [cart.Line { sku: "tea", price: 300, quantity: 2 }, cart.Line { sku: "mug", price: 900 }]
  quote = compile([]).quote(Cart { lines, now: Moment.epoch() })
  expect quote.units.map(unit => (unit.line, unit.price)) == [(1, 900), (0, 300), (0, 300)]
  expect quote.subtotal == 1500 and quote.total == 1500
}

test "the caller chooses the limit on units" {
  cart = Cart { lines: [cart.Line { sku: "tea", price: 300, quantity: 3 }], now: Moment.epoch() }
  expect compile([], max_units: 2).quote(cart) fails :too_many_units(2)
  expect compile([], max_units: 3).quote(cart).total == 900
}

const pairs = deal("pairs", offer.Bundle { slots: [slot(teas, 2)] }, :amount_off(300))

test "an offer that's limited makes no more bundles than it's allowed" {
  holds = [Hold { offer: "pairs", uses: 1 }]
  quote = compile([pairs]).quote_holding(cart_of([tea(1000, 4)]), holds)
  expect savings(quote) == [("pairs", 300)] and quote.skipped.is_empty()
}

test "a held-back offer that isn't used says so, names its rivals, and keeps its coupon" {
  rival = Offer { ..sale("rival", everything, :amount_off(400)), is_exclusive: true }
  engine = compile([Offer { ..pairs, coupon: "PAIRS" }, rival])
  cart = Cart { ..cart_of([tea(1000, 4)]), coupons: ["pairs"] }
  quote = engine.quote_holding(cart, [Hold { offer: "pairs", uses: each(0, 1) }])
  expect savings(quote) == [("rival", 400)] and quote.unknown_coupons.is_empty()
  expect reasons(quote, "pairs") == [:held_back, :conflicts_with("rival")]
  expect quote.skipped.map(skipped => skipped.is_near) == [false]
}
