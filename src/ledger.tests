import decimal

fn ledger_of(prices: [Cents]) -> Ledger {
  Ledger(prices.map(price => Unit { line: 0, list_price: price, price }))
}

fn Ledger.prices(self) -> List<Int> { @units.map(unit => unit.price) }

test "a discount is spread in proportion to the prices" {
  var ledger = ledger_of([3000, 500, 1000])
  ledger.grant("sale", 400, [0, 2], false)
  expect ledger.prices() == [2700, 500, 900]
  expect ledger.units.all(unit => unit.bundle is none)
}

test "an odd cent goes to the largest remainder, and then to the earlier unit" {
  var ledger = ledger_of([100, 100, 100])
  ledger.grant("first", 100, [0, 1, 2], false)
  expect ledger.prices() == [66, 67, 67]
  ledger.grant("second", 1, [0, 1, 2], false)
  expect ledger.prices() == [66, 66, 67]
}

test "a bundle holds even a unit whose share is zero, and keeps it through later discounts" {
  var ledger = ledger_of([0, 100, 100])
  ledger.grant("pair", 50, [0, 1], true)
  ledger.grant("sale", 150, [0, 1, 2], false)
  expect ledger.prices() == [0, 0, 0]
  expect ledger.units.map(unit => unit.bundle) == [0, 0, none]
}

test "the largest amounts don't overflow" {
  half = Int.max_value() / 2
  var ledger = ledger_of([half, half + 1])
  ledger.grant("all but a cent", Int.max_value() - 1, [0, 1], false)
  expect ledger.prices() == [0, 1]
}

test "a discount is split as the largest remainder method splits it" (prices: [u32], saving: u32) {
  scale = each(1, 1_000_003)
  weights = prices.map(price => Int(price) * scale)
  amount = min(Int(saving) * scale, weights.sum())
  if amount > 0 {
    expect split(amount, weights) == decimal.split_by_weights(amount, weights)
  }
}
