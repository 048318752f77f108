import /promotions { Quote, compile }
import /src/cart { Line }
import /src/rows { Row }
import /src/selector { Selector }
import ./drawn { Visit }
import ./shop { cart_of, everything, prices, quote_for, sale, three_for_two, two_for_13 }

const ten_percent = sale("10%", everything, :percent_off(1000))

fn line(sku: Str, price: Int, quantity: Int = 1) -> Line {
  Line { sku, price, tags: [sku], quantity }
}

fn row(sku: Str, list_price: Int, quantity: Int, price: Int) -> Row {
  Row { sku, list_price, quantity, price }
}

test "a row has the average of its units' prices, which stay as they were" {
  expect quote_for([three_for_two], [line("tea", 900, 3)]).rows == [row("tea", 900, 3, 600)]

  quote = quote_for([three_for_two], [line("tea", 900, 4)])
  expect prices(quote) == [600, 600, 600, 900] and quote.total == 2700
  expect quote.rows == [row("tea", 900, 4, 675)]
}

test "a product's lines share a row in any order, and an empty line has none" {
  lines = [line("tea", 900), line("mug", 1200), line("teapot", 3400, 0), line("tea", 900, 3)]
  quote = quote_for([three_for_two], if each(false, true) { lines.reversed() } else { lines })
  expect quote.rows == [row("mug", 1200, 1, 1200), row("tea", 900, 4, 675)] and quote.total == 3900
}

test "each list price of a SKU has its own row, the lowest first" {
  quote = quote_for([ten_percent], [line("mug", 1200, 2), line("mug", 1000)])
  expect quote.rows == [row("mug", 1000, 1, 900), row("mug", 1200, 2, 1080)] and quote.total == 3060
}

test "units with different tags share a row" {
  clearance = sale("clearance", Selector { tags: ["clearance"] }, :percent_off(5000))
  shirt = Line { sku: "shirt", price: 2000 }
  quote = quote_for([clearance], [shirt, Line { ..shirt, tags: ["clearance"] }])
  expect quote.rows == [row("shirt", 2000, 2, 1500)]
}

test "a best-price quote has rows at its own prices" {
  engine = compile([three_for_two, two_for_13])
  cart = cart_of([line("tea", 1000, 5)])
  expect engine.quote(cart).rows == [row("tea", 1000, 5, 720)]
  expect engine.best_quote(cart).quote.rows == [row("tea", 1000, 5, 660)]
}

test "the rows of an empty cart, a free one and the largest" {
  expect quote_for([], []).rows.is_empty()

  free = sale("free", everything, :percent_off(10_000))
  expect quote_for([free], [line("mug", 1200, 2)]).rows == [row("mug", 1200, 2, 0)]
  expect quote_for([ten_percent], [line("clip", 100, 10_000)]).rows
    == [row("clip", 100, 10_000, 90)]
}

test "an average that isn't whole cents makes two rows, which add up to the total" {
  quote = quote_for([three_for_two], [line("tea", 1000, 3)])
  expect quote.rows == [row("tea", 1000, 1, 666), row("tea", 1000, 2, 667)] and quote.total == 2000

  // Rounding this average would give the clips away.
  sixty_off = sale("$60 off", everything, :amount_off(6000))
  expect quote_for([sixty_off], [line("clip", 1, 10_000)]).rows
    == [row("clip", 1, 6000, 0), row("clip", 1, 4000, 1)]
}

test "the dearest cart has rows" {
  most = Int.max_value()
  expect quote_for([], [line("gem", most)]).rows == [row("gem", most, 1, most)]

  half = most / 2
  expect quote_for([sale("cent", everything, :amount_off(1))], [line("gem", half, 2)]).rows
    == [row("gem", half, 1, half - 1), row("gem", half, 1, half)]
}

// Evens out each product's prices by moving one cent at a time, and counts the units at each.
fn plain_rows(quote: Quote, lines: [Line]) -> List<Row> {
  var rows = List<Row>()
  products = quote.units.group_by(unit => (lines[unit.line].sku, lines[unit.line].price))
  for (sku, list_price), units in products {
    var paid = units.map(unit => unit.price).sorted()
    while paid[paid.size - 1] - paid[0] > 1 {
      paid[0] += 1
      paid[paid.size - 1] -= 1
      paid.sort()
    }

    for same in paid.chunks_by(price => price) {
      rows.push(row(sku, list_price, same.size, same[0]))
    }
  }

  rows.sorted_by(each => (each.sku[..], each.list_price, each.price))
}

test "the rows of generated shops are their units, evened out" (seed: u64) {
  Visit { offers, cart } = Visit.busy(seed)
  engine = compile(offers)
  for quote in [engine.quote(cart), engine.best_quote(cart).quote] {
    expect quote.rows == plain_rows(quote, cart.lines)
    expect quote.rows.sum(each => each.quantity * each.price) == quote.total
  }
}
