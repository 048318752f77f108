import /promotions { compile }
import /src/cart { Line }
import /src/offer { Bundle, Offer }
import /src/selector { Selector }
import ./shop { cart_of, deal, prices, sale, slot }

const shirt_offers = [
  deal(
    "$5 off one shirt",
    Bundle { slots: [slot(Selector { tags: ["shirt"] })], max_times: 1 },
    :amount_off(500),
    priority: 1,
  ),
  Offer {
    ..sale("Clearance", Selector { tags: ["clearance"] }, :percent_off(5000)),
    full_price_only: true,
  },
]

fn shirt(tags: Str) -> Line {
  Line { sku: "shirt", price: 2000, tags: tags.words().map(tag => copy tag) }
}

test "the shirt with fewer different tags goes first" {
  var lines: List<Line> = [
    shirt(each("shirt", "shirt shirt shirt")),
    shirt(each("shirt clearance", "clearance shirt", "shirt shirt clearance")),
  ]

  is_reversed = each(false, true)
  if is_reversed { lines.reverse() }
  engine = compile(shirt_offers)
  quote = engine.quote(cart_of(lines))
  expect prices(quote) == if is_reversed { [1000, 1500] } else { [1500, 1000] }
  expect quote.total == 2500

  best = engine.best_quote(cart_of(lines))
  expect best.quote == quote and best.held_back.is_empty()
}

test "of shirts with equally many tags, the one whose sorted tags are lower goes first" {
  lines = [
    shirt(each("shirt summer", "summer shirt")),
    shirt(each("shirt clearance", "clearance shirt", "shirt shirt clearance")),
  ]

  engine = compile(shirt_offers)
  expect engine.quote(cart_of(lines)).total == 3500
  expect engine.best_quote(cart_of(lines)).quote.total == 3000
}
