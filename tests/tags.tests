import random { Rng }
import /promotions { compile }
import /src/cart { Cart, Line }
import /src/offer { Bundle, Offer }
import /src/selector { Selector }
import ./drawn { Visit, pick }
import ./shop { cart_of, deal, prices, sale, slot }

const shirt_offers = [
  deal(
    "$5 off one shirt",
    Bundle { slots: [slot(Selector { tags: ["shirt"] })], max_times: 1 },
    :amount_off(500),
    priority: 1,
  ),
  Offer {
    ..sale("Clearance", Selector { tags: ["clearance"] }, :percent_off(5000)),
    full_price_only: true,
  },
]

fn shirt(tags: Str) -> Line {
  Line { sku: "shirt", price: 2000, tags: tags.words().map(tag => copy tag) }
}

test "the shirt with fewer different tags goes first" {
  var lines: List<Line> = [
    shirt(each("shirt", "shirt shirt shirt")),
    shirt(each("shirt clearance", "clearance shirt", "shirt shirt clearance")),
  ]

  is_reversed = each(false, true)
  if is_reversed { lines.reverse() }
  engine = compile(shirt_offers)
  quote = engine.quote(cart_of(lines))
  expect prices(quote) == if is_reversed { [1000, 1500] } else { [1500, 1000] }
  expect quote.total == 2500

  best = engine.best_quote(cart_of(lines))
  expect best.quote == quote and best.held_back.is_empty()
}

test "of shirts with equally many tags, the one whose sorted tags are lower goes first" {
  lines = [
    shirt(each("shirt summer", "summer shirt")),
    shirt(each("shirt clearance", "clearance shirt", "shirt shirt clearance")),
  ]

  engine = compile(shirt_offers)
  expect engine.quote(cart_of(lines)).total == 3500
  expect engine.best_quote(cart_of(lines)).quote.total == 3000
}

const all_tags: List<Text> = ["tea", "organic", "mug", "new"]

// A visit whose cart has each product on two lines, with tags that are drawn separately.
fn visit_with_ties(seed: u64, edit rng: Rng) -> Visit {
  var visit = Visit.busy(seed)
  visit.cart.lines += copy visit.cart.lines
  for edit line in visit.cart.lines {
    line.tags = List.filled_by(rng.below(5), _ => pick(edit rng, all_tags))
  }

  visit
}

test "reordering and repeating tags changes nothing in a quote" (seed: u64) {
  var rng = random.new(seed)
  Visit { offers, cart } = visit_with_ties(seed, edit rng)
  var lines = copy cart.lines
  for edit line in lines {
    line.tags += line.tags.filter(_ => rng.below(2) == 0)
    rng.shuffle(edit line.tags)
  }

  engine = compile(offers)
  expect engine.quote(Cart { ..cart, lines }) == engine.quote(cart)
  expect engine.best_quote(Cart { ..cart, lines }) == engine.best_quote(cart)
}

test "units go by SKU, list price, how many different tags, and then those tags" (seed: u64) {
  var rng = random.new(seed)
  Visit { offers, cart } = visit_with_ties(seed, edit rng)
  ranks = compile(offers).quote(cart).units.map(unit => {
    line = cart.lines[unit.line]
    tags = all_tags.sorted().filter(tag => line.tags.has(tag))
    (copy line.sku, line.price, tags.size, tags)
  })

  expect ranks.is_sorted()
}
