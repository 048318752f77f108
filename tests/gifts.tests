// "Buy X, get Y" offers, which have one slot that only qualifies and one that's rewarded.

import /promotions { Quote }
import /src/cart { Line }
import /src/explanation { Gap }
import /src/offer { Bundle, Offer, Slot }
import /src/selector { Selector }
import ./shop {
  deal, everything, mug, mugs, prices, quote_for, reasons, sale, slot, tea, teapot, teapots, teas,
}

const any_item = Slot { items: everything, only_qualifies: true }
const anything_and_a_tea = Bundle { slots: [any_item, slot(teas)] }

const organic_for_5 = deal(
  "organic for $5",
  Bundle { slots: [Slot { ..any_item, items: teas }, slot(Selector { tags: ["organic"] })] },
  :fixed_price(500),
)

fn free_tea(bundle: Bundle, lines: [Line]) -> Quote {
  quote_for([deal("free tea", bundle, :percent_off(10_000))], lines)
}

fn free_organic(lines: [Line]) -> Quote {
  quote_for([Offer { ..organic_for_5, reward: :percent_off(10_000) }], lines)
}

fn spoons(quantity: Int) -> Line { Line { sku: "spoon", price: 600, quantity } }

fn organic_tea(price: Int, quantity: Int = 1) -> Line {
  Line { sku: "organic-{price}", price, tags: ["organic", "tea"], quantity }
}

fn biscuit(price: Int, quantity: Int = 1) -> Line {
  Line { sku: "biscuit-{price}", price, tags: ["organic"], quantity }
}

test "adding a cheaper tea doesn't shrink the free one" {
  bundle = each(anything_and_a_tea, Bundle { slots: [slot(teas), any_item] })
  expect free_tea(bundle, [tea(3200), spoons(1)]).total == 600

  quote = free_tea(bundle, [tea(3200), tea(1000), spoons(1)])
  expect quote.total == 1600 and prices(quote) == [505, 1000, 95]
}

test "with nothing else to qualify, the cheaper tea is the free one" {
  expect free_tea(anything_and_a_tea, [tea(3200), tea(1000)]).total == 3200
}

test "each spoon earns a tea, and the first earns the dearest" {
  lines = [tea(3200), tea(1000), spoons(2)]
  quote = free_tea(anything_and_a_tea, lines)
  expect quote.total == 1200 and quote.discounts.size == 2
  expect free_tea(Bundle { ..anything_and_a_tea, max_times: 1 }, lines).total == 2200
}

test "an item that's too cheap to save anything doesn't take the reward" {
  quote = quote_for([organic_for_5], [organic_tea(1000), tea(300), biscuit(400)])
  expect quote.total == 1200 and prices(quote) == [615, 185, 400]

  doubled = quote_for([organic_for_5], [organic_tea(1000, 2), tea(300, 2), biscuit(400, 2)])
  expect doubled.total == 2400 and doubled.discounts.size == 2
}

test "two spoons qualify for the dearest tea" {
  bundle = Bundle { slots: [Slot { ..any_item, count: 2 }, slot(teas)] }
  quote = free_tea(bundle, [tea(3200), tea(2000), tea(1000), spoons(2)])
  expect quote.total == 4200
  expect quote.units.filter(unit => unit.bundle == 0).map(unit => unit.line) == [3, 3, 0]
}

test "of two bundles that save the same, the one that leaves a tea is taken" {
  quote = free_tea(anything_and_a_tea, [tea(1000, 2), spoons(1)])
  expect prices(quote) == [375, 1000, 225]
}

test "the best bundle isn't taken if its units save more in two" {
  lines = [organic_tea(1000), organic_tea(900), biscuit(800), biscuit(700)]
  expect free_organic(lines).total == 1900
}

test "a cheap tea pays for a biscuit, if that leaves dearer teas for another bundle" {
  lines = [organic_tea(1000), organic_tea(500), organic_tea(400), biscuit(600)]
  expect free_organic(lines).total == 1400
}

test "a tea is the reward before a biscuit of its price, if that leaves a dearer bundle" {
  lines = [tea(300), biscuit(1000), organic_tea(1000), organic_tea(300)]
  expect free_organic(lines).total == 600
}

test "a later sale sees the prices that a gift's shares left, even on the free item" {
  bundle = Bundle { slots: [Slot { ..any_item, items: teapots }, slot(mugs)] }
  free_mug = deal("free mug", bundle, :percent_off(10_000), priority: 1)
  lines = [teapot, mug(1200)]

  on_teapots = quote_for([free_mug, sale("half", teapots, :percent_off(5000))], lines)
  expect prices(on_teapots) == [1256, 887] and on_teapots.total == 2143

  on_mugs = quote_for([free_mug, sale("half", mugs, :percent_off(5000))], lines)
  expect prices(on_mugs) == [2513, 443] and on_mugs.total == 2956
}

test "a sample that costs nothing earns a full-price gift, until a discount is spread over it" {
  bundle = Bundle { slots: [any_item, slot(Selector { skus: ["mug"] })] }
  free_mug = Offer { ..deal("free mug", bundle, :percent_off(10_000)), full_price_only: true }
  lines = [tea(1000), Line { sku: "sample", price: 0 }, Line { sku: "mug", price: 1200 }]
  expect quote_for([free_mug, sale("$1 off", teas, :amount_off(100), 1)], lines).total == 900

  teas_and_samples = Selector { ..teas, skus: ["sample"] }
  quote = quote_for([free_mug, sale("$1 off", teas_and_samples, :amount_off(100), 1)], lines)
  expect quote.total == 2100
  expect reasons(quote, "free mug")
    == [:needs_units(Gap { slot: 0, count: 1 }), :units_taken_by("$1 off")]
}
