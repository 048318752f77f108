import /src/cart { Line }
import /src/explanation { UsedOffer }
import /src/offer { Bundle, Offer, Reward, Slot }
import /src/selector { Selector }
import ./shop {
  deal, everything, mug, mugs, prices, quote_for, sale, savings, slot, tea, teas, three_for_two,
}

const free = Reward.percent_off(10_000)
const two_teas = Bundle { slots: [slot(teas, 2)] }

test "3 for 2 gives the cheapest of each three, from the dearest down" {
  quote = quote_for([three_for_two], [1, 7, 3, 6, 2, 5, 4].map(dollars => tea(dollars * 100)))
  expect quote.discounts.map(discount => Int(discount.amount)) == [500, 200]
  expect quote.units.map(unit => unit.bundle) == [none, 1, 1, 1, 0, 0, 0]
}

test "a gift is worth its own price, and is spread over the whole bundle" {
  bundle = Bundle { slots: [Slot { items: teas, only_qualifies: true }, slot(mugs)] }
  expect prices(quote_for([deal("gift", bundle, free)], [tea(400), mug(600)])) == [160, 240]
}

test "of two units that could each be the gift, the cheaper one is" {
  bundle = Bundle { slots: [slot(teas), Slot { items: teas, only_qualifies: true }] }
  quote = quote_for([deal("bogo", bundle, free)], [tea(900), tea(800), tea(200), tea(100)])
  expect savings(quote) == [("bogo", 900)]
}

test "it still is after a unit has been moved to make room" {
  slots = [Slot { items: everything, only_qualifies: true }, slot(teas), slot(mugs)]
  quote = quote_for([deal("gifts", Bundle { slots }, free)], [mug(1000), tea(900), tea(100)])
  expect savings(quote) == [("gifts", 1100)]
}

test "a wide slot gives up a unit that a narrow one needs" {
  offers = [deal("set", Bundle { slots: [slot(everything), slot(mugs)] }, :fixed_price(1000))]
  expect quote_for(offers, [mug(900), tea(300)]).total == 1000
}

test "cheap units aren't put in a bundle that would make them dearer" {
  offers = [deal("set", Bundle { slots: [slot(everything), slot(mugs)] }, :fixed_price(1000))]
  expect prices(quote_for(offers, [mug(1000, 2), tea(100, 2)])) == [500, 500, 100, 100]
}

test "several bundles never save less than the dearest one alone" {
  offers = [deal("pair", Bundle { slots: [slot(everything), slot(mugs)], cheapest: 1 }, free)]
  expect savings(quote_for(offers, [mug(2000, 2), tea(600, 3)])) == [("pair", 2000)]
}

test "units that are left over make another bundle" {
  offers = [deal("pair", Bundle { slots: [slot(everything), slot(mugs)], cheapest: 1 }, free)]
  expect quote_for(offers, [mug(2000, 2), mug(500), tea(600, 3)]).used
    == [UsedOffer { offer: "pair", saving: 2500, times: 2 }]
}

// A mug and two teas are left too, and would save $1. README.md says which bundles can miss that.
test "an offer stops at a dearest bundle that saves nothing, though a cheaper one would" {
  organic = Selector { tags: ["organic", "mug"] }
  others = Selector { everything: true, except_tags: ["organic"] }
  slots = [slot(teas), Slot { items: others, only_qualifies: true }, slot(organic)]
  green = Line { ..tea(2400, 2), tags: ["organic", "tea"] }
  lines = [mug(2800, 3), green, tea(2200, 4), tea(1800, 3)]
  expect savings(quote_for([deal("set", Bundle { slots }, :fixed_price(4900))], lines))
    == [("set", 300)]
}

test "an amount off is given for every bundle that the cart can fill" {
  bundle = Bundle { slots: [slot(everything), slot(mugs)], cheapest: 1 }
  quote = quote_for([deal("pair", bundle, :amount_off(100))], [mug(2000, 20), tea(600, 20)])
  expect savings(quote) == [("pair", 2000)]
}

test "a bundle takes the dearest units, and leaves the rest for the next" {
  offers = [
    deal("once", Bundle { ..two_teas, max_times: 1 }, :percent_off(5000), priority: 1),
    deal("rest", two_teas, :amount_off(10)),
  ]

  expect prices(quote_for(offers, [tea(100, 3), tea(400, 2)])) == [95, 95, 100, 200, 200]
}

test "an offer that has reached its saving limit takes no more units" {
  offers = [
    Offer { ..deal("capped", two_teas, :amount_off(100), priority: 1), max_saving: 150 },
    deal("rest", two_teas, :amount_off(10)),
  ]

  expect quote_for(offers, [tea(400, 8)]).used == [
    UsedOffer { offer: "capped", saving: 150, times: 2 },
    UsedOffer { offer: "rest", saving: 20, times: 2 },
  ]
}

test "nor does it make two bundles where one would reach the limit" {
  set = deal(
    "set",
    Bundle { slots: [slot(everything), slot(mugs)] },
    :percent_off(5000),
    priority: 1,
  )
  offers = [Offer { ..set, max_saving: 1000 }, deal("rest", two_teas, :amount_off(50))]
  expect savings(quote_for(offers, [mug(1000, 2), tea(100, 2)])) == [("set", 1000), ("rest", 50)]
}

test "a sale applies on top of a bundle, unless it's for full prices" {
  pair = deal("pair", two_teas, :fixed_price(600), priority: 1)
  half = sale("half", teas, :percent_off(5000))
  expect prices(quote_for([pair, half], [tea(400, 3)])) == [150, 150, 200]

  picky = Offer { ..half, full_price_only: true }
  expect prices(quote_for([pair, picky], [tea(400, 3)])) == [300, 300, 200]
}
