import /promotions { compile }
import /src/cart { Cart, Line }
import /src/explanation { Gap, SkippedOffer }
import /src/holding { HeldOffer }
import /src/offer { Bundle, Offer, Threshold }
import /src/selector { Selector }
import ./shop {
  cart_of, coat, deal, everything, has_near_miss, mug, mugs, quote_for, reasons, sale, slot,
  spend_and_save, tea, teas, thirty_percent,
}

const tea_set = deal("set", Bundle { slots: [slot(teas, 2), slot(mugs)] }, :amount_off(100))
const mug_sale = sale("mugs", mugs, :amount_off(100))
const exclusive_sale = Offer { ..thirty_percent, is_exclusive: true }

test "a bundle or a threshold is near once the cart has something toward it" {
  offer = each(tea_set, spend_and_save("spend", 5000, 500))
  expect has_near_miss(quote_for([offer], [each(tea(300), mug(900))]))
  expect not has_near_miss(quote_for([offer], []))
}

test "a sale whose items are missing is only near after its coupon or some of its spend" {
  cart = Cart { ..cart_of([tea(300)]), coupons: ["MUG"] }
  threshold = Threshold { items: teas, amount: 300 }
  expect not has_near_miss(compile([mug_sale]).quote(cart))
  expect has_near_miss(compile([Offer { ..mug_sale, coupon: "MUG" }]).quote(cart))
  expect has_near_miss(compile([Offer { ..mug_sale, threshold }]).quote(cart))
}

test "an offer isn't near if buying more wouldn't be enough" {
  offer = each(
    Offer { ..tea_set, coupon: "SECRET" },
    Offer { ..tea_set, customer_tag: "staff" },
    Offer { ..tea_set, starts: Moment.epoch() + 1h },
    Offer { ..tea_set, ends: Moment.epoch() },
    Offer { ..tea_set, is_exclusive: true, priority: -1 },
  )

  expect not has_near_miss(quote_for([mug_sale, offer], [mug(900)]))
}

test "a bundle names, once, the offer that took the units it lacks" {
  pairs = deal("pairs", Bundle { slots: [slot(teas, 2)] }, :amount_off(50), priority: 1)
  one_mug =
    deal("one mug", Bundle { slots: [slot(mugs)], max_times: 1 }, :amount_off(50), priority: 1)
  quote = quote_for([pairs, one_mug, tea_set], [tea(300, 5), mug(900, 2)])
  expect reasons(quote, "set")
    == [:needs_units(Gap { slot: 0, count: 1 }), :units_taken_by("pairs")]
  expect has_near_miss(quote)
}

test "an offer for full prices names the sale that got there first" {
  picky = Offer { ..mug_sale, id: "picky", priority: -1, full_price_only: true }
  expect reasons(quote_for([mug_sale, picky], [mug(900)]), "picky")
    == [:needs_units(Gap { slot: 0, count: 1 }), :units_taken_by("mugs")]
}

// Checks that the coat costs $63, and that the offer lacks $10 and names the sale.
fn is_near_despite_the_sale(offer: Offer) -> Bool {
  quote = quote_for([exclusive_sale, offer], [coat(9000)])
  expect quote.total == 6300
  expect reasons(quote, offer.id) == [:needs_spend(1000), :conflicts_with("30%")]
  has_near_miss(quote)
}

test "the next step of a group is near, and names the one that it would replace" {
  steps = [spend_and_save("$5 off $50", 5000, 500), spend_and_save("$15 off $100", 10_000, 1500)]
  quote = quote_for(steps.map(offer => Offer { ..offer, group: "spend" }), [coat(9000)])
  expect quote.total == 8500 and has_near_miss(quote)
  expect reasons(quote, "$15 off $100") == [:needs_spend(1000), :conflicts_with("$5 off $50")]
}

test "an amount off is only near if it's more than a rival saved" {
  expect not is_near_despite_the_sale(spend_and_save("spend", 10_000, each(500, 2700)))
  expect is_near_despite_the_sale(spend_and_save("spend", 10_000, 2701))
}

test "a percentage is near, unless a rival saved as much as its limit" {
  offer = Offer { ..spend_and_save("40% off $100", 10_000, 1), reward: :percent_off(4000) }
  expect is_near_despite_the_sale(offer)
  expect not is_near_despite_the_sale(Offer { ..offer, max_saving: 2000 })
}

test "a rival of a lower priority isn't named, and doesn't stop an offer from being near" {
  offers = [Offer { ..exclusive_sale, priority: -1 }, spend_and_save("spend", 10_000, 500)]
  quote = quote_for(offers, [coat(9000)])
  expect quote.total == 6300
  expect quote.skipped
    == [SkippedOffer { offer: "spend", reasons: [:needs_spend(1000)], is_near: true }]
}

test "the lesser of an amount off and a saving limit is what a rival has to save" {
  (amount, limit) = each((2700, 5000), (5000, 2700))
  offer = Offer { ..spend_and_save("spend", 10_000, amount), max_saving: limit }
  expect not is_near_despite_the_sale(offer)
}

test "a bundle's amount off isn't the most that it can save, but its limit is" {
  quote = quote_for([exclusive_sale, tea_set], [coat(9000), mug(900)])
  expect reasons(quote, "set") == [:conflicts_with("30%"), :needs_units(Gap { slot: 0, count: 2 })]
  expect has_near_miss(quote)

  limited = Offer { ..tea_set, max_saving: 500 }
  expect not has_near_miss(quote_for([exclusive_sale, limited], [coat(9000), mug(900)]))
}

test "a bundle's amount off times its limit on uses is the most that it can save" {
  (max_times, is_near): (Int?, Bool) =
    each((5, false), (6, true), (none, true), (Int.max_value(), true))
  slots = [slot(Selector { skus: ["coat"] }), slot(Selector { skus: ["scarf"] })]
  offer = deal("with a scarf", Bundle { slots, max_times }, :amount_off(500))
  quote = quote_for([exclusive_sale, offer], [coat(9000)])
  expect quote.total == 6300 and has_near_miss(quote) == is_near
  expect reasons(quote, offer.id)
    == [:conflicts_with("30%"), :needs_units(Gap { slot: 1, count: 1 })]
  expect not has_near_miss(
    quote_for([exclusive_sale, Offer { ..offer, max_saving: 2700 }], [coat(9000)])
  )
}

test "rivals are named in the order of use, and their savings aren't added up" {
  offers = [
    Offer { ..spend_and_save("spend", 10_000, 500), is_exclusive: true },
    sale("a", everything, :amount_off(300)),
    sale("b", everything, :amount_off(400)),
  ]

  quote = quote_for(offers, [coat(9000)])
  expect reasons(quote, "spend") == [:needs_spend(1000), :conflicts_with("b"), :conflicts_with("a")]
  expect has_near_miss(quote)
}

test "an offer that a rival rules out names the later ones too, and still isn't near" {
  offers = [
    Offer { ..sale("alone", everything, :amount_off(350)), is_exclusive: true },
    sale("a", everything, :amount_off(300)),
    sale("b", everything, :amount_off(400)),
  ]

  quote = quote_for(offers, [coat(9000)])
  expect reasons(quote, "alone") == [:conflicts_with("b"), :conflicts_with("a")]
  expect not has_near_miss(quote)
}

test "following a hint can shut out a better offer of a lower priority, but not at the best price" {
  spend = Offer { ..spend_and_save("$5 off $100", 10_000, 500), priority: 1, is_exclusive: true }
  engine = compile([spend, thirty_percent])
  before = engine.quote(cart_of([coat(9000)]))
  expect before.total == 6300
  expect before.skipped
    == [SkippedOffer { offer: spend.id, reasons: [:needs_spend(1000)], is_near: true }]

  with_a_scarf = cart_of([coat(9000), Line { sku: "scarf", price: 1000 }])
  after = engine.quote(with_a_scarf)
  expect after.total == 9500 and reasons(after, "30%") == [:conflicts_with(spend.id)]

  best = engine.best_quote(with_a_scarf)
  expect best.quote.total == 7000 and best.is_certain
  expect best.held_back == [HeldOffer { offer: spend.id, uses: 0, saving: 2500 }]
}
