import /promotions { Quote, compile }
import /src/cart { Cart }
import /src/explanation { Gap }
import /src/offer { Bundle, Offer, Threshold }
import ./shop {
  cart_of, deal, mug, mugs, quote_for, reasons, sale, slot, spend_and_save, tea, teas,
}

const tea_set = deal("set", Bundle { slots: [slot(teas, 2), slot(mugs)] }, :amount_off(100))
const mug_sale = sale("mugs", mugs, :amount_off(100))

fn has_near_miss(quote: Quote) -> Bool { quote.skipped.any(skipped => skipped.is_near) }

test "a bundle or a threshold is near once the cart has something toward it" {
  offer = each(tea_set, spend_and_save("spend", 5000, 500))
  expect has_near_miss(quote_for([offer], [each(tea(300), mug(900))]))
  expect not has_near_miss(quote_for([offer], []))
}

test "a sale whose items are missing is only near after its coupon or some of its spend" {
  cart = Cart { ..cart_of([tea(300)]), coupons: ["MUG"] }
  threshold = Threshold { items: teas, amount: 300 }
  expect not has_near_miss(compile([mug_sale]).quote(cart))
  expect has_near_miss(compile([Offer { ..mug_sale, coupon: "MUG" }]).quote(cart))
  expect has_near_miss(compile([Offer { ..mug_sale, threshold }]).quote(cart))
}

test "an offer isn't near if buying more wouldn't be enough" {
  offer = each(
    Offer { ..tea_set, coupon: "SECRET" },
    Offer { ..tea_set, customer_tag: "staff" },
    Offer { ..tea_set, starts: Moment.epoch() + 1h },
    Offer { ..tea_set, ends: Moment.epoch() },
    Offer { ..tea_set, is_exclusive: true, priority: -1 },
  )

  expect not has_near_miss(quote_for([mug_sale, offer], [mug(900)]))
}

test "a bundle names, once, the offer that took the units it lacks" {
  pairs = deal("pairs", Bundle { slots: [slot(teas, 2)] }, :amount_off(50), priority: 1)
  one_mug =
    deal("one mug", Bundle { slots: [slot(mugs)], max_times: 1 }, :amount_off(50), priority: 1)
  quote = quote_for([pairs, one_mug, tea_set], [tea(300, 5), mug(900, 2)])
  expect reasons(quote, "set")
    == [:needs_units(Gap { slot: 0, count: 1 }), :units_taken_by("pairs")]
  expect has_near_miss(quote)
}

test "an offer for full prices names the sale that got there first" {
  picky = Offer { ..mug_sale, id: "picky", priority: -1, full_price_only: true }
  expect reasons(quote_for([mug_sale, picky], [mug(900)]), "picky")
    == [:needs_units(Gap { slot: 0, count: 1 }), :units_taken_by("mugs")]
}
