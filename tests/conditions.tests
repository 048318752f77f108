import /promotions { compile }
import /src/cart { Cart }
import /src/explanation { Gap, SkippedOffer }
import /src/offer { Bundle, Offer, Threshold }
import /src/selector { Selector }
import ./shop {
  cart_of, deal, everything, mug, quote_for, reasons, sale, slot, spend_and_save, tea, teapot,
  teapots, teas,
}

const dollar = sale("dollar", everything, :amount_off(100))
const one_tea = cart_of([tea(1000)])

test "an offer runs from its start until just before its end" {
  starts = Moment.epoch() + 1h
  engine = compile([Offer { ..dollar, starts, ends: starts + 1h }])
  expect reasons(engine.quote(Cart { ..one_tea, now: starts - 1us }), "dollar") == [:not_started]
  expect engine.quote(Cart { ..one_tea, now: starts }).total == 900
  expect engine.quote(Cart { ..one_tea, now: starts + 1h - 1us }).total == 900
  expect reasons(engine.quote(Cart { ..one_tea, now: starts + 1h }), "dollar") == [:ended]
}

test "an offer for members is only for them" {
  engine = compile([Offer { ..dollar, customer_tag: "member" }])
  expect engine.quote(Cart { ..one_tea, customer_tags: ["new", "member"] }).total == 900
  expect reasons(engine.quote(one_tea), "dollar") == [:needs_customer_tag("member")]
}

test "a threshold is met by its exact amount, and only counts its own items" {
  offers = [Offer { ..dollar, threshold: Threshold { items: teas, amount: 1000 } }]
  expect quote_for(offers, [tea(1000)]).total == 900
  expect reasons(quote_for(offers, [tea(999), mug(5000)]), "dollar") == [:needs_spend(1)]
}

test "a threshold counts prices after higher priorities, and before its own" {
  spend = spend_and_save("spend", 1000, 50)
  expect quote_for([dollar, spend], [tea(1000)]).total == 850

  quote = quote_for([Offer { ..dollar, priority: 1 }, spend], [tea(1000)])
  expect reasons(quote, "spend") == [:needs_spend(100)]
}

fn free_teapot_for_50(counted: Selector) -> Offer {
  Offer {
    ..deal("teapot", Bundle { slots: [slot(teapots)], max_times: 1 }, :percent_off(10_000)),
    threshold: Threshold { items: counted, amount: 5000 },
  }
}

test "a threshold counts the rewarded units too, unless it leaves them out" {
  offers = [free_teapot_for_50(everything)]
  expect quote_for(offers, [teapot, tea(1600)]).total == 1600

  short = quote_for(offers, [teapot, tea(1599)])
  expect short.total == 4999
  expect short.skipped
    == [SkippedOffer { offer: "teapot", reasons: [:needs_spend(1)], is_near: true }]

  all_but_teapots = Selector { everything: true, except_skus: ["teapot"] }
  strict = quote_for([free_teapot_for_50(all_but_teapots)], [teapot, tea(1600)])
  expect strict.total == 5000
  expect strict.skipped
    == [SkippedOffer { offer: "teapot", reasons: [:needs_spend(3400)], is_near: true }]
}

test "everything that's missing is listed" {
  offer = Offer { ..spend_and_save("spend", 1000, 50), coupon: "SAVE", ends: Moment.epoch() }
  expect reasons(quote_for([offer], []), "spend")
    == [:ended, :needs_coupon, :needs_spend(1000), :needs_units(Gap { slot: 0, count: 1 })]
}
