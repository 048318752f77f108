import /promotions { Quote, compile }
import /src/cart { Cart, Line }
import /src/explanation { Gap }
import /src/offer { Offer }
import /src/selector { Selector }
import ./shop {
  cart_of, everything, mug, prices, quote_for, reasons, sale, savings, spend_and_save, tea, teas,
}

const first = sale("first", teas, :amount_off(100), priority: 2)
const second = sale("second", everything, :amount_off(200), priority: 1)
const third = sale("third", everything, :amount_off(300))

test "an exclusive offer that goes first shuts out the rest" {
  quote = quote_for([Offer { ..first, is_exclusive: true }, second, third], [tea(1000)])
  expect savings(quote) == [("first", 100)]
  expect reasons(quote, "third") == [:conflicts_with("first")]
}

test "an exclusive offer that comes late names every offer in its way" {
  quote = quote_for([first, second, Offer { ..third, is_exclusive: true }], [tea(1000)])
  expect reasons(quote, "third") == [:conflicts_with("first"), :conflicts_with("second")]
}

test "an offer that doesn't apply, or saves nothing, shuts out no other" {
  offers = [Offer { ..first, is_exclusive: true }, second]
  expect savings(quote_for(offers, [mug(1000)])) == [("second", 200)]
  expect savings(quote_for(offers, [mug(1000), tea(0)])) == [("second", 200)]
}

test "an exclusion holds whichever offer states it" {
  forward = quote_for([Offer { ..first, excludes: ["third"] }, second, third], [tea(1000)])
  backward = quote_for([first, second, Offer { ..third, excludes: ["first"] }], [tea(1000)])
  expect savings(forward) == [("first", 100), ("second", 200)] and backward == forward
}

test "a group of thresholds gives the best one that's reached, and says how far the next is" {
  steps = [
    spend_and_save("20", 2000, 100),
    spend_and_save("50", 5000, 500),
    spend_and_save("90", 9000, 1500),
  ]
  quote = quote_for(steps.map(offer => Offer { ..offer, group: "spend" }), [tea(1000, 8)])
  expect savings(quote) == [("50", 500)]
  expect reasons(quote, "20") == [:conflicts_with("50")]
  expect reasons(quote, "90") == [:needs_spend(1000), :conflicts_with("50")]
}

test "an offer for full prices leaves discounted units alone" {
  quote = quote_for([first, Offer { ..second, full_price_only: true }], [tea(1000), mug(1000)])
  expect prices(quote) == [900, 800]
}

const five_off = sale("$5 off the order", everything, :amount_off(500), priority: 1)
const forty = Offer { ..sale("40%", everything, :percent_off(4000)), full_price_only: true }

fn quote_with_coupon(earlier: Offer, lines: [Line]) -> Quote {
  compile([earlier, Offer { ..forty, coupon: "FORTY" }])
    .quote(Cart { ..cart_of(lines), coupons: ["FORTY"] })
}

test "a discount takes all of its units, even if it's less than a cent for each" {
  (quantity, total) = each((500, 999_500), (1000, 1_999_500))
  quote = quote_with_coupon(five_off, [tea(2000, quantity)])
  expect quote.total == total
  expect reasons(quote, "40%")
    == [:needs_units(Gap { slot: 0, count: 1 }), :units_taken_by("$5 off the order")]
}

const furniture = [Line { sku: "sofa", price: 200_000 }, Line { sku: "cushion", price: 150 }]

test "a unit whose share was nothing is no longer full price, but one that had no share is" {
  quote = quote_with_coupon(five_off, furniture)
  expect prices(quote) == [199_500, 150] and quote.total == 199_650

  on_sofas = Offer { ..five_off, target: :items(Selector { skus: ["sofa"] }) }
  other = quote_with_coupon(on_sofas, furniture)
  expect prices(other) == [199_500, 90] and other.total == 199_590
}

test "an offer has taken a unit even if that unit's share was nothing" {
  on_cushions = Offer { ..forty, target: :items(Selector { skus: ["cushion"] }) }
  expect reasons(quote_for([five_off, on_cushions], furniture), "40%")
    == [:needs_units(Gap { slot: 0, count: 1 }), :units_taken_by("$5 off the order")]
}

test "a later offer may still discount the units of an offer for full prices" {
  expect quote_for([Offer { ..five_off, priority: -1 }, forty], [tea(2000)]).total == 700
}
