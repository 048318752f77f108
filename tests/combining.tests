import /src/offer { Offer }
import ./shop {
  everything, mug, prices, quote_for, reasons, sale, savings, spend_and_save, tea, teas,
}

const first = sale("first", teas, :amount_off(100), priority: 2)
const second = sale("second", everything, :amount_off(200), priority: 1)
const third = sale("third", everything, :amount_off(300))

test "an exclusive offer that goes first shuts out the rest" {
  quote = quote_for([Offer { ..first, is_exclusive: true }, second, third], [tea(1000)])
  expect savings(quote) == [("first", 100)]
  expect reasons(quote, "third") == [:conflicts_with("first")]
}

test "an exclusive offer that comes late names every offer in its way" {
  quote = quote_for([first, second, Offer { ..third, is_exclusive: true }], [tea(1000)])
  expect reasons(quote, "third") == [:conflicts_with("first"), :conflicts_with("second")]
}

test "an offer that doesn't apply, or saves nothing, shuts out no other" {
  offers = [Offer { ..first, is_exclusive: true }, second]
  expect savings(quote_for(offers, [mug(1000)])) == [("second", 200)]
  expect savings(quote_for(offers, [mug(1000), tea(0)])) == [("second", 200)]
}

test "an exclusion holds whichever offer states it" {
  forward = quote_for([Offer { ..first, excludes: ["third"] }, second, third], [tea(1000)])
  backward = quote_for([first, second, Offer { ..third, excludes: ["first"] }], [tea(1000)])
  expect savings(forward) == [("first", 100), ("second", 200)] and backward == forward
}

test "a group of thresholds gives the best one that's reached, and says how far the next is" {
  steps = [
    spend_and_save("20", 2000, 100),
    spend_and_save("50", 5000, 500),
    spend_and_save("90", 9000, 1500),
  ]
  quote = quote_for(steps.map(offer => Offer { ..offer, group: "spend" }), [tea(1000, 8)])
  expect savings(quote) == [("50", 500)]
  expect reasons(quote, "20") == [:conflicts_with("50")]
  expect reasons(quote, "90") == [:needs_spend(1000), :conflicts_with("50")]
}

test "an offer for full prices leaves discounted units alone" {
  quote = quote_for([first, Offer { ..second, full_price_only: true }], [tea(1000), mug(1000)])
  expect prices(quote) == [900, 800]
}
