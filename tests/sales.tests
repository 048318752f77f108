import /src/explanation { Gap }
import /src/offer { Offer }
import ./shop { everything, mug, mugs, prices, quote_for, reasons, sale, savings, tea, teas }

test "a sale is spread over just the units that it selects" {
  quote = quote_for([sale("teas", teas, :amount_off(200))], [tea(300), mug(900), tea(100)])
  expect prices(quote) == [150, 900, 50]
  expect quote.subtotal == 1300 and quote.total == 1100
}

test "a percentage is rounded once, with half a cent going to the shopper" {
  offers = [sale("tenth", teas, :percent_off(1000))]
  expect savings(quote_for(offers, [tea(5, 3)])) == [("tenth", 2)]
  expect savings(quote_for(offers, [tea(7, 2)])) == [("tenth", 1)]
}

test "an amount off never takes more than its units cost" {
  expect prices(quote_for([sale("big", teas, :amount_off(500))], [tea(300), mug(900)])) == [0, 900]
}

test "a fixed price never raises a price" {
  quote = quote_for([sale("fixed", teas, :fixed_price(500))], [tea(each(300, 500))])
  expect quote.total == quote.subtotal and reasons(quote, "fixed") == [:no_saving]
}

test "a saving stops at its limit" {
  offer = Offer { ..sale("half", everything, :percent_off(5000)), max_saving: 200 }
  expect quote_for([offer], [mug(900)]).total == 700
  expect quote_for([offer], [mug(300)]).total == 150
}

test "a higher priority goes first, and the next offer sees its prices" {
  offers = [sale("half", teas, :percent_off(5000)), sale("dollar", teas, :amount_off(100), 1)]
  expect savings(quote_for(offers, [tea(1000)])) == [("dollar", 100), ("half", 450)]
}

test "at one priority the larger saving goes first, and then the lower id" {
  offers = [
    sale("b", teas, :amount_off(100)),
    sale("a", teas, :amount_off(100)),
    sale("half", teas, :percent_off(5000)),
  ]

  expect savings(quote_for(offers, [tea(1000)])) == [("half", 500), ("a", 100), ("b", 100)]
}

test "a sale with none of its items needs one" {
  offers = [sale("mugs", mugs, :amount_off(100))]
  expect reasons(quote_for(offers, [tea(300)]), "mugs") == [:needs_units(Gap { slot: 0, count: 1 })]
}
