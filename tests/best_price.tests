import /promotions { BestQuote, compile }
import /src/cart { Cart, Line }
import /src/offer { Bundle, Offer, Reward, Slot, Threshold }
import /src/selector { Selector }
import ./shop {
  cart_of, check_each_coupon, coat, deal, everything, has_near_miss, mug, mugs, quote_for, reasons,
  sale, savings, slot, spend_and_save, tea, teas, thirty_percent, three_for_two, two_for_13,
}

fn item(sku: Str, price: Int) -> Line { Line { sku, price } }

fn own_sale(line: Line, basis_points: Int) -> Offer {
  sale(line.sku, Selector { skus: [line.sku] }, :percent_off(basis_points))
}

fn exclusive(id: Str, reward: Reward, priority: Int = 1) -> Offer {
  Offer { ..sale(id, everything, reward, priority), is_exclusive: true }
}

fn coupon(offer: Offer) -> Offer { Offer { ..offer, coupon: offer.id } }

// Types every coupon, and checks the ordinary total and the best one.
fn best_for(offers: [Offer], lines: [Line], ordinary: Int, total: Int) -> BestQuote {
  engine = compile(offers)
  cart = Cart { ..cart_of(lines), coupons: offers.filter_map(offer => offer.coupon) }
  best = engine.best_quote(cart)
  expect (engine.quote(cart).total, best.quote.total) == (ordinary, total)
  if total == ordinary {
    expect best.quote == engine.quote(cart) and best.held_back.is_empty()
  }

  best
}

// Returns each held-back offer's id, uses and saving.
fn held(best: BestQuote) -> List<(Text, Int, Int)> {
  best.held_back.map(each => (each.offer, Int(each.uses), each.saving))
}

test "a coupon that shuts out a better sale is left out" {
  best = best_for(
    [thirty_percent, coupon(exclusive("10%", :percent_off(1000)))],
    [coat(10_000)],
    9000,
    7000,
  )
  expect held(best) == [("10%", 0, 2000)] and best.is_certain
  expect reasons(best.quote, "10%") == [:held_back] and not has_near_miss(best.quote)
  expect best.quote.unknown_coupons.is_empty()
}

test "if the ordinary quote is as cheap, it's the answer" {
  (basis_points, total) = each((4000, 6000), (3000, 7000))
  offers = [thirty_percent, coupon(exclusive("coupon", :percent_off(basis_points)))]
  expect best_for(offers, [coat(10_000)], total, total).is_certain
}

test "an offer that's left out names its rivals" {
  boots = item("boots", 10_000)
  offers = [
    own_sale(coat(10_000), 2000),
    own_sale(boots, 2000),
    coupon(exclusive("$25", :amount_off(2500), 0)),
  ]
  best = best_for(offers, [coat(10_000), boots], 17_500, 16_000)
  expect held(best) == [("$25", 0, 1500)] and best.is_certain
  expect reasons(best.quote, "$25")
    == [:held_back, :conflicts_with("boots"), :conflicts_with("coat")]
}

test "a bundle is limited to leave units for another, unless it's firm" {
  best = best_for([three_for_two, two_for_13], [tea(1000, 5)], 3600, 3300)
  expect savings(best.quote) == [("3 for 2", 1000), ("2 for $13", 700)]
  expect held(best) == [("2 for $13", 1, 300)] and best.is_certain and best.quote.skipped.is_empty()

  firm = Offer { ..two_for_13, is_firm: true }
  expect best_for([three_for_two, firm], [tea(1000, 5)], 3600, 3600).is_certain
}

test "a sale that spoils a threshold is left out, unless it's firm" {
  early = sale("10%", everything, :percent_off(1000), priority: 1)
  spend = spend_and_save("$15 off $100", 10_000, 1500)
  best = best_for([early, spend], [coat(10_500)], 9450, 9000)
  expect held(best) == [("10%", 0, 450)] and best.is_certain

  firm = best_for([Offer { ..early, is_firm: true }, spend], [coat(10_500)], 9450, 9450)
  expect reasons(firm.quote, spend.id) == [:needs_spend(550)] and has_near_miss(firm.quote)
  expect firm.is_certain
}

test "two offers are left out, though leaving out either alone wouldn't help" {
  offers = [
    thirty_percent,
    exclusive("10% off", :percent_off(1000)),
    exclusive("$12 off", :amount_off(1200)),
  ]
  expect quote_for(offers[..2], [coat(10_000)]).total == 9000
  best = best_for(offers, [coat(10_000)], 8800, 7000)
  expect held(best) == [("$12 off", 0, 1800), ("10% off", 0, 2000)] and best.is_certain
}

test "dear and cheap units aren't mixed to use all of an amount off, even in a certain quote" {
  offers = [deal("$5 off two teas", Bundle { slots: [slot(teas, 2)] }, :amount_off(500))]
  expect best_for(offers, [tea(1000, 2), tea(100, 2)], 1500, 1500).is_certain
}

// These alone make 4,096 combinations.
const others = List.filled_by(12, at => item("item {at}", 1000))
const their_sales = others.map(line => own_sale(line, 1000))

test "offers are held back even if there are too many combinations to try" {
  offers = their_sales + [three_for_two, two_for_13, coupon(exclusive("5%", :percent_off(500)))]
  best = best_for(offers, others + [tea(1000, 5)], 16_150, 14_100)
  expect held(best) == [("2 for $13", 1, 300), ("5%", 0, 2050)]
}

test "a search that stops short still leaves out two offers that shut out the rest" {
  offers =
    their_sales + [exclusive("$10 off", :amount_off(1000)), exclusive("$11 off", :amount_off(1100))]
  best = best_for(offers, others, 10_900, 10_800)
  expect held(best) == [("$10 off", 0, 200), ("$11 off", 0, 100)] and not best.is_certain
}

test "it also makes way for an offer that many smaller ones shut out" {
  last = Offer { ..thirty_percent, priority: -1 }
  offer = each(
    Offer { ..last, is_exclusive: true },
    Offer { ..last, is_exclusive: true, is_firm: true },
    Offer { ..last, threshold: Threshold { items: everything, amount: 12_000 } },
  )

  best = best_for(their_sales + [offer], others, 10_800, 8400)
  expect best.held_back.size == 12 and not best.is_certain
}

const tea_things = Selector { tags: ["tea", "mug"] }

fn pairs_of(items: Selector) -> Bundle { Bundle { slots: [slot(items, 2)] } }

fn over_40(items: Selector) -> Threshold { Threshold { items, amount: 4000 } }

// In each, a search that ignores its answers for fewer coupons charges more with the coupons than
// without one of them. In the last, so does one that only goes on from its answer for none. The ids
// matter, since the search goes through the offers in their order.
const misleading_shops: List<(List<Offer>, List<Line>)> = [
  (
    [
      sale("A", mugs, :amount_off(2000), priority: 1),
      coupon(deal("B", pairs_of(teas), :amount_off(2000), priority: 1)),
      Offer { ..sale("C", tea_things, :amount_off(3500)), full_price_only: true },
    ],
    [tea(2000, 2), mug(3000)],
  ),
  (
    [
      coupon(sale("A", teas, :amount_off(500), priority: 1)),
      deal("B", pairs_of(tea_things), :percent_off(2000), priority: 1),
      Offer { ..sale("C", teas, :amount_off(2500)), threshold: over_40(teas) },
    ],
    [tea(2000, 2), mug(3000, 2)],
  ),
  (
    [
      Offer { ..coupon(sale("A", teas, :percent_off(4000))), group: "percent" },
      deal("B", pairs_of(teas), :amount_off(4000)),
      Offer { ..deal("C", pairs_of(tea_things), :percent_off(5000)), group: "percent" },
    ],
    [tea(2000, 3), mug(3000)],
  ),
  (
    [
      coupon(deal("A", pairs_of(tea_things), :percent_off(3000))),
      coupon(sale("B", teas, :percent_off(6000))),
      deal("C", pairs_of(tea_things), :amount_off(1500)),
      Offer { ..sale("D", tea_things, :amount_off(3000)), full_price_only: true },
    ],
    [tea(2000, 2), mug(3000, 2)],
  ),
]

test "one more coupon doesn't raise the price in shops where a single search is led astray" {
  (own_offers, lines) = misleading_shops[each(0..misleading_shops.size)]
  offers = their_sales + own_offers
  cart = Cart { ..cart_of(others + lines), coupons: offers.filter_map(offer => offer.coupon) }
  expect not compile(offers).best_quote(cart).is_certain
  check_each_coupon(offers, cart)
}

test "2,000 combinations are certain, and firm offers don't add to them" {
  lines = [tea(1000, 24), Line { ..coat(10_000), quantity: 19 }, item("hat", 100), item("cap", 100)]
  offers = [
    deal("teas", Bundle { slots: [slot(teas)] }, :amount_off(1)),
    deal("coats", Bundle { slots: [slot(Selector { skus: ["coat"] })] }, :amount_off(1)),
    own_sale(lines[2], 1000),
    own_sale(lines[3], 1000),
  ]

  is_firm = each(true, false)
  best = compile(offers + [Offer { ..thirty_percent, is_firm }]).best_quote(cart_of(lines))
  expect best.is_certain == is_firm
}

test "an offer that's used more often than it would be alone can still be allowed a use fewer" {
  one_tea = Bundle { slots: [slot(teas)] }
  offers = [
    Offer { ..sale("60%", teas, :percent_off(6000), priority: 2), is_firm: true },
    Offer { ..deal("half", one_tea, :percent_off(5000), priority: 1), max_saving: 500 },
    deal("$1.50", Bundle { ..one_tea, max_times: 1 }, :amount_off(150)),
  ]

  expect quote_for([offers[1]], [tea(1000, 3)]).discounts.size == 1
  expect held(best_for(offers, [tea(1000, 3)], 700, 650)) == [("half", 2, 50)]
}

test "a coupon that would save nothing alone still never raises the price" {
  lines = [tea(3200), tea(1000), mug(500), item("spoon", 600)]
  slots = [
    Slot { items: everything, only_qualifies: true },
    slot(teas),
    Slot { items: mugs, only_qualifies: true },
  ]
  set = deal("set", Bundle { slots }, :fixed_price(1500), priority: 1)
  cheap_tea = Bundle { slots: [slot(Selector { skus: ["tea-1000"] })] }
  offers = [
    Offer { ..deal("$1", cheap_tea, :amount_off(100), priority: 2), is_firm: true },
    Offer { ..coupon(set), excludes: ["90%"] },
    sale("90%", everything, :percent_off(9000)),
  ]

  expect reasons(quote_for([set], lines), "set") == [:no_saving]
  expect held(best_for(offers, lines, 3500, 520)) == [("set", 0, 2980)]
}

const five_coupons =
  ["A", "B", "C", "D", "E"].map(code => coupon(sale(code, everything, :amount_off(100))))

test "only four different codes that the shop has are accepted" {
  engine = compile(five_coupons)
  best = engine.best_quote(Cart {
    ..cart_of([coat(10_000)]),
    coupons: ["A", "B", "C", "D", " a ", "NOPE"],
  })

  expect best.quote.total == 9600 and best.quote.unknown_coupons == ["NOPE"]

  cart = Cart { ..cart_of([coat(10_000)]), coupons: ["A", "B", "C", "D", "E"] }
  expect engine.best_quote(cart) fails :too_many_coupons
  expect engine.quote(cart).total == 9500
}

test "a code counts once, however many offers it unlocks and even if they've ended" {
  cart = Cart { ..cart_of([coat(10_000)]), coupons: ["A", "B", "C", "D", "E"] }
  expect compile(five_coupons.map(offer => Offer { ..offer, coupon: "A" }))
      .best_quote(cart).quote.total
    == 9500
  ended = five_coupons.map(offer => Offer { ..offer, ends: Moment.epoch() })
  expect compile(ended).best_quote(cart) fails :too_many_coupons
}

test "from 0 to 100 units are priced, and a bad cart is refused as one" {
  engine = compile(five_coupons)
  empty = engine.best_quote(cart_of([]))
  expect empty.quote.total == 0 and empty.is_certain
  expect engine.best_quote(cart_of([tea(100, 99), coat(10_000)])).quote.total == 19_900
  expect engine.best_quote(cart_of([tea(100, 100), coat(10_000)])) fails :too_many_units
  expect engine.best_quote(cart_of([tea(-1, 101)])) fails :bad_cart(:negative_price(0))
  expect compile([], max_units: 3).best_quote(cart_of([tea(100, each(4, 101))])) fails :bad_cart(
    :too_many_units(3)
  )
}
