// A small tea shop for the other tests to use.

import /promotions { Quote, compile }
import /src/cart { Cart, Line }
import /src/explanation { Reason }
import /src/offer { Bundle, Offer, Reward, Slot, Threshold }
import /src/selector { Selector }

pub const everything = Selector { everything: true }
pub const teas = Selector { tags: ["tea"] }
pub const mugs = Selector { tags: ["mug"] }
pub const teapots = Selector { skus: ["teapot"] }

pub const teapot = Line { sku: "teapot", price: 3400 }

pub fn tea(price: Int, quantity: Int = 1) -> Line {
  Line { sku: "tea-{price}", price, tags: ["tea"], quantity }
}

pub fn mug(price: Int, quantity: Int = 1) -> Line {
  Line { sku: "mug-{price}", price, tags: ["mug"], quantity }
}

pub fn coat(price: Int) -> Line { Line { sku: "coat", price } }

pub fn sale(id: Str, items: Selector, reward: Reward, priority: Int = 0) -> Offer {
  Offer { id, priority, target: :items(items), reward }
}

pub fn slot(items: Selector, count: Int = 1) -> Slot { Slot { items, count } }

pub fn deal(id: Str, bundle: Bundle, reward: Reward, priority: Int = 0) -> Offer {
  Offer { id, priority, target: :bundles(bundle), reward }
}

pub fn spend_and_save(id: Str, amount: Int, saving: Int) -> Offer {
  threshold = Threshold { items: everything, amount }
  Offer { ..sale(id, everything, :amount_off(saving)), threshold }
}

pub const thirty_percent = sale("30%", everything, :percent_off(3000))
pub const two_for_13 = deal("2 for $13", Bundle { slots: [slot(teas, 2)] }, :fixed_price(1300))

pub const three_for_two =
  deal("3 for 2", Bundle { slots: [slot(teas, 3)], cheapest: 1 }, :percent_off(10_000))

pub fn cart_of(lines: [Line]) -> Cart { Cart { lines, now: Moment.epoch() } }

pub fn quote_for(offers: [Offer], lines: [Line]) -> Quote { compile(offers).quote(cart_of(lines)) }

// Returns the units' prices in the cart's order.
pub fn prices(quote: Quote) -> List<Int> {
  quote.units.sorted_by(unit => unit.line).map(unit => unit.price)
}

pub fn savings(quote: Quote) -> List<(Text, Int)> {
  quote.used.map(used => (used.offer, used.saving))
}

pub fn has_near_miss(quote: Quote) -> Bool { quote.skipped.any(skipped => skipped.is_near) }

// Returns why an offer was skipped, after checking that it really was.
pub fn reasons(quote: Quote, offer: Str) -> List<Reason> {
  expect quote.discounts.all(discount => discount.offer != offer)
  quote.skipped.filter(skipped => skipped.offer == offer).flat_map(skipped => skipped.reasons)
}

// Checks that the best price is no higher than it would be without any one of the cart's coupons.
pub fn check_each_coupon(offers: [Offer], cart: Cart) {
  engine = compile(offers)
  total = engine.best_quote(cart).quote.total
  for code in cart.coupons {
    fewer = Cart { ..cart, coupons: cart.coupons.filter(other => other != code) }
    expect total <= engine.best_quote(fewer).quote.total
  }
}
