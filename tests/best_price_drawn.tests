// Checks the best-price quotes of generated shops against ordinary quotes, in which the shop has
// set the limits itself.

import /promotions { BestQuote, Quote, compile }
import /src/cart { Cart }
import /src/explanation { Reason, SkippedOffer }
import /src/holding { Hold, holds_of }
import /src/offer { Offer }
import ./drawn { Visit }
import ./plain { are_rivals, one_by_one, with_holds }
import ./shop { check_each_coupon }

// A small shop is nearly always certain, and a large one often isn't.
const small = 6
const large = 24

fn Visit.best(self) -> BestQuote { compile(@offers).best_quote(@cart) }

fn Visit.quote_with(self, holds: [Hold]) -> Quote {
  compile(with_holds(@offers, holds)).quote(@cart)
}

fn Visit.times_alone(self, offer: Offer) -> Int {
  compile([Offer { ..offer, excludes: [] }]).quote(@cart).discounts.size
}

fn Visit.has_few_combinations(self) -> Bool {
  var count = 1
  for offer in @offers.filter(offer => not offer.is_firm) {
    count *= @times_alone(offer) + 1
    if count > 2000 { return false }
  }

  true
}

// Returns the lowest total of any settings for these offers, on top of these holds.
fn Visit.cheapest(self, offers: [Offer], holds: [Hold]) -> Int {
  offer = offers.first() else return @quote_with(holds).total
  var total = @cheapest(offers[1..], holds)
  for uses in 0..if offer.is_firm { 0 } else { @times_alone(offer) } {
    total = min(total, @cheapest(offers[1..], holds + [Hold { offer: offer.id, uses }]))
  }

  total
}

test "no combination is cheaper than a certain quote" (seed: u64) {
  visit = Visit.busy(seed, small)
  best = visit.best()
  if best.is_certain { expect best.quote.total <= visit.cheapest(visit.offers, []) }
}

test "each hold saves what it says, and no further one would save more" (seed: u64) {
  visit = Visit.busy(seed, each(small, large))
  BestQuote { quote, held_back, is_certain } = visit.best()
  expect is_certain == visit.has_few_combinations()
  ordinary = visit.quote_with([])
  expect if held_back.is_empty() { quote == ordinary } else { quote.total < ordinary.total }
  expect held_back.map(each => each.offer).is_sorted()

  for offer in visit.offers {
    others = holds_of(held_back).filter(hold => hold.offer != offer.id)
    held = held_back.first_where(each => each.offer == offer.id)
    if held is some(each) {
      expect not offer.is_firm and 0 < each.saving == visit.quote_with(others).total - quote.total
    }

    if offer.is_firm { continue }
    times = quote.discounts.count(discount => discount.offer == offer.id)
    for uses in [0, times - 1, (held?.uses else visit.times_alone(offer)) - 1] {
      if uses < 0 { continue }
      expect visit.quote_with(others + [Hold { offer: offer.id, uses }]).total >= quote.total
    }
  }
}

test "the details are those of an ordinary quote, apart from the held-back offers" (seed: u64) {
  visit = Visit.busy(seed, each(small, large))
  BestQuote { quote, held_back, .. } = visit.best()
  plain = visit.quote_with(holds_of(held_back))
  unknown_coupons = visit.quote_with([]).unknown_coupons
  expect quote == Quote { ..plain, skipped: quote.skipped, unknown_coupons }

  used = quote.used.flat_map(each => visit.offers.filter(offer => offer.id == each.offer))
  for offer in visit.offers {
    var expected = plain.skipped.filter(each => each.offer == offer.id)
    if held_back.any(each => each.offer == offer.id) and not used.has(offer) {
      rivals = used.filter(other => other.priority >= offer.priority and are_rivals(offer, other))
      reasons = [Reason.held_back] + rivals.map(rival => Reason.conflicts_with(rival.id))
      expected = [SkippedOffer { offer: offer.id, reasons, is_near: false }]
    }

    expect quote.skipped.filter(each => each.offer == offer.id) == expected
  }
}

test "one more coupon never raises the best price" (seed: u64) {
  Visit { offers, cart } = Visit.busy(seed, each(small, large))
  check_each_coupon(offers, Cart { ..cart, coupons: ["red", "gold", "blue"] })
}

test "splitting lines, and reordering them, the offers or the coupons, changes nothing" (
  seed: u64,
) {
  visit = Visit.busy(seed, each(small, large))
  cart = Cart {
    ..visit.cart,
    lines: one_by_one(visit.cart.lines).reversed(),
    coupons: visit.cart.coupons.reversed(),
  }

  best = visit.best()
  other = Visit { offers: visit.offers.reversed(), cart }.best()
  expect (other.quote.total, other.held_back) == (best.quote.total, best.held_back)
  expect other.quote.rows == best.quote.rows
}

// Without this, a change to the drawing could leave the other tests with nothing to check.
test "the drawn shops have offers left out and limited, in certain quotes and in others" {
  for (size, is_certain) in [(small, true), (large, false)] {
    held = List
      .filled_by(200, seed => Visit.busy(u64(seed), size).best())
      .filter(best => best.is_certain == is_certain)
      .flat_map(best => best.held_back)
    expect held.count(each => each.uses == 0) >= 20 and held.any(each => each.uses > 0)
  }
}
