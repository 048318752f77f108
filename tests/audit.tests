// Audits the quotes of generated shops, by replaying their discounts from the list prices.

import /promotions { Quote, compile }
import /src/cart { Cart }
import /src/explanation { Reason }
import /src/ledger { Discount }
import /src/offer { Offer }
import ./drawn { Visit }
import ./plain {
  Item, arrangements, most_placed, one_by_one, rewarded_worth, saving_of, selects, usable,
}

fn used_offers(quote: Quote, offers: [Offer]) -> List<Offer> {
  quote.used.flat_map(used => offers.filter(offer => offer.id == used.offer))
}

test "every offer is either used or explained" (seed: u64) {
  Visit { offers, cart } = Visit(seed)
  quote = compile(offers).quote(cart)
  ids = quote.used.map(used => used.offer) + quote.skipped.map(skipped => skipped.offer)
  expect ids.sorted() == offers.map(offer => offer.id)
  expect quote.discounts.size == quote.used.sum(used => used.times)
  for used in quote.used {
    own = quote.discounts.filter(discount => discount.offer == used.offer)
    expect used.times == own.size and 0 < used.saving == own.sum(discount => Int(discount.amount))
  }
}

test "offers that can't be combined never are" (seed: u64) {
  Visit { offers, cart } = Visit(seed)
  used = used_offers(compile(offers).quote(cart), offers)
  for offer in used {
    if offer.group is not none { expect used.count(other => other.group == offer.group) == 1 }
    if offer.is_exclusive { expect used.size == 1 }
    expect used.all(other => other.id == offer.id or not offer.excludes.has(other.id))
  }
}

test "an offer is only used on its own terms" (seed: u64) {
  Visit { offers, cart } = Visit(seed)
  quote = compile(offers).quote(cart)
  var items = quote.units.map(unit => Item { line: cart.lines[unit.line], price: unit.list_price })
  var priority = Int.max_value(), before_priority = List<Item>()
  for offer in used_offers(quote, offers) {
    expect offer.priority <= priority
    if offer.priority < priority { (priority, before_priority) = (offer.priority, items) }

    if offer.starts is some(starts) { expect starts <= cart.now }
    if offer.ends is some(ends) { expect cart.now < ends }
    if offer.coupon is some(code) { expect cart.coupons.has(" {code.upper_ascii()}") }
    if offer.customer_tag is some(tag) { expect cart.customer_tags.has(tag) }
    if offer.threshold is some(threshold) {
      counted = before_priority.filter(item => selects(threshold.items, item.line))
      expect counted.sum(item => item.price) >= threshold.amount
    }

    own = quote.discounts.filter(discount => discount.offer == offer.id)
    if offer.max_saving is some(most) { expect own.sum(discount => Int(discount.amount)) <= most }
    if offer.target is :bundles(bundle) and bundle.max_times is some(most) {
      expect own.size <= most
    }

    var allowance = offer.max_saving else Int.max_value()
    for discount in own {
      savings = worths(discount, offer, items).map(worth => saving_of(offer.reward, worth))
      expect savings.any(saving => discount.amount == min(saving, allowance))
      allowance -= discount.amount
      replay(discount, offer, edit items)
    }
  }

  expect items.map(item => item.price) == quote.units.map(unit => unit.price)
  expect items.map(item => item.is_bundled) == quote.units.map(unit => unit.bundle is not none)
}

// Returns what the discount's rewarded units could cost. A bundle may have several arrangements.
fn worths(discount: Discount, offer: Offer, items: [Item]) -> List<Int> {
  match offer.target {
    :items(selector) => [
      usable(offer, items).sum(unit => if selects(selector, unit) { unit.price } else { 0 }),
    ]
    :bundles(bundle) => {
      units = discount.shares.map(share => items[share.unit].at_current_price())
      arrangements(bundle.slots, units).map(each => rewarded_worth(bundle, units, each))
    }
  }
}

fn replay(discount: Discount, offer: Offer, edit items: List<Item>) {
  lines = discount.shares.map(share => items[share.unit].line)
  match offer.target {
    :items(selector) => expect not discount.is_bundle and lines.all(line => selects(selector, line))
    :bundles(bundle) => {
      expect discount.is_bundle and lines.size == bundle.slots.sum(slot => slot.count)
      expect most_placed(bundle.slots, lines) == lines.size
    }
  }

  worth = discount.shares.sum(share => items[share.unit].price)
  for share in discount.shares {
    edit item = items[share.unit]
    if offer.full_price_only {
      expect item.price == item.line.price and not item.has_had_a_share
    }

    // A share is within a cent of its exact proportion.
    expect (share.amount * worth - discount.amount * item.price).abs() < worth
    item.price -= share.amount
    item.has_had_a_share = true
    if discount.is_bundle { item.is_bundled = true }
  }
}

test "every unit of every line is priced" (seed: u64) {
  Visit { offers, cart } = Visit(seed)
  quote = compile(offers).quote(cart)
  for at, line in cart.lines {
    own = quote.units.filter(unit => unit.line == at)
    expect own.size == line.quantity and own.all(unit => unit.list_price == line.price)
  }
}

test "splitting lines, and reordering them or the offers, changes nothing" (seed: u64) {
  Visit { offers, cart } = Visit(seed)
  quote = compile(offers).quote(cart)
  split = Cart { ..cart, lines: one_by_one(cart.lines).reversed() }
  other = compile(offers.reversed()).quote(split)
  expect Quote { ..other, units: [] } == Quote { ..quote, units: [] }
}

test "an ordinary quote ignores which offers are firm" (seed: u64) {
  Visit { offers, cart } = Visit(seed)
  firm = offers.map(offer => Offer { ..offer, is_firm: offer.coupon is none })
  expect compile(firm).quote(cart) == compile(offers).quote(cart)
}

// Without this, a change to the drawing could leave the other tests with nothing to audit.
test "the drawn shops use every kind of offer, and give every kind of reason" {
  var used = List<Offer>(), reasons = List<Reason>()
  for seed in 0..200 {
    Visit { offers, cart } = Visit(u64(seed))
    quote = compile(offers).quote(cart)
    used += used_offers(quote, offers)
    reasons += quote.skipped.flat_map(skipped => skipped.reasons)
  }

  counts = [
    used.count(offer => offer.starts is not none),
    used.count(offer => offer.ends is not none),
    used.count(offer => offer.coupon is not none),
    used.count(offer => offer.customer_tag is not none),
    used.count(offer => offer.threshold is not none),
    used.count(offer => offer.max_saving is not none),
    used.count(offer => offer.group is not none),
    used.count(offer => not offer.excludes.is_empty()),
    used.count(offer => offer.is_exclusive),
    used.count(offer => offer.full_price_only),
    used.count(offer => offer.is_bundle()),
    reasons.count(reason => reason is :not_started),
    reasons.count(reason => reason is :ended),
    reasons.count(reason => reason is :needs_customer_tag(_)),
    reasons.count(reason => reason is :needs_coupon),
    reasons.count(reason => reason is :needs_spend(_)),
    reasons.count(reason => reason is :conflicts_with(_)),
    reasons.count(reason => reason is :needs_units(_)),
    reasons.count(reason => reason is :units_taken_by(_)),
    reasons.count(reason => reason is :no_saving),
  ]

  expect counts.all(count => count >= 5)
}
