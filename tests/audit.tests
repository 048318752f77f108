// Audits the quotes of generated shops, by replaying their discounts from the list prices.

import /promotions { Quote, compile }
import /src/cart { Cart, Line }
import /src/ledger { Discount }
import /src/offer { Offer }
import ./drawn { DrawnLine, DrawnOffer, most_placed, one_by_one, selects }

type Visit { offers: [DrawnOffer; 6], lines: [DrawnLine; 5], has_coupon: Bool, is_member: Bool }

// A unit, partway through the replay.
type Item { line: Line, price: Int, is_bundled: Bool = false }

fn Visit.shop(self) -> List<Offer> { List.filled_by(@offers.size, at => @offers[at].offer(at)) }

fn Visit.basket(self) -> Cart {
  Cart {
    lines: @lines.map(line => line.line()),
    now: Moment.epoch(),
    coupons: if @has_coupon { ["code"] } else { [] },
    customer_tags: if @is_member { ["member"] } else { [] },
  }
}

fn used_offers(quote: Quote, offers: [Offer]) -> List<Offer> {
  quote.used.flat_map(used => offers.filter(offer => offer.id == used.offer))
}

test "every offer is either used or explained" (visit: Visit) {
  quote = compile(visit.shop()).quote(visit.basket())
  ids = quote.used.map(used => used.offer) + quote.skipped.map(skipped => skipped.offer)
  expect ids.sorted() == visit.shop().map(offer => offer.id)
  expect quote.discounts.size == quote.used.sum(used => used.times)
  for used in quote.used {
    own = quote.discounts.filter(discount => discount.offer == used.offer)
    expect used.times == own.size and 0 < used.saving == own.sum(discount => Int(discount.amount))
  }
}

test "offers that can't be combined never are" (visit: Visit) {
  used = used_offers(compile(visit.shop()).quote(visit.basket()), visit.shop())
  expect used.count(offer => offer.group is not none) <= 1
  for offer in used {
    if offer.is_exclusive { expect used.size == 1 }
    expect used.all(other => other.id == offer.id or not offer.excludes.has(other.id))
  }
}

test "an offer is only used on its own terms" (visit: Visit) {
  basket = visit.basket()
  quote = compile(visit.shop()).quote(basket)
  var items =
    quote.units.map(unit => Item { line: basket.lines[unit.line], price: unit.list_price })
  var priority = Int.max_value(), before_priority = List<Item>()
  for offer in used_offers(quote, visit.shop()) {
    expect offer.priority <= priority
    if offer.priority < priority { (priority, before_priority) = (offer.priority, items) }

    expect offer.coupon is none or visit.has_coupon
    expect offer.customer_tag is none or visit.is_member
    if offer.threshold is some(threshold) {
      counted = before_priority.filter(item => selects(threshold.items, item.line))
      expect counted.sum(item => item.price) >= threshold.amount
    }

    own = quote.discounts.filter(discount => discount.offer == offer.id)
    if offer.max_saving is some(most) { expect own.sum(discount => Int(discount.amount)) <= most }
    if offer.target is :bundles(bundle) and bundle.max_times is some(most) {
      expect own.size <= most
    }

    for discount in own { replay(discount, offer, edit items) }
  }

  expect items.map(item => item.price) == quote.units.map(unit => unit.price)
  expect items.map(item => item.is_bundled) == quote.units.map(unit => unit.bundle is not none)
}

fn replay(discount: Discount, offer: Offer, edit items: List<Item>) {
  lines = discount.shares.map(share => items[share.unit].line)
  match offer.target {
    :items(selector) => expect not discount.is_bundle and lines.all(line => selects(selector, line))
    :bundles(bundle) => {
      expect discount.is_bundle and lines.size == bundle.slots.sum(slot => slot.count)
      expect most_placed(bundle.slots, lines) == lines.size
    }
  }

  worth = discount.shares.sum(share => items[share.unit].price)
  for share in discount.shares {
    edit item = items[share.unit]
    if offer.full_price_only { expect item.price == item.line.price and not item.is_bundled }

    // A share is within a cent of its exact proportion.
    expect (share.amount * worth - discount.amount * item.price).abs() < worth
    item.price -= share.amount
    if discount.is_bundle { item.is_bundled = true }
  }
}

test "every unit of every line is priced" (visit: Visit) {
  basket = visit.basket()
  quote = compile(visit.shop()).quote(basket)
  for at, line in basket.lines {
    own = quote.units.filter(unit => unit.line == at)
    expect own.size == line.quantity and own.all(unit => unit.list_price == line.price)
  }
}

test "splitting lines, and reordering them or the offers, changes nothing" (visit: Visit) {
  basket = visit.basket()
  quote = compile(visit.shop()).quote(basket)
  split = Cart { ..basket, lines: one_by_one(basket.lines).reversed() }
  other = compile(visit.shop().reversed()).quote(split)
  expect Quote { ..other, units: [] } == Quote { ..quote, units: [] }
}
