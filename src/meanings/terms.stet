// What the claims mean by an offer's terms: which units it may have, and what it takes off them.
// None of this calls the code that prices a cart.

import ../basket { Basket, Seat, cost }
import ../cart { Line }
import ../ledger { Discount, Share, Unit, has_a_share, is_in_a_bundle, share_of }
import ../matching { demand, is_chosen }
import ../offer { Offer, sizes_of }

// A unit at some point in the pricing.
pub spec data Item { line: Line, price: Int, is_bundled: Bool, is_discounted: Bool }

pub spec fn line_of(unit: Unit, lines: [Line]) -> Line {
  if unit.line < lines.size { lines[unit.line] } else { Line { sku: "", price: 0 } }
}

// The line of each unit.
pub spec fn goods_of(units: [Unit], lines: [Line]) -> [Line] {
  units.map(unit => line_of(unit, lines))
}

pub spec fn items_of(units: [Unit], lines: [Line]) -> [Item] {
  units.map(unit => Item {
    line: line_of(unit, lines),
    price: unit.price,
    is_bundled: unit.bundle is not none,
    is_discounted: unit.is_discounted,
  })
}

// The units as these discounts leave them, starting from their list prices.
pub spec fn replay(goods: [Line], discounts: [Discount]) -> [Item] {
  range_list(0, goods.size).map(at => {
    line = goods.get(at) else Line { sku: "", price: 0 }
    price = line.price - discounts.sum(discount => share_of(at, discount.shares))
    Item {
      line,
      price,
      is_bundled: is_in_a_bundle(at, discounts),
      is_discounted: has_a_share(at, discounts),
    }
  })
}

pub spec fn may_use(offer: Offer, item: Item) -> Bool {
  not is_kept_from(offer, item.is_discounted, item.is_bundled)
}

spec fn is_kept_from(offer: Offer, is_discounted: Bool, is_bundled: Bool) -> Bool {
  (is_discounted and offer.full_price_only) or (is_bundled and offer.target is :bundles(_))
}

pub spec fn could_fill(item: Item, offer: Offer, slot: Int) -> Bool {
  selectors = offer.target.selectors()
  may_use(offer, item) and 0 <= slot < selectors.size and selectors[slot].selects(item.line)
}

// The basket is one whole bundle, or for any other offer, all of the units that it may have.
pub spec fn is_basket_for(offer: Offer, basket: Basket, items: [Item]) -> Bool {
  are_seated(basket.seats, offer, items) and match offer.target {
    :bundles(bundle) => basket.is_one_of(bundle)
    :items(_) => basket.worth == cost(basket.seats) and every at, item in items {
      if could_fill(item, offer, 0) {
        any seat in basket.seats { seat.unit == at }
      }
    }
  }
}

pub spec fn are_seated(seats: [Seat], offer: Offer, items: [Item]) -> Bool {
  seats.all_distinct(seat => seat.unit) and every seat in seats {
    seat.unit < items.size
      and seat.price == items[seat.unit].price
      and could_fill(items[seat.unit], offer, seat.slot)
  }
}

// No unit fits the offer, or some of its bundle's slots need more units than fit any of them.
pub spec fn lacks_units(offer: Offer, items: [Item]) -> Bool {
  match offer.target {
    :items(_) => not items.any(item => could_fill(item, offer, 0))
    :bundles(bundle) => any slots: List<Bool> {
      items.count(item => could_fill_any(item, offer, slots)) < demand(slots, sizes_of(bundle), 1)
    }
  }
}

pub spec fn could_fill_any(item: Item, offer: Offer, slots: [Bool]) -> Bool {
  any slot in 0..slots.size { is_chosen(slots, slot) and could_fill(item, offer, slot) }
}

// The offer with this id gave a share that keeps one of `offer`'s own units from it.
pub spec fn took_a_unit(id: Text, offer: Offer, goods: [Line], discounts: [Discount]) -> Bool {
  any discount in discounts {
    discount.offer == id
      and any share in discount.shares { takes_its_unit(share, discount.is_bundle, offer, goods) }
  }
}

pub spec fn takes_its_unit(share: Share, is_bundled: Bool, offer: Offer, goods: [Line]) -> Bool {
  goods.get(share.unit) is some(line)
    and is_kept_from(offer, is_discounted: true, is_bundled: is_bundled)
    and any selector in offer.target.selectors() { selector.selects(line) }
}

// The offer has a basket that's worth too little for its reward to take anything off. If it's a
// "buy X, get Y" offer, so is every one.
pub spec fn saves_nothing(offer: Offer, items: [Item]) -> Bool {
  leaves_no_gift(offer, items) and any basket: Basket {
    is_basket_for(offer, basket, items) and offer.reward.takes_off(basket.worth) == 0
  }
}

// If it's a "buy X, get Y" offer, no bundle of these items would save anything.
pub spec fn leaves_no_gift(offer: Offer, items: [Item]) -> Bool {
  every basket: Basket {
    if is_gift_for(offer, basket, items) { offer.reward.takes_off(basket.worth) == 0 }
  }
}

// The basket is one "buy X, get Y" bundle. Of two units that could trade places, the cheaper is the
// reward.
pub spec fn is_gift_for(offer: Offer, basket: Basket, items: [Item]) -> Bool {
  offer.target is :bundles(bundle)
    and bundle.is_gift()
    and is_basket_for(offer, basket, items)
    and every paid in basket.seats {
      every other in basket.seats {
        if bundle.is_paid(paid.slot)
            and not bundle.is_paid(other.slot)
            and could_fill(items[paid.unit], offer, other.slot)
            and could_fill(items[other.unit], offer, paid.slot) {
          other.price <= paid.price
        }
      }
    }
}

pub spec fn is_at_a_limit(offer: Offer, saving: Int, times: Int) -> Bool {
  (offer.max_saving is some(most) and saving == most)
    or (offer.target is :bundles(bundle) and bundle.max_times is some(most) and times == most)
}

pub spec fn saved_by(id: Text, discounts: [Discount]) -> Int {
  discounts.sum(discount => if discount.offer == id { discount.amount } else { 0 })
}

pub spec fn times_used(id: Text, discounts: [Discount]) -> Int {
  discounts.count(discount => discount.offer == id)
}

pub spec fn capped(saving: Int, offer: Offer) -> Int {
  if offer.max_saving is some(most) and most < saving { most } else { saving }
}

pub spec fn may_be_used(offer: Offer, times: Int) -> Bool {
  match offer.target {
    :items(_) => times <= 1
    :bundles(bundle) => times <= (bundle.max_times else times)
  }
}

// The discount is spread over one of the offer's baskets, and is exactly the reward for it, or as
// much of that as the offer's limit still allows.
pub spec fn is_reward(
  discount: Discount,
  offer: Offer,
  goods: [Line],
  earlier: [Discount],
) -> Bool {
  discount.offer == offer.id
    and discount.is_bundle == (offer.target is :bundles(_))
    and may_be_used(offer, times_used(offer.id, earlier) + 1)
    and any basket: Basket { is_reward_for(basket, discount, offer, goods, earlier) }
}

pub spec fn is_reward_for(
  basket: Basket,
  discount: Discount,
  offer: Offer,
  goods: [Line],
  earlier: [Discount],
) -> Bool {
  saved = saved_by(offer.id, earlier)
  is_basket_for(offer, basket, replay(goods, earlier))
    and is_permutation(
      discount.shares.map(share => share.unit),
      basket.seats.map(seat => seat.unit),
    )
    and saved + discount.amount == capped(saved + offer.reward.takes_off(basket.worth), offer)
}
