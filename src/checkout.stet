// Says, for the claims, when a shopper may be given a discount. None of this is built.

part proofs/checkout

import ./bundling { Basket }
import ./rulebook { are_in_order }
import ./cart { Line }
import ./conditions { key_of }
import ./explanation { SkippedOffer, UsedOffer }
import ./ledger { Discount }
import ./offer { Offer }
import ./terms { Item, is_reward, is_reward_for, replay, saved_by, times_used }

// Everything that a quote depends on. `goods` has the line of each of its units.
pub spec data Checkout {
  offers: List<Offer>,
  goods: List<Line>,
  now: Moment,
  coupons: List<Text>,
  customer_tags: List<Text>,
}

pub spec fn Checkout.allows_all(self, discounts: [Discount]) -> Bool {
  every at, discount in discounts { @allows(discount, discounts[..at]) }
}

// The discount is the reward of an offer whose conditions are met, and that may follow the earlier
// ones.
pub spec fn Checkout.allows(self, discount: Discount, earlier: [Discount]) -> Bool {
  any offer in @offers {
    is_reward(discount, offer, @goods, earlier)
      and @meets_conditions(offer, earlier)
      and @may_follow(offer, earlier)
  }
}

pub spec fn Checkout.may_follow(self, offer: Offer, earlier: [Discount]) -> Bool {
  every other in @offers {
    if other.id != offer.id and times_used(other.id, earlier) > 0 {
      offer.combines_with(other) and other.priority >= offer.priority
    }
  }
}

pub spec fn Checkout.meets_conditions(self, offer: Offer, discounts: [Discount]) -> Bool {
  (if offer.starts is some(starts) { starts <= @now })
    and (if offer.ends is some(ends) { @now < ends })
    and (if offer.customer_tag is some(tag) { @customer_tags.has(tag) })
    and (if offer.coupon is some(code) { @has_coupon(code) })
    and if offer.threshold is some(threshold) { @spend(offer, discounts) >= threshold.amount }
}

pub spec fn Checkout.has_coupon(self, code: Text) -> Bool {
  any typed in @coupons { key_of(typed) == key_of(code) }
}

// What counts toward the offer's threshold, after just the discounts of a higher priority.
pub spec fn Checkout.spend(self, offer: Offer, discounts: [Discount]) -> Int {
  spend_in(replay(@goods, @above(offer.priority, discounts)), offer)
}

pub spec fn spend_in(items: [Item], offer: Offer) -> Int {
  items.sum(item => if offer.threshold is some(threshold) and threshold.items.selects(item.line) {
    item.price
  } else {
    0
  })
}

pub spec fn Checkout.above(self, priority: Int, discounts: [Discount]) -> [Discount] {
  discounts.filter(discount => @is_above(priority, discount.offer))
}

pub spec fn Checkout.is_above(self, priority: Int, id: Text) -> Bool {
  any offer in @offers { offer.id == id and offer.priority > priority }
}

// This is about the whole quote, as the shop would check it at the end of the day. No offer goes
// over a limit or is used beside a rival, and no discount touches a product that its offer doesn't
// name.
pub spec fn Checkout.does_no_harm(self, discounts: [Discount]) -> Bool {
  (every offer in @offers { is_within_limits(offer, discounts) })
    and @has_no_rivals(discounts)
    and every discount in discounts { @is_on_its_own_products(discount) }
}

spec fn is_within_limits(offer: Offer, discounts: [Discount]) -> Bool {
  times = times_used(offer.id, discounts)
  (if offer.max_saving is some(most) { saved_by(offer.id, discounts) <= most })
    and match offer.target {
      :items(_) => times <= 1
      :bundles(bundle) => if bundle.max_times is some(most) { times <= most }
    }
}

spec fn Checkout.has_no_rivals(self, discounts: [Discount]) -> Bool {
  used = @offers.filter(offer => times_used(offer.id, discounts) > 0)
  every offer in used {
    every other in used {
      if other.id != offer.id {
        not offer.is_exclusive
          and not offer.excludes.has(other.id)
          and (offer.group is none or offer.group != other.group)
      }
    }
  }
}

spec fn Checkout.is_on_its_own_products(self, discount: Discount) -> Bool {
  any offer in @offers {
    offer.id == discount.offer and every share in discount.shares {
      share.unit < @goods.size
        and any selector in offer.target.selectors() { selector.selects(@goods[share.unit]) }
    }
  }
}

// Each offer is listed just once, as either used or skipped, and nothing else is.
pub spec fn Checkout.is_covered_by(self, used: [UsedOffer], skipped: [SkippedOffer]) -> Bool {
  used.size + skipped.size == @offers.size
    and every offer in @offers { times_listed(offer.id, used, skipped) == 1 }
}

pub spec fn times_listed(id: Text, used: [UsedOffer], skipped: [SkippedOffer]) -> Int {
  used.count(each => each.offer == id) + skipped.count(each => each.offer == id)
}

// Each used offer saves something, and sums up its discounts. No other offer has any.
pub spec fn are_tallies(used: [UsedOffer], discounts: [Discount]) -> Bool {
  (every each in used { each.saving > 0 and each.is_tally_of(discounts) })
    and every discount in discounts {
      any each in used { each.offer == discount.offer }
    }
}
