// What the claims mean by a discount that a shopper may have, and a true reason to skip an offer.

import ../cart { Line }
import ../explanation { Reason, SkippedOffer, UsedOffer }
import ../ledger { Discount, Share }
import ../offer { Offer }
import ../spelling { key_of }
import ./terms {
  Item, is_at_a_limit, is_reward, lacks_units, leaves_no_gift, replay, saved_by, saves_nothing,
  times_used, took_a_unit,
}

// Everything that a quote depends on. `goods` has the line of each of its units.
pub spec data Purchase {
  offers: List<Offer>,
  goods: List<Line>,
  now: Moment,
  coupons: List<Text>,
  customer_tags: List<Text>,
}

pub spec fn Purchase.allows_all(self, discounts: [Discount]) -> Bool {
  every at, discount in discounts { @allows(discount, discounts[..at]) }
}

// The discount is the reward of an offer whose conditions are met, and that may follow the earlier
// ones.
pub spec fn Purchase.allows(self, discount: Discount, earlier: [Discount]) -> Bool {
  any offer in @offers {
    is_reward(discount, offer, @goods, earlier)
      and @meets_conditions(offer, earlier)
      and @may_follow(offer, earlier)
  }
}

pub spec fn Purchase.may_follow(self, offer: Offer, earlier: [Discount]) -> Bool {
  every other in @offers {
    if other.id != offer.id and times_used(other.id, earlier) > 0 {
      offer.combines_with(other) and other.priority >= offer.priority
    }
  }
}

pub spec fn Purchase.meets_conditions(self, offer: Offer, discounts: [Discount]) -> Bool {
  @is_open(offer)
    and if offer.threshold is some(threshold) { @spend(offer, discounts) >= threshold.amount }
}

// The offer is running, and is for this shopper.
pub spec fn Purchase.is_open(self, offer: Offer) -> Bool {
  (if offer.starts is some(starts) { starts <= @now })
    and (if offer.ends is some(ends) { @now < ends })
    and (if offer.customer_tag is some(tag) { @customer_tags.has(tag) })
    and if offer.coupon is some(code) { @has_coupon(code) }
}

pub spec fn Purchase.has_coupon(self, code: Text) -> Bool {
  any typed in @coupons { key_of(typed) == key_of(code) }
}

// What counts toward the offer's threshold, after just the discounts of a higher priority.
pub spec fn Purchase.spend(self, offer: Offer, discounts: [Discount]) -> Int {
  spend_in(replay(@goods, @above(offer.priority, discounts)), offer)
}

pub spec fn spend_in(items: [Item], offer: Offer) -> Int {
  items.sum(item => if offer.threshold is some(threshold) and threshold.items.selects(item.line) {
    item.price
  } else {
    0
  })
}

pub spec fn Purchase.above(self, priority: Int, discounts: [Discount]) -> [Discount] {
  discounts.filter(discount => @is_above(priority, discount.offer))
}

pub spec fn Purchase.is_above(self, priority: Int, id: Text) -> Bool {
  any offer in @offers { offer.id == id and offer.priority > priority }
}

// Every skipped offer has a reason, and each of its reasons is true. So an offer that nothing
// stands in the way of is used. One that's near is never secret, or out of its dates.
pub spec fn Purchase.explains_all(self, skipped: [SkippedOffer], discounts: [Discount]) -> Bool {
  every each in skipped {
    any offer in @offers { @explains(each, offer, discounts) }
  }
}

pub spec fn Purchase.explains(
  self,
  skipped: SkippedOffer,
  offer: Offer,
  discounts: [Discount],
) -> Bool {
  skipped.offer == offer.id
    and not skipped.reasons.is_empty()
    and @are_true(skipped.reasons, offer, discounts)
    and if skipped.is_near { @is_open(offer) }
}

pub spec fn Purchase.are_true(
  self,
  reasons: [Reason],
  offer: Offer,
  discounts: [Discount],
) -> Bool {
  every reason in reasons { @is_true(reason, offer, discounts) }
}

// This leaves out a gap's slot and count, and which slot a taken unit would have fit.
pub spec fn Purchase.is_true(self, reason: Reason, offer: Offer, discounts: [Discount]) -> Bool {
  match reason {
    :not_started => offer.starts is some(starts) and @now < starts
    :ended => offer.ends is some(ends) and ends <= @now
    :needs_customer_tag(tag) => offer.customer_tag == tag and not @customer_tags.has(tag)
    :needs_coupon => offer.coupon is some(code) and not @has_coupon(code)
    :needs_spend(cents) => offer.threshold is some(threshold)
      and cents > 0
      and @spend(offer, discounts) + cents == threshold.amount
    :conflicts_with(id) => times_used(id, discounts) > 0 and @yields_to(offer, id)
    :needs_units(_) => @ran_short(offer, discounts)
    :units_taken_by(id) =>
      took_a_unit(id, offer, @goods, discounts) and @ran_short(offer, discounts)
    :no_saving => @came_to_nothing(offer, discounts)
    :held_back => false  // A purchase's offers are the ones that are left, with their new limits.
  }
}

// The reasons are true, and leave out no condition that the offer doesn't meet.
pub spec fn Purchase.are_all_unmet(
  self,
  reasons: [Reason],
  offer: Offer,
  discounts: [Discount],
) -> Bool {
  @are_true(reasons, offer, discounts)
    and (every reason in reasons { reason is not :conflicts_with(_) })
    and (if reasons.is_empty() { @meets_conditions(offer, discounts) })
    and if reasons.all(reason => reason.is_mended_by_buying()) { @is_open(offer) }
}

pub spec fn Purchase.yields_to(self, offer: Offer, id: Text) -> Bool {
  id != offer.id and any other in @offers {
    other.id == id and other.priority >= offer.priority and not offer.combines_with(other)
  }
}

// Each skipped offer names just the used offers that it yields to, in the order of their use.
pub spec fn Purchase.names_all_rivals(self, skipped: [SkippedOffer], used: [UsedOffer]) -> Bool {
  every each in skipped {
    any offer in @offers {
      offer.id == each.offer and @names_rivals(each.reasons, offer, used)
    }
  }
}

pub spec fn Purchase.names_rivals(
  self,
  reasons: [Reason],
  offer: Offer,
  used: [UsedOffer],
) -> Bool {
  reasons.filter(reason => reason is :conflicts_with(_)) == @conflicts(offer, used)
}

pub spec fn Purchase.conflicts(self, offer: Offer, used: [UsedOffer]) -> [Reason] {
  used.filter(each => @yields_to(offer, each.offer)).map(each => Reason.conflicts_with(each.offer))
}

// No shopper is told to buy more for an offer that a used rival would always go before.
pub spec fn Purchase.raises_no_false_hope(
  self,
  skipped: [SkippedOffer],
  used: [UsedOffer],
) -> Bool {
  every each in skipped {
    any offer in @offers {
      offer.id == each.offer and if each.is_near { @might_win(offer, used) }
    }
  }
}

pub spec fn Purchase.might_win(self, offer: Offer, used: [UsedOffer]) -> Bool {
  every rival in used {
    if @yields_to(offer, rival.offer) {
      not @is_above(offer.priority, rival.offer)
        and (if offer.max_saving is some(most) { rival.saving < most })
        and if offer.reward is :amount_off(amount) {
          match offer.target {
            :items(_) => rival.saving < amount
            :bundles(bundle) => if bundle.max_times is some(most) { rival.saving < amount * most }
          }
        }
    }
  }
}

// This and the next are about the moment at which the offer was ruled out, which is before any of a
// lower priority is used.
pub spec fn Purchase.ran_short(self, offer: Offer, discounts: [Discount]) -> Bool {
  any count in 0..=discounts.size {
    @has_none_below(offer.priority, discounts[..count])
      and lacks_units(offer, replay(@goods, discounts[..count]))
  }
}

pub spec fn Purchase.came_to_nothing(self, offer: Offer, discounts: [Discount]) -> Bool {
  any count in 0..=discounts.size {
    @has_none_below(offer.priority, discounts[..count])
      and saves_nothing(offer, replay(@goods, discounts[..count]))
  }
}

pub spec fn Purchase.has_none_below(self, priority: Int, discounts: [Discount]) -> Bool {
  every offer in @offers {
    if times_used(offer.id, discounts) > 0 { offer.priority >= priority }
  }
}

// Each "buy X, get Y" offer that's used either reaches a limit, or goes on until no bundle that's
// left would save anything.
pub spec fn Purchase.misses_no_gift(self, used: [UsedOffer], discounts: [Discount]) -> Bool {
  every each in used {
    any offer in @offers {
      offer.id == each.offer
        and (is_at_a_limit(offer, each.saving, each.times) or @ran_out_of_gifts(offer, discounts))
    }
  }
}

pub spec fn Purchase.ran_out_of_gifts(self, offer: Offer, discounts: [Discount]) -> Bool {
  any count in 1..=discounts.size {
    discounts[count - 1].offer == offer.id
      and leaves_no_gift(offer, replay(@goods, discounts[..count]))
  }
}

// This is about the whole quote, as the shop would check it at the end of the day. No offer goes
// over a limit or is used beside a rival, no discount touches a product that its offer doesn't
// name, and none that's only for full prices is stacked on another.
pub spec fn Purchase.does_no_harm(self, discounts: [Discount]) -> Bool {
  (every offer in @offers { is_within_limits(offer, discounts) })
    and @has_no_rivals(discounts)
    and (every discount in discounts { @is_on_its_own_products(discount) })
    and every at, discount in discounts { @respects_full_price(discount, discounts[..at]) }
}

pub spec fn is_within_limits(offer: Offer, discounts: [Discount]) -> Bool {
  times = times_used(offer.id, discounts)
  (if offer.max_saving is some(most) { saved_by(offer.id, discounts) <= most })
    and match offer.target {
      :items(_) => times <= 1
      :bundles(bundle) => if bundle.max_times is some(most) { times <= most }
    }
}

spec fn Purchase.has_no_rivals(self, discounts: [Discount]) -> Bool {
  used = @offers.filter(offer => times_used(offer.id, discounts) > 0)
  every offer in used {
    every other in used {
      if other.id != offer.id {
        not offer.is_exclusive
          and not offer.excludes.has(other.id)
          and (offer.group is none or offer.group != other.group)
      }
    }
  }
}

pub spec fn Purchase.is_on_its_own_products(self, discount: Discount) -> Bool {
  any offer in @offers {
    offer.id == discount.offer and every share in discount.shares {
      share.unit < @goods.size
        and any selector in offer.target.selectors() { selector.selects(@goods[share.unit]) }
    }
  }
}

pub spec fn Purchase.respects_full_price(self, discount: Discount, earlier: [Discount]) -> Bool {
  every offer in @offers {
    if offer.id == discount.offer and offer.full_price_only {
      every other in earlier { have_no_unit_in_common(discount.shares, other.shares) }
    }
  }
}

spec fn have_no_unit_in_common(shares: [Share], others: [Share]) -> Bool {
  every share in shares {
    every other in others { share.unit != other.unit }
  }
}

// Each offer is listed just once, as either used or skipped, and nothing else is.
pub spec fn Purchase.is_covered_by(self, used: [UsedOffer], skipped: [SkippedOffer]) -> Bool {
  used.size + skipped.size == @offers.size
    and every offer in @offers { times_listed(offer.id, used, skipped) == 1 }
}

pub spec fn times_listed(id: Text, used: [UsedOffer], skipped: [SkippedOffer]) -> Int {
  used.count(each => each.offer == id) + skipped.count(each => each.offer == id)
}

// Each used offer saves something, and sums up its discounts. No other offer has any.
pub spec fn are_tallies(used: [UsedOffer], discounts: [Discount]) -> Bool {
  (every each in used { each.saving > 0 and each.is_tally_of(discounts) })
    and every discount in discounts {
      any each in used { each.offer == discount.offer }
    }
}
