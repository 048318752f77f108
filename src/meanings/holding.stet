// What the claims mean by holding offers back.

part of holding

// These are the shop's offers apart from those that are left out, each with any limit that it's
// given.
pub spec fn are_held(offers: [Offer], originals: [Offer], holds: [Hold]) -> Bool {
  (every offer in offers {
    any original in originals { is_held(offer, original, holds) }
  })
    and every original in originals {
      is_left_out(original.id, holds) or any offer in offers { is_held(offer, original, holds) }
    }
}

pub spec fn uses_allowed(id: Text, holds: [Hold]) -> Size? {
  holds.first_where(hold => hold.offer == id)?.uses
}

spec fn is_left_out(id: Text, holds: [Hold]) -> Bool { uses_allowed(id, holds) == 0 }

pub spec fn is_held(offer: Offer, original: Offer, holds: [Hold]) -> Bool {
  match uses_allowed(original.id, holds) {
    none => offer == original
    some(uses) => uses >= 1 and is_limited(offer, original, uses)
  }
}

// Only a bundle's limit differs, and it's the lower of the two.
pub spec fn is_limited(offer: Offer, original: Offer, uses: Int) -> Bool {
  offer == Offer { ..original, target: offer.target } and match original.target {
    :items(_) => offer.target == original.target
    :bundles(whole) => offer.target is :bundles(bundle)
      and bundle.slots == whole.slots
      and bundle.cheapest == whole.cheapest
      and bundle.max_times is some(most)
      and most == min(uses, whole.max_times else uses)
  }
}

// The offers that aren't held back keep their explanations. After those comes one for each
// held-back offer that isn't used, and nothing else.
pub spec fn explains_holds(
  skipped: [SkippedOffer],
  ordinary: [SkippedOffer],
  used: [UsedOffer],
  holds: [Hold],
  purchase: Purchase,
) -> Bool {
  kept = not_held(ordinary, holds)
  kept.is_prefix_of(skipped)
    and (every i in kept.size..skipped.size {
      any offer in purchase.offers {
        is_idle(offer.id, used, holds) and says_held_back(skipped[i], offer, used, purchase)
      }
    })
    and every offer in purchase.offers {
      skipped[kept.size..].count(each => each.offer == offer.id)
        == Int(is_idle(offer.id, used, holds))
    }
}

spec fn not_held(skipped: [SkippedOffer], holds: [Hold]) -> [SkippedOffer] {
  skipped.filter(each => uses_allowed(each.offer, holds) is none)
}

spec fn is_idle(id: Text, used: [UsedOffer], holds: [Hold]) -> Bool {
  uses_allowed(id, holds) is not none and not used.any(each => each.offer == id)
}

spec fn says_held_back(
  skipped: SkippedOffer,
  offer: Offer,
  used: [UsedOffer],
  purchase: Purchase,
) -> Bool {
  skipped.offer == offer.id
    and not skipped.is_near
    and skipped.reasons == [Reason.held_back] + purchase.conflicts(offer, used)
}

// No offer that's held back is used more often than it's allowed.
pub spec fn are_kept(holds: [Hold], offers: [Offer], discounts: [Discount]) -> Bool {
  every offer in offers {
    if uses_allowed(offer.id, holds) is some(uses) { times_used(offer.id, discounts) <= uses }
  }
}
