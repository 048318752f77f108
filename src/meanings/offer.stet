// What the claims mean by valid offers, and by an offer's rivals, slots and reward.

part of offer

// No offer has a fault, each has an id of its own, and each one that's excluded exists.
pub spec fn are_valid(offers: [Offer]) -> Bool {
  offers.all_distinct(offer => offer.id) and every offer in offers {
    offer.fault() is none and every id in offer.excludes { offers.any(other => other.id == id) }
  }
}

pub spec fn Offer.combines_with(self, other: Offer) -> Bool {
  not @is_exclusive
    and not other.is_exclusive
    and not @excludes.has(other.id)
    and not other.excludes.has(@id)
    and not (@group is some(group) and other.group == group)
}

// The selector of each slot. An offer that isn't a bundle has just slot 0.
pub spec fn Target.selectors(self) -> [Selector] {
  match self {
    :items(selector) => [selector]
    :bundles(bundle) => bundle.slots.map(slot => slot.items)
  }
}

pub spec fn sizes_of(bundle: Bundle) -> [Int] { bundle.slots.map(slot => slot.count) }

// A "buy X, get Y" bundle has two slots, one of which only qualifies.
pub spec fn Bundle.is_gift(self) -> Bool { @slots.size == 2 and @is_paid(0) != @is_paid(1) }

pub spec fn Bundle.is_paid(self, slot: Int) -> Bool {
  @slots.get(slot) is some(each) and each.only_qualifies
}

// Half a cent goes to the shopper, and no reward raises a price or takes off more than it.
pub spec fn Reward.takes_off(self, worth: Int) -> Int {
  match self {
    :percent_off(basis_points) => (worth * basis_points + 5000) / 10_000
    :amount_off(amount) => if worth < amount { worth } else { amount }
    :fixed_price(price) => if worth > price { worth - price } else { 0 }
  }
}
