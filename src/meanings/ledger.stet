// What the claims mean by a receipt whose prices, shares and bundles are right.

part of ledger

pub spec fn prices_are_in_range(units: [Unit]) -> Bool {
  every unit in units { 0 <= unit.price <= unit.list_price }
}

pub spec fn shares_add_up(discounts: [Discount]) -> Bool {
  every discount in discounts {
    discount.shares.sum(share => share.amount) == discount.amount
      and every share in discount.shares { share.amount >= 0 }
  }
}

// Each unit that a bundle lists names that bundle as its only one, and is listed there just once.
pub spec fn no_unit_is_bundled_twice(units: [Unit], discounts: [Discount]) -> Bool {
  every at, discount in discounts {
    names_units_once(discount.shares, units.size)
      and if discount.is_bundle {
        every share in discount.shares { units[share.unit].bundle == at }
      }
  }
}

pub spec fn only_bundled_units_are_marked(units: [Unit], discounts: [Discount]) -> Bool {
  every at, unit in units { (unit.bundle is not none) == is_in_a_bundle(at, discounts) }
}

pub spec fn is_in_a_bundle(unit: Int, discounts: [Discount]) -> Bool {
  any discount in discounts {
    discount.is_bundle and any share in discount.shares { share.unit == unit }
  }
}

pub spec fn has_a_share(unit: Int, discounts: [Discount]) -> Bool {
  any discount in discounts {
    any share in discount.shares { share.unit == unit }
  }
}

pub spec fn names_units_once(shares: [Share], unit_count: Int) -> Bool {
  every i, share in shares {
    share.unit < unit_count and every j in 0..i { shares[j].unit < share.unit }
  }
}

pub spec fn prices_follow_shares(units: [Unit], discounts: [Discount]) -> Bool {
  every at, unit in units {
    unit.price == unit.list_price - discounts.sum(discount => share_of(at, discount.shares))
  }
}

pub spec fn share_of(unit: Int, shares: [Share]) -> Int {
  shares.sum(share => if share.unit == unit { share.amount } else { 0 })
}
