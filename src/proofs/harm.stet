// Why discounts that are each allowed do no harm together.

import ../basket { Basket }
import ../cart { Line }
import ../ledger { Discount, has_a_share }
import ../meanings/purchase { Purchase, is_within_limits }
import ../meanings/terms { is_reward_for, times_used }
import ../offer { Offer }
import ../rulebook { are_in_order }

pub proof fn no_harm_is_done(purchase: Purchase, discounts: [Discount]) {
  require are_in_order(purchase.offers), every offer in purchase.offers { offer.is_workable() }
  require purchase.allows_all(discounts)
  claim purchase.does_no_harm(discounts)

  limits_are_kept(purchase, discounts)
  prove every at, discount in discounts { purchase.is_on_its_own_products(discount) } by {
    prove every offer in purchase.offers {
      every basket: Basket {
        if offer.id == discount.offer
            and is_reward_for(basket, discount, offer, purchase.goods, discounts[..at]) {
          purchase.is_on_its_own_products(discount)
        }
      }
    } by {
      shares_are_seated(basket, discount, offer, purchase.goods, discounts[..at])
    }
  }

  prove every at, discount in discounts {
    purchase.respects_full_price(discount, discounts[..at])
  } by {
    an_allowed_discount_respects_full_price(purchase, discount, discounts[..at])
  }
}

proof fn shares_are_seated(
  basket: Basket,
  discount: Discount,
  offer: Offer,
  goods: [Line],
  earlier: [Discount],
) {
  require is_reward_for(basket, discount, offer, goods, earlier)
  claim every share in discount.shares {
    share.unit < goods.size
      and any selector in offer.target.selectors() { selector.selects(goods[share.unit]) }
  }
}

proof fn an_allowed_discount_respects_full_price(
  purchase: Purchase,
  discount: Discount,
  earlier: [Discount],
) {
  require are_in_order(purchase.offers), purchase.allows(discount, earlier)
  claim purchase.respects_full_price(discount, earlier)

  prove every offer in purchase.offers {
    every basket: Basket {
      if offer.full_price_only and is_reward_for(basket, discount, offer, purchase.goods, earlier) {
        every share in discount.shares { not has_a_share(share.unit, earlier) }
      }
    }
  } by {
    prove every seat in basket.seats { not has_a_share(seat.unit, earlier) }
  }
}

spec fn only_combines(purchase: Purchase, discounts: [Discount]) -> Bool {
  every offer in purchase.offers {
    every other in purchase.offers {
      if other.id != offer.id
          and times_used(offer.id, discounts) > 0
          and times_used(other.id, discounts) > 0 {
        offer.combines_with(other)
      }
    }
  }
}

proof fn limits_are_kept(purchase: Purchase, discounts: [Discount]) {
  require are_in_order(purchase.offers), every offer in purchase.offers { offer.is_workable() }
  require purchase.allows_all(discounts)
  claim every offer in purchase.offers { is_within_limits(offer, discounts) }
  claim only_combines(purchase, discounts)
  decreases discounts.size

  if discounts.last() is some(last) {
    spec earlier = discounts[..discounts.size - 1]
    limits_are_kept(purchase, earlier)
  }
}
