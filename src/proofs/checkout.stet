// Why discounts that are each allowed do no harm together.

part of checkout

pub proof fn no_harm_is_done(checkout: Checkout, discounts: [Discount]) {
  require are_in_order(checkout.offers), every offer in checkout.offers { offer.is_workable() }
  require checkout.allows_all(discounts)
  claim checkout.does_no_harm(discounts)

  limits_are_kept(checkout, discounts)
  prove every at, discount in discounts { checkout.is_on_its_own_products(discount) } by {
    prove every offer in checkout.offers {
      every basket: Basket {
        if offer.id == discount.offer
            and is_reward_for(basket, discount, offer, checkout.goods, discounts[..at]) {
          checkout.is_on_its_own_products(discount)
        }
      }
    } by {
      shares_are_seated(basket, discount, offer, checkout.goods, discounts[..at])
    }
  }

  prove every at, discount in discounts {
    checkout.respects_full_price(discount, discounts[..at])
  } by {
    an_allowed_discount_respects_full_price(checkout, discount, discounts[..at])
  }
}

proof fn shares_are_seated(
  basket: Basket,
  discount: Discount,
  offer: Offer,
  goods: [Line],
  earlier: [Discount],
) {
  require is_reward_for(basket, discount, offer, goods, earlier)
  claim every share in discount.shares {
    share.unit < goods.size
      and any selector in offer.target.selectors() { selector.selects(goods[share.unit]) }
  }
}

proof fn an_allowed_discount_respects_full_price(
  checkout: Checkout,
  discount: Discount,
  earlier: [Discount],
) {
  require are_in_order(checkout.offers), checkout.allows(discount, earlier)
  claim checkout.respects_full_price(discount, earlier)

  prove every offer in checkout.offers {
    every basket: Basket {
      if offer.full_price_only and is_reward_for(basket, discount, offer, checkout.goods, earlier) {
        every share in discount.shares { not has_a_share(share.unit, earlier) }
      }
    }
  } by {
    prove every seat in basket.seats { not has_a_share(seat.unit, earlier) }
  }
}

spec fn Checkout.only_combines(self, discounts: [Discount]) -> Bool {
  every offer in @offers {
    every other in @offers {
      if other.id != offer.id
          and times_used(offer.id, discounts) > 0
          and times_used(other.id, discounts) > 0 {
        offer.combines_with(other)
      }
    }
  }
}

proof fn limits_are_kept(checkout: Checkout, discounts: [Discount]) {
  require are_in_order(checkout.offers), every offer in checkout.offers { offer.is_workable() }
  require checkout.allows_all(discounts)
  claim every offer in checkout.offers { is_within_limits(offer, discounts) }
  claim checkout.only_combines(discounts)
  decreases discounts.size

  if discounts.last() is some(last) {
    spec earlier = discounts[..discounts.size - 1]
    limits_are_kept(checkout, earlier)
  }
}
