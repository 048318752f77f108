// Why holding offers back keeps to the shop's own terms.

part of holding

// Holding back only tightens the shop's terms.
pub proof fn holding_does_no_harm(
  shop: Purchase,
  held: Purchase,
  holds: [Hold],
  discounts: [Discount],
) {
  require are_in_order(shop.offers), every offer in shop.offers { offer.is_workable() }
  require are_held(held.offers, shop.offers, holds), held.goods == shop.goods
  require held.does_no_harm(discounts)
  claim shop.does_no_harm(discounts) and are_kept(holds, shop.offers, discounts)

  prove every offer in shop.offers {
    if is_left_out(offer.id, holds) {
      every discount in discounts { discount.offer != offer.id }
    }
  }

  prove every offer in shop.offers { is_within_limits(offer, discounts) }
}
