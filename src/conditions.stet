// Tests an offer's dates, coupon, customer and spending threshold against a cart.

import ./cart { Cart, Line }
import ./explanation { Reason }
import ./ledger { Cents, Discount, Unit }
import ./meanings/purchase { Purchase, spend_in }
import ./meanings/terms { items_of }
import ./offer { Offer }
import ./rulebook { Rule }
import ./selector { Matches }
import ./spelling { coupon_key, key_of }

// Everything about a cart apart from its lines. The coupons are in the form that they're compared
// in.
pub type Shopper {
  now: Moment,
  typed: ProofOnly<List<Text>>,
  coupon_keys: List<Text>,
  tags: List<Text>,
}
  claim @coupon_keys.size == @typed.size
    and every at, key in @coupon_keys { key_of(@typed[at]) == key }

pub spec fn Shopper.purchase(self, offers: [Offer], goods: [Line]) -> Purchase {
  Purchase { offers, goods, now: @now, coupons: @typed, customer_tags: @tags }
}

pub fn Shopper.new(cart: Cart) -> Shopper {
  Shopper {
    now: cart.now,
    typed: proof_only(cart.coupons),
    coupon_keys: cart.coupons.map(code => coupon_key(code)),
    tags: cart.customer_tags,
  }
}

// Returns what the units that count toward the rule's threshold cost now, or 0 if it has none.
pub fn spend_toward(rule: Rule, units: [Unit], matches: Matches) -> Int {
  proved require rule.is_ready_for(units, matches)
  claim result >= 0 and result == spend_in(items_of(units, matches.lines), rule.offer)

  selector = rule.threshold_selector else return 0
  var spend = 0
  for at, unit in units {
    invariant 0 <= spend <= units[..at].sum(each => each.list_price)
    invariant spend == spend_in(items_of(units, matches.lines)[..at], rule.offer)

    if matches.selects(selector, unit.line) { spend += unit.price }
  }

  spend
}

pub fn unmet_conditions(
  rule: Rule,
  shopper: Shopper,
  spend: Cents,
  purchase: ProofOnly<Purchase>,
  discounts: ProofOnly<List<Discount>>,
) -> List<Reason> {
  proved require rule.knows_its_coupon()
    and purchase == shopper.purchase(purchase.offers, purchase.goods)
  proved require spend == purchase.spend(rule.offer, discounts)
  claim purchase.are_all_unmet(result, rule.offer, discounts)

  offer = rule.offer
  var reasons = List<Reason>()
  if offer.starts is some(starts) and shopper.now < starts { reasons.push(:not_started) }
  if offer.ends is some(ends) and shopper.now >= ends { reasons.push(:ended) }
  if offer.customer_tag is some(tag) and not shopper.tags.has(tag) {
    reasons.push(:needs_customer_tag(tag))
  }

  if rule.coupon_key is some(key) and not shopper.coupon_keys.has(key) {
    reasons.push(:needs_coupon)
  }

  if offer.threshold is some(threshold) and spend < threshold.amount {
    reasons.push(:needs_spend(threshold.amount - spend))
  }

  reasons
}
