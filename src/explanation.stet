// What a quote says about each offer, and how a skipped one is explained.

import ./ledger { Discount, Ledger }
import ./meanings/purchase { Purchase, are_tallies }
import ./meanings/terms { goods_of, saved_by, times_used, took_a_unit }
import ./offer { Offer }
import ./rulebook { Rule, are_in_order }
import ./selector { Matches }

// `times` counts the offer's bundles, and is 1 for any other offer.
pub data UsedOffer { offer: Text, saving: Int, times: Int }

pub spec fn UsedOffer.is_tally_of(self, discounts: [Discount]) -> Bool {
  @saving == saved_by(@offer, discounts) and @times == times_used(@offer, discounts)
}

pub data SkippedOffer {
  offer: Text,
  reasons: List<Reason>,

  // The shopper has made a start on it, and only lacks items. A rival that it names may still win.
  is_near: Bool,
} where not reasons.is_empty()

pub type Reason =
  | not_started
  | ended
  | needs_customer_tag(Text)
  | needs_coupon          // This leaves out the code, so that showing a quote can't give one away.
  | needs_spend(Int)      // The threshold's units are this many cents short.
  | conflicts_with(Text)  // It can't be combined with this offer, which was used.
  | needs_units(Gap)
  | units_taken_by(Text)  // This offer used units that would have fit a slot that's short.
  | no_saving             // The units already cost no more than the offer would make them.
  | held_back             // A best-price quote left it out, or limited it and then didn't use it.

// A slot is short of this many units. An offer that isn't a bundle has just slot 0.
pub data Gap { slot: Size, count: Int }

pub fn Reason.is_mended_by_buying(self) -> Bool {
  match self {
    :needs_spend(_) | :needs_units(_) | :units_taken_by(_) => true
    :not_started | :ended | :needs_customer_tag(_) | :needs_coupon => false
    :conflicts_with(_) | :no_saving | :held_back => false
  }
}

// An offer as it stood when it was ruled out. Its rivals are left out, since more may yet be used.
pub data Refusal {
  rule: Size,
  unmet: List<Reason>,      // These are about its conditions.
  shortfall: List<Reason>,  // These are about its units.
  is_near: Bool,
}

// Its reasons are true, and something stands in its way. If it's near, no rival outranks it.
pub spec fn Refusal.is_right(self, purchase: Purchase, discounts: [Discount]) -> Bool {
  offer = purchase.offers.get(@rule) else return false
  purchase.are_true(@unmet, offer, discounts)
    and purchase.are_true(@shortfall, offer, discounts)
    and (every reason in @unmet { reason is not :conflicts_with(_) })
    and (every reason in @shortfall { reason is not :conflicts_with(_) })
    and (@unmet.size + @shortfall.size > 0
      or any discount in discounts { purchase.yields_to(offer, discount.offer) })
    and if @is_near {
      purchase.is_open(offer) and every discount in discounts {
        not (purchase.yields_to(offer, discount.offer)
          and purchase.is_above(offer.priority, discount.offer))
      }
    }
}

// Completes the explanation, once all of the used offers are known.
pub fn Refusal.explain(
  self,
  rule: Rule,
  used: [UsedOffer],
  purchase: ProofOnly<Purchase>,
  discounts: ProofOnly<List<Discount>>,
) -> SkippedOffer {
  proved require @is_right(purchase, discounts) and rule.offer == purchase.offers[@rule]
  proved require rule.offer.is_workable()
  proved require are_in_order(purchase.offers) and rule.knows_its_rivals(purchase.offers)
  proved require are_tallies(used, discounts) and every each in used {
    times_used(each.offer, discounts) > 0
      and any offer in purchase.offers { offer.id == each.offer }
  }

  claim purchase.explains(result, rule.offer, discounts)
  claim purchase.names_rivals(result.reasons, rule.offer, used)
  claim if result.is_near { purchase.might_win(rule.offer, used) }

  is_outdone = rule.offer.ceiling() is some(most)
    and used.any(each => rule.rivals.has(each.offer) and each.saving >= most)
  conflicts = name_rivals(rule, used, purchase)
  SkippedOffer {
    offer: rule.offer.id,
    reasons: @unmet + conflicts + @shortfall,
    is_near: @is_near and not is_outdone,
  }
}

pub fn name_rivals(rule: Rule, used: [UsedOffer], purchase: ProofOnly<Purchase>) -> List<Reason> {
  proved require are_in_order(purchase.offers) and rule.knows_its_rivals(purchase.offers)
  proved require every each in used {
    any offer in purchase.offers { offer.id == each.offer }
  }

  claim result == purchase.conflicts(rule.offer, used)

  used.filter(each => rule.rivals.has(each.offer)).map(rival => Reason.conflicts_with(rival.offer))
}

// Lists the gaps, and then the offers that took units which could have filled them.
pub fn explain_gaps(gaps: [Gap], rule: Rule, ledger: Ledger, matches: Matches) -> List<Reason> {
  proved require rule.is_ready_for(ledger.units, matches)
  proved require every gap in gaps { gap.slot < rule.selectors.size }
  claim result.size >= gaps.size
  claim every reason in result {
    reason is :needs_units(_)
      or (reason is :units_taken_by(id)
        and took_a_unit(id, rule.offer, goods_of(ledger.units, matches.lines), ledger.discounts))
  }

  var reasons = gaps.map(gap => Reason.needs_units(gap))
  for discount in ledger.discounts {
    is_in_the_way = not rule.offer.may_have(discount.marks()) and discount.shares.any(share => {
      line = ledger.units[share.unit].line
      gaps.any(gap => matches.selects(rule.selectors[gap.slot], line))
    })

    if is_in_the_way { _ = reasons.push_unique(:units_taken_by(discount.offer)) }
  }

  reasons
}

// Says whether some of the offer's places are filled, despite these gaps.
pub fn is_partly_filled(offer: Offer, gaps: [Gap]) -> Bool {
  proved require every gap in gaps { gap.slot < offer.target.selectors().size }

  match offer.target {
    :items(_) => false
    :bundles(bundle) =>
      gaps.size < bundle.slots.size or gaps.any(gap => gap.count < bundle.slots[gap.slot].count)
  }
}
