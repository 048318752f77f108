// Holds some of a shop's offers back, and explains the ones that then go unused.

part meanings/holding, proofs/holding

import ./conditions { Shopper }
import ./explanation { Reason, SkippedOffer, UsedOffer, name_rivals }
import ./ledger { Cents, Discount }
import ./meanings/purchase { Purchase, is_within_limits }
import ./meanings/terms { times_used }
import ./offer { Offer }
import ./pricing { price }
import ./ready { ReadyLines }
import ./rulebook { Rule, Rulebook, are_in_order }

// The offer with this id may only be used this many times. With none, it's left out.
pub data Hold { offer: Text, uses: Size }

// `saving` is how much the total would rise if just this offer were released.
pub data HeldOffer { offer: Text, uses: Size, saving: Int }

pub fn holds_of(held: [HeldOffer]) -> List<Hold> {
  held.map(each => Hold { offer: each.offer, uses: each.uses })
}

// Returns the uses that the offer is allowed, or none if it isn't held back.
pub fn allowance(holds: [Hold], id: Str) -> Size? {
  claim result == uses_allowed(id, holds)

  holds.first_where(hold => hold.offer == id)?.uses
}

// Works out what each hold saves by pricing the cart without it, and drops any that saves nothing.
// So a mistake in the search that proposed them could never make a quote dearer, or untrue.
pub fn weigh(
  take holds: List<Hold>,
  rulebook: Rulebook,
  ready: ReadyLines,
  shopper: Shopper,
) -> List<HeldOffer> {
  claim every each in result {
    any hold in old holds { hold.offer == each.offer }
  }

  claim if not result.is_empty() {
    total_holding(holds_of(result), rulebook, ready, shopper)
      < total_holding([], rulebook, ready, shopper)
  }

  claim every each in result {
    each.saving > 0
      and each.saving
        == total_holding(releasing(holds_of(result), each.offer), rulebook, ready, shopper)
          - total_holding(holds_of(result), rulebook, ready, shopper)
  }

  holds.sort_by(hold => hold.offer[..])
  while not holds.is_empty() {
    invariant every hold in holds { (old holds).has(hold) }
    decreases holds.size

    total = total_holding(holds, rulebook, ready, shopper)
    if total >= total_holding([], rulebook, ready, shopper) { break }

    held = weigh_each(holds, total, rulebook, ready, shopper)
    needless = held.first_where(each => each.saving <= 0) else return held
    holds = releasing(holds, needless.offer)
  }

  []
}

fn weigh_each(
  holds: [Hold],
  total: Cents,
  rulebook: Rulebook,
  ready: ReadyLines,
  shopper: Shopper,
) -> List<HeldOffer> {
  claim holds_of(result) == holds
  claim every each in result {
    each.saving == total_holding(releasing(holds, each.offer), rulebook, ready, shopper) - total
  }

  var held = List<HeldOffer>()
  for at, hold in holds {
    invariant held.size == at and every i, each in held {
      each.offer == holds[i].offer
        and each.uses == holds[i].uses
        and each.saving
          == total_holding(releasing(holds, each.offer), rulebook, ready, shopper) - total
    }

    released = total_holding(releasing(holds, hold.offer), rulebook, ready, shopper)
    held.push(HeldOffer { offer: hold.offer, uses: hold.uses, saving: released - total })
  }

  held
}

pub fn releasing(holds: [Hold], id: Str) -> List<Hold> { holds.filter(hold => hold.offer != id) }

pub fn total_holding(
  holds: [Hold],
  rulebook: Rulebook,
  ready: ReadyLines,
  shopper: Shopper,
) -> Int {
  claim result >= 0

  (ledger, _, _) = price(rulebook.holding(holds), ready, shopper)
  ledger.total()
}

// Gives each held-back offer that isn't used that as its reason, in place of any that it had.
pub fn explain_holds(
  skipped: [SkippedOffer],
  used: [UsedOffer],
  holds: [Hold],
  rules: [Rule],
  purchase: ProofOnly<Purchase>,
) -> List<SkippedOffer> {
  proved require are_in_order(purchase.offers) and purchase.offers.size == rules.size
  proved require every at, rule in rules {
    rule.offer == purchase.offers[at] and rule.knows_its_rivals(purchase.offers)
  }

  proved require every each in used {
    any offer in purchase.offers { offer.id == each.offer }
  }

  claim explains_holds(result, skipped, used, holds, purchase)
  claim if holds.is_empty() { result == skipped }

  var explained = skipped.filter(each => allowance(holds, each.offer) is none)
  spec kept = explained
  for at, rule in rules {
    invariant every i in kept.size..explained.size {
      any offer in purchase.offers {
        is_idle(offer.id, used, holds) and says_held_back(explained[i], offer, used, purchase)
      }
    }

    invariant every i, offer in purchase.offers {
      explained[kept.size..].count(each => each.offer == offer.id)
        == Int(i < at and is_idle(offer.id, used, holds))
    }

    id = rule.offer.id
    if allowance(holds, id) is none or used.any(each => each.offer == id) { continue }

    reasons = [Reason.held_back] + name_rivals(rule, used, purchase)
    explained.push(SkippedOffer { offer: id, reasons, is_near: false })
  }

  explained
}
