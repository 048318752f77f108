// Holds some of a shop's offers back, and explains the ones that then go unused.

import ./cart { Line }
import ./conditions { Shopper }
import ./explanation { Reason, SkippedOffer, UsedOffer }
import ./pricing { price }
import ./rulebook { Rule, Rulebook }

// The offer with this id may only be used this many times. With none, it's left out.
pub data Hold { offer: Text, uses: Size }

// `saving` is how much the total would rise if just this offer were released.
pub data HeldOffer { offer: Text, uses: Size, saving: Int }

pub fn holds_of(held: [HeldOffer]) -> List<Hold> {
  held.map(each => Hold { offer: each.offer, uses: each.uses })
}

// Returns the uses that the offer is allowed, or none if it isn't held back.
pub fn allowance(holds: [Hold], id: Str) -> Size? {
  holds.first_where(hold => hold.offer == id)?.uses
}

// Works out what each hold saves by pricing the cart without it, and drops any that saves nothing.
// So a mistake in the search that proposed them could never make a quote dearer, or untrue.
pub fn weigh(
  take holds: List<Hold>,
  rulebook: Rulebook,
  lines: [Line],
  shopper: Shopper,
) -> List<HeldOffer> {
  holds.sort_by(hold => hold.offer[..])
  while not holds.is_empty() {
    total = total_holding(holds, rulebook, lines, shopper)
    if total >= total_holding([], rulebook, lines, shopper) { break }

    held = holds.map(hold => {
      released = total_holding(releasing(holds, hold.offer), rulebook, lines, shopper)
      HeldOffer { offer: hold.offer, uses: hold.uses, saving: released - total }
    })

    needless = held.first_where(each => each.saving <= 0) else return held
    holds = releasing(holds, needless.offer)
  }

  []
}

fn releasing(holds: [Hold], id: Str) -> List<Hold> { holds.filter(hold => hold.offer != id) }

fn total_holding(holds: [Hold], rulebook: Rulebook, lines: [Line], shopper: Shopper) -> Int {
  (ledger, _, _) = price(rulebook.holding(holds), lines, shopper)
  ledger.units.sum(unit => unit.price)
}

// Gives each held-back offer that isn't used that as its reason, in place of any that it had.
pub fn explain_holds(
  skipped: [SkippedOffer],
  used: [UsedOffer],
  holds: [Hold],
  rules: [Rule],
) -> List<SkippedOffer> {
  unused = rules.filter(rule => {
    allowance(holds, rule.offer.id) is not none
      and not used.any(each => each.offer == rule.offer.id)
  })

  skipped.filter(each => allowance(holds, each.offer) is none)
    + unused.map(rule => explain_hold(rule, used))
}

fn explain_hold(rule: Rule, used: [UsedOffer]) -> SkippedOffer {
  rivals = used.filter(each => rule.rivals.has(each.offer))
  SkippedOffer {
    offer: rule.offer.id,
    reasons: [Reason.held_back] + rivals.map(rival => Reason.conflicts_with(rival.offer)),
    is_near: false,
  }
}
