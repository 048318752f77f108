// Holds some of a shop's offers back, and explains the ones that then go unused.

import ./explanation { Reason, SkippedOffer, UsedOffer }
import ./rulebook { Rule }

// The offer with this id may only be used this many times. With none, it's left out.
pub data Hold { offer: Text, uses: Size }

// Returns the uses that the offer is allowed, or none if it isn't held back.
pub fn allowance(holds: [Hold], id: Str) -> Size? {
  holds.first_where(hold => hold.offer == id)?.uses
}

// Gives each held-back offer that isn't used that as its reason, in place of any that it had.
pub fn explain_holds(
  skipped: [SkippedOffer],
  used: [UsedOffer],
  holds: [Hold],
  rules: [Rule],
) -> List<SkippedOffer> {
  unused = rules.filter(rule => {
    allowance(holds, rule.offer.id) is not none
      and not used.any(each => each.offer == rule.offer.id)
  })

  skipped.filter(each => allowance(holds, each.offer) is none)
    + unused.map(rule => explain_hold(rule, used))
}

fn explain_hold(rule: Rule, used: [UsedOffer]) -> SkippedOffer {
  rivals = used.filter(each => rule.rivals.has(each.offer))
  SkippedOffer {
    offer: rule.offer.id,
    reasons: [Reason.held_back] + rivals.map(rival => Reason.conflicts_with(rival.offer)),
    is_near: false,
  }
}
