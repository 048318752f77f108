// Works out what one offer would do to a cart, and does it if that offer is chosen.

import ./explanation { Gap }
import ./ledger { Ledger, Unit, are_positions, price_at }
import ./offer { Offer }
import ./rulebook { Rule }
import ./selector { Matches }

pub data Plan { members: List<Size>, saving: Int }

pub type Attempt = planned(Plan) | short(List<Gap>)

pub fn attempt(rule: Rule, units: [Unit], matches: Matches) -> Attempt {
  var members = List<Size>()
  for at, unit in units {
    if matches.selects(rule.selectors[0], unit.line) { members.push(at) }
  }

  if members.is_empty() { return :short([Gap { slot: 0, count: 1 }]) }
  saving = rule.offer.reward.saving(members.sum(member => units[member].price))
  :planned(Plan { members, saving: min(saving, rule.offer.max_saving else saving) })
}

// Grants the plan's discount, and returns what it saved.
pub fn Plan.apply(self, offer: Offer, edit ledger: Ledger) -> Int {
  ledger.grant(offer.id, @saving, @members, false)
  @saving
}
