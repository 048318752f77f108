// Works out what one offer would do to a cart, and does it if that offer is chosen.

import ./explanation { Gap, Reason }
import ./ledger { Ledger, Unit, are_positions, price_at }
import ./offer { Offer }
import ./rulebook { Rule }
import ./selector { Matches }

pub data Plan { members: List<Size>, saving: Int }

pub type Attempt = planned(Plan) | short(List<Gap>)

pub fn Attempt.obstacles(self) -> List<Reason> {
  match self {
    :planned(plan) => if plan.saving == 0 { [:no_saving] } else { [] }
    :short(gaps) => gaps.map(gap => Reason.needs_units(gap))
  }
}

pub fn attempt(rule: Rule, units: [Unit], matches: Matches) -> Attempt {
  var members = List<Size>()
  for at, unit in units {
    if is_available(unit, rule.offer) and matches.selects(rule.selectors[0], unit.line) {
      members.push(at)
    }
  }

  if members.is_empty() { return :short([Gap { slot: 0, count: 1 }]) }
  saving = rule.offer.reward.saving(members.sum(member => units[member].price))
  :planned(Plan { members, saving: min(saving, rule.offer.max_saving else saving) })
}

fn is_available(unit: Unit, offer: Offer) -> Bool {
  not offer.full_price_only or (unit.bundle is none and unit.price == unit.list_price)
}

// Grants the plan's discount, and returns what it saved.
pub fn Plan.apply(self, offer: Offer, edit ledger: Ledger) -> Int {
  ledger.grant(offer.id, @saving, @members, false)
  @saving
}
