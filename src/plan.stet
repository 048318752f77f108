// Works out what one offer would do to a cart, and does it if that offer is chosen.

import ./bundling { Basket, Layout, Pool, Seat }
import ./explanation { Gap, UsedOffer }
import ./ledger { Ledger, Unit }
import ./offer { Bundle, Offer }
import ./rulebook { Rule }
import ./selector { Matches }

pub data Plan { layout: Layout, saving: Int }

pub type Attempt = planned(Plan) | short(List<Gap>)

pub fn attempt(rule: Rule, units: [Unit], matches: Matches) -> Attempt {
  claim if result is :planned(plan) { plan.layout.suits(units, rule.offer.is_bundle()) }

  match rule.offer.target {
    :items(_) => attempt_sale(rule, units, matches)
    :bundles(bundle) => attempt_bundles(rule, bundle, units, matches)
  }
}

fn attempt_sale(rule: Rule, units: [Unit], matches: Matches) -> Attempt {
  claim if result is :planned(plan) { plan.layout.suits(units, false) }

  members =
    available(units, rule.offer).filter(at => matches.selects(rule.selectors[0], units[at].line))
  if members.is_empty() { return :short([Gap { slot: 0, count: 1 }]) }

  seats = members.map(unit => Seat { unit, slot: 0, price: units[unit].price })
  basket = Basket { seats, worth: seats.sum(seat => Int(seat.price)) }
  :planned(Plan(rule.offer, Layout { baskets: [basket] }))
}

fn attempt_bundles(rule: Rule, bundle: Bundle, units: [Unit], matches: Matches) -> Attempt {
  claim if result is :planned(plan) { plan.layout.suits(units, true) }

  // The slots that only qualify get first pick, so that it's the cheaper unit that's rewarded.
  var slots: List<Size> = List.filled_by(bundle.slots.size, at => at)
  slots.sort_by(slot => not bundle.slots[slot].only_qualifies)
  fits_by_line = List.filled_by(matches.line_count(), line => {
    slots.filter(slot => matches.selects(rule.selectors[slot], line))
  })

  pool = Pool(bundle, units, available(units, rule.offer), fits_by_line)
  gaps = pool.gaps()
  if not gaps.is_empty() { return :short(gaps) }
  :planned(Plan(rule.offer, pool.best_layout(rule.offer.reward)))
}

// Returns the positions of the units that the offer's limits on combining let it use.
fn available(units: [Unit], offer: Offer) -> List<Size> {
  var positions = List<Size>()
  for at, unit in units {
    is_untouched = unit.bundle is none and unit.price == unit.list_price
    is_taken = unit.bundle is not none and offer.is_bundle()
    if not is_taken and (is_untouched or not offer.full_price_only) { positions.push(at) }
  }

  positions
}

fn Plan.new(offer: Offer, take layout: Layout) -> Plan {
  saving = layout.saving(offer.reward)
  Plan { layout, saving: min(saving, offer.max_saving else saving) }
}

// Grants a discount for each basket. One that would save nothing, as when the offer has reached its
// limit, is left out, so its units stay free for other bundles.
pub fn Plan.apply(self, offer: Offer, edit ledger: Ledger) -> UsedOffer {
  proved require @layout.suits(ledger.units, offer.is_bundle())
  claim ledger.units.size == old ledger.units.size
  claim ledger.units.sum(unit => unit.list_price) == (old ledger.units).sum(unit => unit.list_price)
  claim ledger.units.sum(unit => unit.price)
    == (old ledger.units).sum(unit => unit.price) - result.saving

  var saving = 0, times = 0
  for basket in @layout.baskets {
    amount = min(offer.reward.saving(basket.worth), @saving - saving)
    if amount > 0 {
      ledger.grant(
        offer.id,
        amount,
        basket.seats.map(seat => seat.unit).sorted(),
        offer.is_bundle(),
      )
      saving += amount
      times += 1
    }
  }

  UsedOffer { offer: offer.id, saving, times }
}
