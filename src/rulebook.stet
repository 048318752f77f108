// Compiles offers, doing once all the work that doesn't depend on a cart.

import ./conditions { coupon_key }
import ./offer { Offer, OfferError }
import ./selector { SelectorId, SelectorIndex }

// A valid offer, with its selectors indexed.
pub data Rule {
  offer: Offer,
  selectors: List<SelectorId>,  // There's one for each slot of the target.
  threshold_selector: SelectorId?,
  coupon_key: Text?,
  rivals: Set<Text>,  // The ids of the offers that it can't be combined with.
}

pub type Rulebook {
  pub readonly rules: List<Rule>,        // These are sorted by falling priority, and then by id.
  pub readonly tiers: List<List<Size>>,  // The positions of the rules that share each priority.
  pub readonly selectors: SelectorIndex,
  coupon_keys: Set<Text>,
}

pub fn Rulebook.new(offers: [Offer]) -> Rulebook fails OfferError {
  check_offers(offers)

  sorted = offers.sorted_by(offer => (-i128(offer.priority), offer.id[..]))
  var selectors = SelectorIndex()
  rules = sorted.map(offer => compile_rule(offer, offers, edit selectors))
  positions: List<Size> = List.filled_by(rules.size, at => at)
  tiers = positions.chunks_by(at => sorted[at].priority).map(tier => copy tier)
  coupon_keys = Set.of(rules.filter_map(rule => rule.coupon_key))
  Rulebook { rules, tiers, selectors, coupon_keys }
}

pub fn Rulebook.has_coupon(self, code: Str) -> Bool { @coupon_keys.has(coupon_key(code)) }

fn check_offers(offers: [Offer]) fails OfferError {
  var ids = Set<Text>()
  for offer in offers {
    if offer.fault() is some(fault) { fail OfferError { offer: offer.id, fault } }
    if not ids.add(offer.id) { fail OfferError { offer: offer.id, fault: :duplicate_id } }
  }

  // A misspelled id would silently let two offers combine.
  if offers.first_where(offer => offer.excludes.any(id => not ids.has(id))) is some(offer) {
    fail OfferError { offer: offer.id, fault: :unknown_exclusion }
  }
}

fn compile_rule(offer: Offer, all: [Offer], edit index: SelectorIndex) -> Rule {
  selectors: List<SelectorId> = match offer.target {
    :items(selector) => [index.add(selector)]
    :bundles(bundle) => bundle.slots.map(slot => index.add(slot.items))
  }

  rivals = all.filter_map(other => if offer.conflicts_with(other) { copy other.id } else { none })
  Rule {
    offer,
    selectors,
    threshold_selector: offer.threshold.map(threshold => index.add(threshold.items)),
    coupon_key: offer.coupon.map(code => coupon_key(code)),
    rivals: Set.of(rivals),
  }
}
