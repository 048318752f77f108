// Compiles offers, doing once all the work that doesn't depend on a cart.

import ./cart { are_units_of }
import ./holding { Hold, allowance, are_held, is_limited }
import ./ledger { Unit, prices_are_in_range }
import ./offer { Offer, OfferError, are_valid }
import ./selector { Matches, Selector, SelectorId, SelectorIndex }
import ./spelling { coupon_key, key_of }

// A valid offer, with its selectors indexed.
pub data Rule {
  offer: Offer,
  selectors: List<SelectorId>,  // There's one for each slot of the target.
  threshold_selector: SelectorId?,
  coupon_key: Text?,

  // The ids of the offers that it can't be combined with, and whose priority is at least its own.
  rivals: Set<Text>,
}

pub fn Rule.limited_to(self, uses: Int) -> Rule {
  proved require uses >= 1
  claim is_limited(result.offer, @offer, uses)
    and identical(result, Rule { ..self, offer: result.offer })
  claim result.offer.target.selectors() == @offer.target.selectors()
  claim if @offer.is_workable() { result.offer.is_workable() }

  Rule { ..self, offer: @offer.limited_to(uses) }
}

// The rule says what its offer says, given the index's selectors and all of the shop's offers.
pub spec fn Rule.is_faithful(self, selectors: [Selector], offers: [Offer]) -> Bool {
  @offer.is_workable()
    and @is_indexed_in(selectors)
    and @knows_its_coupon()
    and @knows_its_rivals(offers)
}

// The rule can be tried on these units, whose lines have been matched against its selectors.
pub spec fn Rule.is_ready_for(self, units: [Unit], matches: Matches) -> Bool {
  @offer.is_workable()
    and @is_indexed_in(matches.selectors)
    and are_units_of(units, matches.lines)
    and prices_are_in_range(units)
    and units.sum(unit => unit.list_price) <= Int.max_value()
}

pub spec fn Rule.is_indexed_in(self, selectors: [Selector]) -> Bool {
  @selectors.size == @offer.target.selectors().size
    and (every slot, id in @selectors {
      id < selectors.size and selectors[id] == @offer.target.selectors()[slot]
    })
    and match @offer.threshold {
      some(threshold) =>
        @threshold_selector is some(id) and id < selectors.size and selectors[id] == threshold.items
      none => @threshold_selector is none
    }
}

pub spec fn Rule.knows_its_coupon(self) -> Bool {
  match @offer.coupon {
    some(code) => @coupon_key is not none and @coupon_key == key_of(code)
    none => @coupon_key is none
  }
}

pub spec fn Rule.knows_its_rivals(self, offers: [Offer]) -> Bool {
  every other in offers {
    @rivals.has(other.id)
      == (other.id != @offer.id
        and other.priority >= @offer.priority
        and not @offer.combines_with(other))
  }
}

pub type Rulebook {
  pub readonly rules: List<Rule>,  // These are sorted by falling priority, and then by id.
  pub readonly selectors: SelectorIndex,
  coupon_keys: Set<Text>,
}
  claim are_in_order(@rules.map(rule => rule.offer))
  claim every rule in @rules {
    rule.is_faithful(@selectors.selectors, @rules.map(each => each.offer))
  }

pub spec fn Rulebook.offers(self) -> [Offer] { @rules.map(rule => rule.offer) }

pub spec fn Rulebook.has_offer(self, offer: Offer) -> Bool {
  any rule in @rules { rule.offer == offer }
}

// No two offers have the same id, and their priorities never rise.
pub spec fn are_in_order(offers: [Offer]) -> Bool {
  every i, offer in offers {
    every j in 0..i {
      offers[j].id != offer.id and offers[j].priority >= offer.priority
    }
  }
}

pub fn Rulebook.new(offers: [Offer]) -> Rulebook fails OfferError {
  claim succeeds == are_valid(offers)
  claim if succeeds { is_permutation(result.offers(), offers) }

  check_offers(offers)

  sorted = offers.sorted_by(offer => (-i128(offer.priority), offer.id[..]))
  prove sorted.all_distinct(offer => offer.id)
  prove are_in_order(sorted)
  var selectors = SelectorIndex(), rules = List<Rule>()
  for at, offer in sorted {
    invariant rules.size == at
    invariant every i, rule in rules {
      rule.offer == sorted[i] and rule.is_faithful(selectors.selectors, sorted)
    }

    rules.push(compile_rule(offer, sorted, edit selectors))
  }

  prove rules.map(rule => rule.offer) == sorted
  coupon_keys = Set.of(rules.filter_map(rule => rule.coupon_key))
  Rulebook { rules, selectors, coupon_keys }
}

// Returns the rulebook as though the shop had set these limits. It still knows every coupon.
pub fn Rulebook.holding(self, holds: [Hold]) -> Rulebook {
  claim if holds.is_empty() { identical(result, self) }
  claim are_held(result.offers(), @offers(), holds)

  if holds.is_empty() { return self }

  var rules = List<Rule>()
  for at, rule in @rules {
    invariant are_held(rules.map(each => each.offer), @offers()[..at], holds)
    invariant every each in rules { each.is_faithful(@selectors.selectors, @offers()) }

    match allowance(holds, rule.offer.id) {
      none => rules.push(rule)
      some(uses) => if uses > 0 { rules.push(rule.limited_to(uses)) }
    }
  }

  Rulebook { ..self, rules }
}

// Returns the position just past the rules that have the same priority as this one.
pub fn Rulebook.tier_end(self, start: Size) -> Size {
  proved require start < @rules.size
  claim start < result <= @rules.size
  claim every at in start..@rules.size {
    (at < result) == (@rules[at].offer.priority == @rules[start].offer.priority)
  }

  var end = start + 1
  while end < @rules.size and @rules[end].offer.priority == @rules[start].offer.priority {
    end += 1
  }

  end
}

pub fn Rulebook.has_coupon(self, code: Str) -> Bool { @coupon_keys.has(coupon_key(code)) }

// Returns how many different coupons of the shop's are among these codes.
pub fn Rulebook.count_coupons(self, codes: [Text]) -> Int {
  Set.of(codes.map(code => coupon_key(code))).count(key => @coupon_keys.has(key))
}

fn check_offers(offers: [Offer]) fails OfferError {
  claim succeeds == are_valid(offers)

  var ids = Set<Text>()
  for at, offer in offers {
    invariant every id: Text { ids.has(id) == offers[..at].any(each => each.id == id) }
    invariant offers[..at].all_distinct(each => each.id)
      and offers[..at].all(each => each.fault() is none)

    if offer.fault() is some(fault) { fail OfferError { offer: offer.id, fault } }
    if not ids.add(offer.id) { fail OfferError { offer: offer.id, fault: :duplicate_id } }
  }

  // A misspelled id would silently let two offers combine.
  if offers.first_where(offer => offer.excludes.any(id => not ids.has(id))) is some(offer) {
    fail OfferError { offer: offer.id, fault: :unknown_exclusion }
  }
}

fn compile_rule(offer: Offer, all: [Offer], edit index: SelectorIndex) -> Rule {
  proved require all.all_distinct(other => other.id)
  claim result.offer == offer and result.is_indexed_in(index.selectors)
  claim result.knows_its_coupon() and result.knows_its_rivals(all)
  claim (old index.selectors).is_prefix_of(index.selectors)

  var selectors = List<SelectorId>()
  match offer.target {
    :items(selector) => selectors.push(index.add(selector))
    :bundles(bundle) => for at, slot in bundle.slots {
      invariant selectors.size == at and (old index.selectors).is_prefix_of(index.selectors)
      invariant every i, id in selectors {
        id < index.selectors.size and index.selectors[id] == bundle.slots[i].items
      }

      selectors.push(index.add(slot.items))
    }
  }

  rivals = all.filter_map(
    other => if other.priority >= offer.priority and offer.conflicts_with(other) {
      copy other.id
    } else {
      none
    }
  )
  Rule {
    offer,
    selectors,
    threshold_selector: offer.threshold.map(threshold => index.add(threshold.items)),
    coupon_key: offer.coupon.map(code => coupon_key(code)),
    rivals: Set.of(rivals),
  }
}
