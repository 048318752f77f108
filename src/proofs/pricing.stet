// What stays true while a cart's offers are settled one by one.

part of pricing

// The checkout describes these rules and these units.
spec fn is_set_up(checkout: Checkout, rules: [Rule], matches: Matches, ledger: Ledger) -> Bool {
  are_in_order(checkout.offers)
    and checkout.offers.size == rules.size
    and (every at, rule in rules {
      rule.offer == checkout.offers[at] and rule.is_faithful(matches.selectors, checkout.offers)
    })
    and are_units_of(ledger.units, matches.lines)
    and checkout.goods == goods_of(ledger.units, matches.lines)
}

spec fn has_rules(checkout: Checkout, rules: [Rule]) -> Bool {
  are_in_order(checkout.offers) and checkout.offers.size == rules.size and every at, rule in rules {
    rule.offer == checkout.offers[at]
      and rule.offer.is_workable()
      and rule.knows_its_rivals(checkout.offers)
  }
}

// The rules before `end` are each listed or waiting just once, and the rest are neither.
spec fn is_settled_up_to(
  end: Int,
  offers: [Offer],
  verdicts: Verdicts,
  waiting: [Contender],
) -> Bool {
  verdicts.used.size + verdicts.refusals.size + waiting.size == end and every at, offer in offers {
    verdicts.used.count(each => each.offer == offer.id)
        + times_refused(at, verdicts.refusals)
        + times_waiting(at, waiting)
      == Int(at < end)
  }
}

spec fn times_refused(rule: Int, refusals: [Refusal]) -> Int {
  refusals.count(refusal => refusal.rule == rule)
}

spec fn times_waiting(rule: Int, waiting: [Contender]) -> Int {
  waiting.count(contender => contender.rule == rule)
}

spec fn is_right_so_far(checkout: Checkout, discounts: [Discount], verdicts: Verdicts) -> Bool {
  checkout.allows_all(discounts)
    and are_tallies(verdicts.used, discounts)
    and checkout.misses_no_gift(verdicts.used, discounts)
    and are_right(verdicts.refusals, checkout, discounts)
}

spec fn are_right(refusals: [Refusal], checkout: Checkout, discounts: [Discount]) -> Bool {
  every refusal in refusals { refusal.is_right(checkout, discounts) }
}

spec fn Contender.is_right(self, checkout: Checkout, discounts: [Discount]) -> Bool {
  @rule < checkout.offers.size and checkout.are_all_unmet(@unmet, checkout.offers[@rule], discounts)
}

// The offers of one priority, which are the last ones before `end`.
spec data Tier { checkout: Checkout, end: Int, priority: Int }

spec fn Tier.is_under_way(
  self,
  waiting: [Contender],
  rules: [Rule],
  matches: Matches,
  ledger: Ledger,
  verdicts: Verdicts,
) -> Bool {
  is_set_up(@checkout, rules, matches, ledger)
    and @is_last()
    and is_right_so_far(@checkout, ledger.discounts, verdicts)
    and is_settled_up_to(@end, @checkout.offers, verdicts, waiting)
    and @has_all(waiting, ledger.discounts)
}

spec fn Tier.is_last(self) -> Bool {
  @end <= @checkout.offers.size
    and every at, offer in @checkout.offers { at >= @end or offer.priority >= @priority }
}

spec fn Tier.has_all(self, waiting: [Contender], discounts: [Discount]) -> Bool {
  every contender in waiting {
    contender.is_right(@checkout, discounts)
      and @checkout.offers[contender.rule].priority == @priority
  }
}

// There's a choice unless nothing is waiting.
spec fn is_one_of(choice: Choice?, waiting: [Contender]) -> Bool {
  match choice {
    some(chosen) => any contender in waiting { contender.rule == chosen.rule }
    none => waiting.is_empty()
  }
}

spec fn Choice.is_right(
  self,
  checkout: Checkout,
  ledger: Ledger,
  lines: [Line],
  used: [UsedOffer],
) -> Bool {
  @rule < checkout.offers.size
    and @plan.saving > 0
    and @plan.suits(checkout.offers[@rule], ledger.units, lines)
    and checkout.meets_conditions(checkout.offers[@rule], ledger.discounts)
    and has_no_rival(checkout.offers[@rule], checkout.offers, used)
}

spec fn has_no_rival(offer: Offer, offers: [Offer], used: [UsedOffer]) -> Bool {
  every other in offers {
    if other.id != offer.id and used.any(each => each.offer == other.id) {
      offer.combines_with(other)
    }
  }
}

// None of the offers from `end` on has been used.
spec fn only_uses_first(end: Int, offers: [Offer], used: [UsedOffer]) -> Bool {
  every at, offer in offers { at < end or not used.any(each => each.offer == offer.id) }
}

// When a priority's turn comes, every discount so far has a higher one.
proof fn all_are_above(
  checkout: Checkout,
  start: Int,
  priority: Int,
  discounts: [Discount],
  verdicts: Verdicts,
) {
  require is_right_so_far(checkout, discounts, verdicts),
    only_uses_first(start, checkout.offers, verdicts.used)
  require every at, offer in checkout.offers { at >= start or offer.priority > priority }
  claim checkout.above(priority, discounts) == discounts
}

// The new discounts are all from this offer.
spec fn adds_only(offer: Offer, before: [Discount], after: [Discount]) -> Bool {
  before.is_prefix_of(after) and every at in before.size..after.size { after[at].offer == offer.id }
}

// An offer's discounts don't count toward a threshold of its own priority, or of a higher one.
proof fn spend_is_kept(checkout: Checkout, offer: Offer, before: [Discount], after: [Discount]) {
  require are_in_order(checkout.offers),
    any each in checkout.offers { each == offer },
    adds_only(offer, before, after)
  claim every other in checkout.offers {
    if other.priority >= offer.priority {
      checkout.spend(other, after) == checkout.spend(other, before)
    }
  }

  prove every other in checkout.offers {
    if other.priority >= offer.priority {
      checkout.above(other.priority, after) == checkout.above(other.priority, before)
    }
  }
}

proof fn rewards_are_allowed(
  checkout: Checkout,
  offer: Offer,
  before: [Discount],
  after: [Discount],
) {
  require are_in_order(checkout.offers), any each in checkout.offers { each == offer }
  require checkout.allows_all(before), adds_rewards(before, after, offer, checkout.goods)
  require checkout.meets_conditions(offer, before), checkout.may_follow(offer, before)
  claim checkout.allows_all(after) and adds_only(offer, before, after)

  prove every at in before.size..after.size { checkout.allows(after[at], after[..at]) } by {
    spend_is_kept(checkout, offer, before, after[..at])
  }
}

proof fn one_more_tally(
  offer: Offer,
  used: [UsedOffer],
  tally: UsedOffer,
  before: [Discount],
  after: [Discount],
) {
  require are_tallies(used, before),
    adds_only(offer, before, after),
    not used.any(each => each.offer == offer.id)
  require tally.offer == offer.id, tally.saving > 0, tally.is_tally_of(after)
  claim are_tallies(used + [tally], after)

  prove every each in used { each.is_tally_of(after) }
}

proof fn still_misses_no_gift(
  checkout: Checkout,
  offer: Offer,
  used: [UsedOffer],
  tally: UsedOffer,
  before: [Discount],
  after: [Discount],
) {
  require checkout.misses_no_gift(used, before), any each in checkout.offers { each == offer }
  require adds_only(offer, before, after), before.size < after.size, tally.offer == offer.id
  require is_at_a_limit(offer, tally.saving, tally.times)
    or leaves_no_gift(offer, replay(checkout.goods, after))
  claim checkout.misses_no_gift(used + [tally], after)
}

proof fn may_be_next(
  tier: Tier,
  rule: Size,
  waiting: [Contender],
  discounts: [Discount],
  verdicts: Verdicts,
) {
  spec offers = tier.checkout.offers

  require tier.is_last(), tier.has_all(waiting, discounts), are_tallies(verdicts.used, discounts)
  require is_settled_up_to(tier.end, offers, verdicts, waiting)
  require rule < offers.size, any contender in waiting { contender.rule == rule }
  require has_no_rival(offers[rule], offers, verdicts.used)

  claim times_waiting(rule, waiting) == 1 and offers[rule].priority == tier.priority
  claim not verdicts.used.any(each => each.offer == offers[rule].id)
    and times_used(offers[rule].id, discounts) == 0
  claim tier.checkout.may_follow(offers[rule], discounts)
}

proof fn one_less_is_waiting(rule: Size, before: [Contender], after: [Contender]) {
  require after == before.filter(contender => contender.rule != rule)
  claim after.size == before.size - times_waiting(rule, before)
  claim every at: Int {
    times_waiting(at, after) == if at == rule { 0 } else { times_waiting(at, before) }
  }
}

proof fn used_offers_are_known(checkout: Checkout, used: [UsedOffer], discounts: [Discount]) {
  require checkout.allows_all(discounts), are_tallies(used, discounts)
  claim every each in used {
    times_used(each.offer, discounts) > 0
      and any offer in checkout.offers { offer.id == each.offer }
  }
}

proof fn reasons_stay_true(
  checkout: Checkout,
  reasons: [Reason],
  offer: Offer,
  before: [Discount],
  after: [Discount],
) {
  require before.is_prefix_of(after), checkout.spend(offer, after) == checkout.spend(offer, before)
  claim if checkout.are_true(reasons, offer, before) { checkout.are_true(reasons, offer, after) }

  prove every count in 0..=before.size { after[..count] == before[..count] }
}

// Using one of the tier's offers makes no earlier verdict wrong.
proof fn verdicts_stay_right(
  tier: Tier,
  offer: Offer,
  waiting: [Contender],
  verdicts: Verdicts,
  before: [Discount],
  after: [Discount],
) {
  spec checkout = tier.checkout

  require are_in_order(checkout.offers),
    tier.is_last(),
    any each in checkout.offers { each == offer }
  require offer.priority == tier.priority, adds_only(offer, before, after)
  require is_settled_up_to(tier.end, checkout.offers, verdicts, waiting)
  require tier.has_all(waiting, before), are_right(verdicts.refusals, checkout, before)

  claim tier.has_all(waiting, after) and are_right(verdicts.refusals, checkout, after)

  spend_is_kept(checkout, offer, before, after)
  prove every contender in waiting { contender.is_right(checkout, after) } by {
    reasons_stay_true(checkout, contender.unmet, checkout.offers[contender.rule], before, after)
  }
}
