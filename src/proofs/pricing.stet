// What stays true while a cart's offers are settled one by one.

part of pricing

// The purchase describes these rules and these units.
spec fn is_set_up(purchase: Purchase, rules: [Rule], matches: Matches, ledger: Ledger) -> Bool {
  are_in_order(purchase.offers)
    and purchase.offers.size == rules.size
    and (every at, rule in rules {
      rule.offer == purchase.offers[at] and rule.is_faithful(matches.selectors, purchase.offers)
    })
    and are_units_of(ledger.units, matches.lines)
    and purchase.goods == goods_of(ledger.units, matches.lines)
}

spec fn has_rules(purchase: Purchase, rules: [Rule]) -> Bool {
  are_in_order(purchase.offers) and purchase.offers.size == rules.size and every at, rule in rules {
    rule.offer == purchase.offers[at]
      and rule.offer.is_workable()
      and rule.knows_its_rivals(purchase.offers)
  }
}

// The rules before `end` are each listed or waiting just once, and the rest are neither.
spec fn is_settled_up_to(
  end: Int,
  offers: [Offer],
  verdicts: Verdicts,
  waiting: [Contender],
) -> Bool {
  verdicts.used.size + verdicts.refusals.size + waiting.size == end and every at, offer in offers {
    verdicts.used.count(each => each.offer == offer.id)
        + times_refused(at, verdicts.refusals)
        + times_waiting(at, waiting)
      == Int(at < end)
  }
}

spec fn times_refused(rule: Int, refusals: [Refusal]) -> Int {
  refusals.count(refusal => refusal.rule == rule)
}

spec fn times_waiting(rule: Int, waiting: [Contender]) -> Int {
  waiting.count(contender => contender.rule == rule)
}

spec fn is_right_so_far(purchase: Purchase, discounts: [Discount], verdicts: Verdicts) -> Bool {
  purchase.allows_all(discounts)
    and are_tallies(verdicts.used, discounts)
    and purchase.misses_no_gift(verdicts.used, discounts)
    and are_right(verdicts.refusals, purchase, discounts)
}

spec fn are_right(refusals: [Refusal], purchase: Purchase, discounts: [Discount]) -> Bool {
  every refusal in refusals { refusal.is_right(purchase, discounts) }
}

spec fn Contender.is_right(self, purchase: Purchase, discounts: [Discount]) -> Bool {
  @rule < purchase.offers.size and purchase.are_all_unmet(@unmet, purchase.offers[@rule], discounts)
}

// The offers of one priority, which are the last ones before `end`.
spec data Tier { purchase: Purchase, end: Int, priority: Int }

spec fn Tier.is_under_way(
  self,
  waiting: [Contender],
  rules: [Rule],
  matches: Matches,
  ledger: Ledger,
  verdicts: Verdicts,
) -> Bool {
  is_set_up(@purchase, rules, matches, ledger)
    and @is_last()
    and is_right_so_far(@purchase, ledger.discounts, verdicts)
    and is_settled_up_to(@end, @purchase.offers, verdicts, waiting)
    and @has_all(waiting, ledger.discounts)
}

spec fn Tier.is_last(self) -> Bool {
  @end <= @purchase.offers.size
    and every at, offer in @purchase.offers { at >= @end or offer.priority >= @priority }
}

spec fn Tier.has_all(self, waiting: [Contender], discounts: [Discount]) -> Bool {
  every contender in waiting {
    contender.is_right(@purchase, discounts)
      and @purchase.offers[contender.rule].priority == @priority
  }
}

// There's a choice unless nothing is waiting.
spec fn is_one_of(choice: Choice?, waiting: [Contender]) -> Bool {
  match choice {
    some(chosen) => any contender in waiting { contender.rule == chosen.rule }
    none => waiting.is_empty()
  }
}

spec fn Choice.is_right(
  self,
  purchase: Purchase,
  ledger: Ledger,
  lines: [Line],
  used: [UsedOffer],
) -> Bool {
  @rule < purchase.offers.size
    and @plan.saving > 0
    and @plan.suits(purchase.offers[@rule], ledger.units, lines)
    and purchase.meets_conditions(purchase.offers[@rule], ledger.discounts)
    and has_no_rival(purchase.offers[@rule], purchase.offers, used)
}

spec fn has_no_rival(offer: Offer, offers: [Offer], used: [UsedOffer]) -> Bool {
  every other in offers {
    if other.id != offer.id and used.any(each => each.offer == other.id) {
      offer.combines_with(other)
    }
  }
}

// None of the offers from `end` on has been used.
spec fn only_uses_first(end: Int, offers: [Offer], used: [UsedOffer]) -> Bool {
  every at, offer in offers { at < end or not used.any(each => each.offer == offer.id) }
}

// When a priority's turn comes, every discount so far has a higher one.
proof fn all_are_above(
  purchase: Purchase,
  start: Int,
  priority: Int,
  discounts: [Discount],
  verdicts: Verdicts,
) {
  require is_right_so_far(purchase, discounts, verdicts),
    only_uses_first(start, purchase.offers, verdicts.used)
  require every at, offer in purchase.offers { at >= start or offer.priority > priority }
  claim purchase.above(priority, discounts) == discounts
}

// The new discounts are all from this offer.
spec fn adds_only(offer: Offer, before: [Discount], after: [Discount]) -> Bool {
  before.is_prefix_of(after) and every at in before.size..after.size { after[at].offer == offer.id }
}

// An offer's discounts don't count toward a threshold of its own priority, or of a higher one.
proof fn spend_is_kept(purchase: Purchase, offer: Offer, before: [Discount], after: [Discount]) {
  require are_in_order(purchase.offers),
    any each in purchase.offers { each == offer },
    adds_only(offer, before, after)
  claim every other in purchase.offers {
    if other.priority >= offer.priority {
      purchase.spend(other, after) == purchase.spend(other, before)
    }
  }

  prove every other in purchase.offers {
    if other.priority >= offer.priority {
      purchase.above(other.priority, after) == purchase.above(other.priority, before)
    }
  }
}

proof fn rewards_are_allowed(
  purchase: Purchase,
  offer: Offer,
  before: [Discount],
  after: [Discount],
) {
  require are_in_order(purchase.offers), any each in purchase.offers { each == offer }
  require purchase.allows_all(before), adds_rewards(before, after, offer, purchase.goods)
  require purchase.meets_conditions(offer, before), purchase.may_follow(offer, before)
  claim purchase.allows_all(after) and adds_only(offer, before, after)

  prove every at in before.size..after.size { purchase.allows(after[at], after[..at]) } by {
    spend_is_kept(purchase, offer, before, after[..at])
  }
}

proof fn one_more_tally(
  offer: Offer,
  used: [UsedOffer],
  tally: UsedOffer,
  before: [Discount],
  after: [Discount],
) {
  require are_tallies(used, before),
    adds_only(offer, before, after),
    not used.any(each => each.offer == offer.id)
  require tally.offer == offer.id, tally.saving > 0, tally.is_tally_of(after)
  claim are_tallies(used + [tally], after)

  prove every each in used { each.is_tally_of(after) }
}

proof fn still_misses_no_gift(
  purchase: Purchase,
  offer: Offer,
  used: [UsedOffer],
  tally: UsedOffer,
  before: [Discount],
  after: [Discount],
) {
  require purchase.misses_no_gift(used, before), any each in purchase.offers { each == offer }
  require adds_only(offer, before, after), before.size < after.size, tally.offer == offer.id
  require is_at_a_limit(offer, tally.saving, tally.times)
    or leaves_no_gift(offer, replay(purchase.goods, after))
  claim purchase.misses_no_gift(used + [tally], after)
}

proof fn may_be_next(
  tier: Tier,
  rule: Size,
  waiting: [Contender],
  discounts: [Discount],
  verdicts: Verdicts,
) {
  spec offers = tier.purchase.offers

  require tier.is_last(), tier.has_all(waiting, discounts), are_tallies(verdicts.used, discounts)
  require is_settled_up_to(tier.end, offers, verdicts, waiting)
  require rule < offers.size, any contender in waiting { contender.rule == rule }
  require has_no_rival(offers[rule], offers, verdicts.used)

  claim times_waiting(rule, waiting) == 1 and offers[rule].priority == tier.priority
  claim not verdicts.used.any(each => each.offer == offers[rule].id)
    and times_used(offers[rule].id, discounts) == 0
  claim tier.purchase.may_follow(offers[rule], discounts)
}

proof fn one_less_is_waiting(rule: Size, before: [Contender], after: [Contender]) {
  require after == before.filter(contender => contender.rule != rule)
  claim after.size == before.size - times_waiting(rule, before)
  claim every at: Int {
    times_waiting(at, after) == if at == rule { 0 } else { times_waiting(at, before) }
  }
}

proof fn used_offers_are_known(purchase: Purchase, used: [UsedOffer], discounts: [Discount]) {
  require purchase.allows_all(discounts), are_tallies(used, discounts)
  claim every each in used {
    times_used(each.offer, discounts) > 0
      and any offer in purchase.offers { offer.id == each.offer }
  }
}

proof fn reasons_stay_true(
  purchase: Purchase,
  reasons: [Reason],
  offer: Offer,
  before: [Discount],
  after: [Discount],
) {
  require before.is_prefix_of(after), purchase.spend(offer, after) == purchase.spend(offer, before)
  claim if purchase.are_true(reasons, offer, before) { purchase.are_true(reasons, offer, after) }

  prove every count in 0..=before.size { after[..count] == before[..count] }
}

// Using one of the tier's offers makes no earlier verdict wrong.
proof fn verdicts_stay_right(
  tier: Tier,
  offer: Offer,
  waiting: [Contender],
  verdicts: Verdicts,
  before: [Discount],
  after: [Discount],
) {
  spec purchase = tier.purchase

  require are_in_order(purchase.offers),
    tier.is_last(),
    any each in purchase.offers { each == offer }
  require offer.priority == tier.priority, adds_only(offer, before, after)
  require is_settled_up_to(tier.end, purchase.offers, verdicts, waiting)
  require tier.has_all(waiting, before), are_right(verdicts.refusals, purchase, before)

  claim tier.has_all(waiting, after) and are_right(verdicts.refusals, purchase, after)

  spend_is_kept(purchase, offer, before, after)
  prove every contender in waiting { contender.is_right(purchase, after) } by {
    reasons_stay_true(purchase, contender.unmet, purchase.offers[contender.rule], before, after)
  }
}
