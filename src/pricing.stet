// Decides which offers a cart gets, and in what order.

part proofs/pricing

import ./cart { Line, are_all_units_of, are_in_line_order, are_units_of, open_ledger, worth }
import ./conditions { Shopper, spend_toward, unmet_conditions }
import ./explanation { Reason, Refusal, SkippedOffer, UsedOffer, explain_gaps, is_partly_filled }
import ./ledger { Cents, Discount, Ledger, are_same_units }
import ./meanings/purchase { Purchase, are_tallies }
import ./meanings/terms { goods_of, is_at_a_limit, leaves_no_gift, replay, times_used }
import ./offer { Offer }
import ./plan { Attempt, Plan, adds_rewards, an_empty_plan_saves_nothing, attempt, ledger_replays }
import ./ready { ReadyLines }
import ./rulebook { Rule, Rulebook, are_in_order }
import ./selector { Matches }

// The offers that have been settled so far.
type Verdicts { used: List<UsedOffer> = [], refusals: List<Refusal> = [] }

// An offer of the current priority that hasn't been settled yet.
type Contender { rule: Size, spend: Cents, unmet: List<Reason> }

type Choice { rule: Size, plan: Plan }

pub fn price(
  rulebook: Rulebook,
  ready: ReadyLines,
  shopper: Shopper,
) -> (Ledger, List<UsedOffer>, List<SkippedOffer>) {
  spec terms = shopper.purchase(rulebook.offers(), goods_of(result.0.units, ready.lines))
  claim result.0.units.size == ready.lines.sum(line => line.quantity)
    and are_all_units_of(result.0.units, ready.lines)
  claim are_in_line_order(result.0.units)
  claim result.0.units.sum(unit => unit.list_price) == worth(ready.lines)
  claim result.0.units.sum(unit => unit.price)
    == worth(ready.lines) - result.1.sum(used => used.saving)
  claim terms.allows_all(result.0.discounts) and are_tallies(result.1, result.0.discounts)
  claim terms.is_covered_by(result.1, result.2)
  claim terms.explains_all(result.2, result.0.discounts)
  claim terms.misses_no_gift(result.1, result.0.discounts)
  claim terms.names_all_rivals(result.2, result.1)
    and terms.raises_no_false_hope(result.2, result.1)

  lines = ready.lines
  matches = rulebook.selectors.matches(lines)
  var ledger = open_ledger(lines), verdicts = Verdicts {}
  spec opened = ledger.units
  spec purchase = shopper.purchase(rulebook.offers(), goods_of(ledger.units, lines))
  var start: Size = 0
  while start < rulebook.rules.size {
    // Only the prices change, and they fall by just what the used offers save.
    invariant start <= rulebook.rules.size and are_same_units(ledger.units, opened)
    invariant ledger.units.sum(unit => unit.price)
      == worth(lines) - verdicts.used.sum(used => used.saving)

    invariant is_set_up(purchase, rulebook.rules, matches, ledger)
    invariant is_right_so_far(purchase, ledger.discounts, verdicts)
    invariant is_settled_up_to(start, purchase.offers, verdicts, [])
    invariant start == rulebook.rules.size or every at in 0..start {
      purchase.offers[at].priority > purchase.offers[start].priority
    }

    decreases rulebook.rules.size - start

    end = rulebook.tier_end(start)
    spec tier = Tier { purchase, end, priority: purchase.offers[start].priority }
    prove only_uses_first(start, purchase.offers, verdicts.used)
    proof all_are_above(purchase, start, tier.priority, ledger.discounts, verdicts)

    // Conditions are tested up front, so that an offer can't cost an equal one its threshold.
    var waiting = List<Contender>()
    for at in start..end {
      invariant tier.has_all(waiting, ledger.discounts)
        and is_settled_up_to(at, purchase.offers, verdicts, waiting)

      waiting.push(
        Contender(at, rulebook.rules[at], shopper, ledger, matches, proof_only(purchase))
      )
    }

    settle(waiting, rulebook.rules, matches, edit ledger, edit verdicts, proof_only(tier))
    start = end
  }

  skipped = verdicts.explain(rulebook.rules, proof_only(purchase), proof_only(ledger.discounts))
  (ledger, verdicts.used, skipped)
}

fn Verdicts.explain(
  self,
  rules: [Rule],
  purchase: ProofOnly<Purchase>,
  discounts: ProofOnly<List<Discount>>,
) -> List<SkippedOffer> {
  proved require has_rules(purchase, rules) and is_right_so_far(purchase, discounts, self)
  proved require is_settled_up_to(rules.size, purchase.offers, self, [])
  claim purchase.is_covered_by(@used, result) and purchase.explains_all(result, discounts)
  claim purchase.names_all_rivals(result, @used) and purchase.raises_no_false_hope(result, @used)

  proof used_offers_are_known(purchase, @used, discounts)
  var skipped = List<SkippedOffer>()
  for done, refusal in @refusals {
    invariant skipped.size == done and every at, offer in purchase.offers {
      skipped.count(each => each.offer == offer.id) == times_refused(at, @refusals[..done])
    }

    skipped.push(refusal.explain(rules[refusal.rule], @used, purchase, discounts))
  }

  skipped
}

fn Contender.new(
  at: Size,
  rule: Rule,
  shopper: Shopper,
  ledger: Ledger,
  matches: Matches,
  purchase: ProofOnly<Purchase>,
) -> Contender {
  proved require at < purchase.offers.size and rule.offer == purchase.offers[at]
  proved require rule.is_ready_for(ledger.units, matches) and rule.knows_its_coupon()
  proved require purchase
    == shopper.purchase(purchase.offers, goods_of(ledger.units, matches.lines))
  proved require purchase.above(rule.offer.priority, ledger.discounts) == ledger.discounts
  claim result.rule == at and result.is_right(purchase, ledger.discounts)

  spend = spend_toward(rule, ledger.units, matches)
  unmet = unmet_conditions(rule, shopper, spend, purchase, proof_only(ledger.discounts))
  Contender { rule: at, spend, unmet }
}

// Applies or explains each of one priority's offers.
fn settle(
  take waiting: List<Contender>,
  rules: [Rule],
  matches: Matches,
  edit ledger: Ledger,
  edit verdicts: Verdicts,
  tier: ProofOnly<Tier>,
) {
  proved require tier.is_under_way(waiting, rules, matches, ledger, verdicts)
  claim tier.is_under_way([], rules, matches, ledger, verdicts)
    and are_same_units(ledger.units, old ledger.units)
  claim ledger.units.sum(unit => unit.price) + verdicts.used.sum(used => used.saving)
    == (old ledger.units).sum(unit => unit.price) + (old verdicts.used).sum(used => used.saving)

  loop {
    // The quote is right so far, and each of the tier's offers is either listed or waiting.
    invariant tier.is_under_way(waiting, rules, matches, ledger, verdicts)
    decreases rules.size - verdicts.used.size

    choice = choose(edit waiting, rules, ledger, matches, edit verdicts, tier) else return
    use(choice, edit waiting, rules, matches, edit ledger, edit verdicts, tier)
  }
}

// Grants the chosen offer's discounts, and stops it waiting.
fn use(
  choice: Choice,
  edit waiting: List<Contender>,
  rules: [Rule],
  matches: Matches,
  edit ledger: Ledger,
  edit verdicts: Verdicts,
  tier: ProofOnly<Tier>,
) {
  proved require tier.is_under_way(waiting, rules, matches, ledger, verdicts)
  proved require choice.is_right(tier.purchase, ledger, matches.lines, verdicts.used)
  proved require any contender in waiting { contender.rule == choice.rule }
  claim tier.is_under_way(waiting, rules, matches, ledger, verdicts)
    and are_same_units(ledger.units, old ledger.units)
  claim ledger.units.sum(unit => unit.price) + verdicts.used.sum(used => used.saving)
    == (old ledger.units).sum(unit => unit.price) + (old verdicts.used).sum(used => used.saving)
  claim verdicts.used.size == old verdicts.used.size + 1

  offer = rules[choice.rule].offer
  spec purchase = tier.purchase
  proof may_be_next(tier, choice.rule, waiting, ledger.discounts, verdicts)
  tally = choice.plan.apply(offer, edit ledger, matches.lines)
  prove goods_of(ledger.units, matches.lines) == purchase.goods
  proof rewards_are_allowed(purchase, offer, old ledger.discounts, ledger.discounts)
  proof one_more_tally(offer, verdicts.used, tally, old ledger.discounts, ledger.discounts)
  proof verdicts_stay_right(tier, offer, waiting, verdicts, old ledger.discounts, ledger.discounts)
  proof ledger_replays(ledger, matches.lines)
  proof still_misses_no_gift(
    purchase,
    offer,
    verdicts.used,
    tally,
    old ledger.discounts,
    ledger.discounts,
  )
  verdicts.used.push(tally)
  waiting.retain(contender => contender.rule != choice.rule)
  proof one_less_is_waiting(choice.rule, old waiting, waiting)
  prove is_settled_up_to(tier.end, purchase.offers, verdicts, waiting)
  prove tier.has_all(waiting, ledger.discounts)
}

// Returns the waiting offer that would save the most. Those that can't apply are ruled out.
fn choose(
  edit waiting: List<Contender>,
  rules: [Rule],
  ledger: Ledger,
  matches: Matches,
  edit verdicts: Verdicts,
  tier: ProofOnly<Tier>,
) -> Choice? {
  proved require tier.is_under_way(waiting, rules, matches, ledger, verdicts)
  claim tier.is_under_way(waiting, rules, matches, ledger, verdicts)
    and verdicts.used == old verdicts.used
  claim is_one_of(result, waiting)
    and if result is some(choice) {
      choice.is_right(tier.purchase, ledger, matches.lines, verdicts.used)
    }

  prove tier.purchase.has_none_below(tier.priority, ledger.discounts)
  var best: Choice? = none
  spec all = waiting
  for at, contender in replace(edit waiting, []) {
    invariant verdicts.used == old verdicts.used
      and is_right_so_far(tier.purchase, ledger.discounts, verdicts)
    invariant is_settled_up_to(tier.end, tier.purchase.offers, verdicts, waiting + all[at..])

    // Every offer that's kept saves something, so one is chosen unless none is kept.
    invariant is_one_of(best, waiting)

    rule = rules[contender.rule]
    outcome = attempt(rule, ledger.units, matches)
    prove all[at..] == [contender] + all[at + 1..]
    if contender.refusal(rule, outcome, verdicts.used, ledger, matches, proof_only(tier.purchase))
        is some(refusal) {
      verdicts.refusals.push(refusal)
      continue
    }

    waiting.push(contender)
    if outcome is :planned(plan) and plan.saving > (best?.plan.saving else 0) {
      best = Choice { rule: contender.rule, plan }
    }
  }

  best
}

// Returns why the offer can't apply, or none if it can.
fn Contender.refusal(
  self,
  rule: Rule,
  outcome: Attempt,
  used: [UsedOffer],
  ledger: Ledger,
  matches: Matches,
  purchase: ProofOnly<Purchase>,
) -> Refusal? {
  proved require @rule < purchase.offers.size and rule.offer == purchase.offers[@rule]
  proved require purchase.goods == goods_of(ledger.units, matches.lines)
    and rule.knows_its_rivals(purchase.offers)
  proved require purchase.allows_all(ledger.discounts) and are_tallies(used, ledger.discounts)
  proved require purchase.has_none_below(rule.offer.priority, ledger.discounts)
  proved require purchase.are_all_unmet(@unmet, rule.offer, ledger.discounts)
  proved require rule.is_ready_for(ledger.units, matches)
    and outcome.is_right(rule.offer, ledger.units, matches.lines)
  claim match result {
    some(refusal) => refusal.rule == @rule and refusal.is_right(purchase, ledger.discounts)
    none => @unmet.is_empty()
      and not used.any(each => rule.rivals.has(each.offer))
      and outcome is :planned(plan)
      and plan.saving > 0
  }

  var shortfall = List<Reason>(), has_units = true
  proof used_offers_are_known(purchase, used, ledger.discounts)
  proof ledger_replays(ledger, matches.lines)
  match outcome {
    :planned(plan) => if plan.saving == 0 {
      proof an_empty_plan_saves_nothing(plan, rule.offer, ledger.units, matches.lines)
      prove purchase.came_to_nothing(rule.offer, ledger.discounts)
      shortfall.push(:no_saving)
    }
    :short(gaps) => {
      prove purchase.ran_short(rule.offer, ledger.discounts)
      shortfall = explain_gaps(gaps, rule, ledger, matches)
      has_units = is_partly_filled(rule.offer, gaps)
    }
  }

  reasons = @unmet + shortfall
  has_rival = used.any(each => rule.rivals.has(each.offer))
  if reasons.is_empty() and not has_rival { return none }

  has_coupon = rule.coupon_key is not none and not reasons.has(:needs_coupon)
  has_started = has_units or has_coupon or @spend > 0
  is_near = has_started and not has_rival and reasons.all(reason => reason.is_mended_by_buying())
  Refusal { rule: @rule, unmet: @unmet, shortfall, is_near }
}
