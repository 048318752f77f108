// Decides which offers a cart gets, and in what order.

import ./cart { Line, open_ledger, worth }
import ./conditions { Shopper, spend_toward, unmet_conditions }
import ./explanation { Reason, SkippedOffer, UsedOffer, conflicts, explain_gaps, is_partly_filled }
import ./ledger { Ledger }
import ./plan { Attempt, Plan, attempt }
import ./rulebook { Rule, Rulebook }
import ./selector { Matches }

// The offers that have been settled so far.
pub data Verdicts { used: List<UsedOffer> = [], skipped: List<SkippedOffer> = [] }

// An offer of the current priority that hasn't been settled yet.
type Contender { rule: Size, spend: Int, unmet: List<Reason> }

type Choice { rule: Size, plan: Plan }

spec fn Choice.suits(self, rules: [Rule], ledger: Ledger, lines: [Line]) -> Bool {
  @rule < rules.size and @plan.suits(rules[@rule].offer, ledger.units, lines)
}

pub fn price(rulebook: Rulebook, lines: [Line], shopper: Shopper) -> (Ledger, Verdicts) {
  proved require lines.all(line => line.price >= 0 and line.quantity >= 0)
  proved require worth(lines) <= Int.max_value()
  claim result.0.units.size == lines.sum(line => line.quantity)
  claim result.0.units.sum(unit => unit.list_price) == worth(lines)
  claim result.0.units.sum(unit => unit.price)
    == worth(lines) - result.1.used.sum(used => used.saving)

  matches = rulebook.selectors.matches(lines)
  var ledger = open_ledger(lines), verdicts = Verdicts {}
  var start: Size = 0
  while start < rulebook.rules.size {
    end = rulebook.tier_end(start)

    // Conditions are tested up front, so that an offer can't cost an equal one its threshold.
    var waiting = List.filled_by(end - start, offset => {
      at = start + offset
      rule = rulebook.rules[at]
      spend = spend_toward(rule, ledger.units, matches)
      Contender { rule: at, spend, unmet: unmet_conditions(rule, shopper, spend) }
    })

    while choose(edit waiting, rulebook.rules, ledger, matches, edit verdicts) is some(choice) {
      offer = rulebook.rules[choice.rule].offer
      verdicts.used.push(choice.plan.apply(offer, edit ledger, matches.lines))
    }

    start = end
  }

  (ledger, verdicts)
}

// Removes and returns the waiting offer that would save the most. Those that can't apply are
// removed too, and explained.
fn choose(
  edit waiting: List<Contender>,
  rules: [Rule],
  ledger: Ledger,
  matches: Matches,
  edit verdicts: Verdicts,
) -> Choice? {
  claim verdicts.used == old verdicts.used
  claim if result is some(choice) { choice.suits(rules, ledger, matches.lines) }

  var best: Choice? = none
  for contender in replace(edit waiting, []) {
    rule = rules[contender.rule]
    outcome = attempt(rule, ledger.units, matches)
    if contender.refusal(rule, outcome, verdicts.used, ledger, matches) is some(skipped) {
      verdicts.skipped.push(skipped)
      continue
    }

    waiting.push(contender)
    if outcome is :planned(plan) and plan.saving > (best?.plan.saving else 0) {
      best = Choice { rule: contender.rule, plan }
    }
  }

  chosen = try best
  waiting.retain(contender => contender.rule != chosen.rule)
  chosen
}

// Returns why the offer can't apply, or none if it can.
fn Contender.refusal(
  self,
  rule: Rule,
  outcome: Attempt,
  used: [UsedOffer],
  ledger: Ledger,
  matches: Matches,
) -> SkippedOffer? {
  var reasons = @unmet + conflicts(rule, used), has_units = true
  match outcome {
    :planned(plan) => if plan.saving == 0 { reasons.push(:no_saving) }
    :short(gaps) => {
      reasons += explain_gaps(gaps, rule, ledger, matches)
      has_units = is_partly_filled(rule.offer, gaps)
    }
  }

  if reasons.is_empty() { return none }

  has_coupon = rule.coupon_key is not none and not reasons.has(:needs_coupon)
  has_started = has_units or has_coupon or @spend > 0
  is_near = has_started and reasons.all(reason => reason.is_mended_by_buying())
  SkippedOffer { offer: rule.offer.id, reasons, is_near }
}
