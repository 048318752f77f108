// Decides which offers a cart gets, and in what order.

import ./cart { Line, open_ledger, worth }
import ./conditions { Shopper, spend_toward, unmet_conditions }
import ./explanation { Reason, SkippedOffer, UsedOffer }
import ./ledger { Ledger }
import ./plan { Plan, attempt }
import ./rulebook { Rule, Rulebook }
import ./selector { Matches }

// The offers that have been settled so far.
pub data Verdicts { used: List<UsedOffer> = [], skipped: List<SkippedOffer> = [] }

// An offer of the current priority that hasn't been settled yet.
type Contender { rule: Size, unmet: List<Reason> }

type Choice { rule: Size, plan: Plan }

pub fn price(rulebook: Rulebook, lines: [Line], shopper: Shopper) -> (Ledger, Verdicts) {
  proved require lines.all(line => line.price >= 0 and line.quantity >= 0)
  claim result.0.units.size == lines.sum(line => line.quantity)
  claim result.0.units.sum(unit => unit.list_price) == worth(lines)

  matches = rulebook.selectors.matches(lines)
  var ledger = open_ledger(lines), verdicts = Verdicts {}
  for tier in rulebook.tiers {
    // Conditions are tested up front, so that an offer can't cost an equal one its threshold.
    var waiting = tier.map(at => {
      rule = rulebook.rules[at]
      spend = spend_toward(rule, ledger.units, matches)
      Contender { rule: at, unmet: unmet_conditions(rule, shopper, spend) }
    })

    while choose(edit waiting, rulebook.rules, ledger, matches, edit verdicts) is some(choice) {
      offer = rulebook.rules[choice.rule].offer
      verdicts.used.push(choice.plan.apply(offer, edit ledger))
    }
  }

  (ledger, verdicts)
}

// Removes and returns the waiting offer that would save the most. Those that can't apply are
// removed too, and explained.
fn choose(
  edit waiting: List<Contender>,
  rules: [Rule],
  ledger: Ledger,
  matches: Matches,
  edit verdicts: Verdicts,
) -> Choice? {
  var best: Choice? = none
  for contender in replace(edit waiting, []) {
    rule = rules[contender.rule]
    outcome = attempt(rule, ledger.units, matches)
    reasons = contender.unmet + conflicts(rule, verdicts.used) + outcome.obstacles()
    if not reasons.is_empty() {
      verdicts.skipped.push(SkippedOffer { offer: rule.offer.id, reasons })
      continue
    }

    waiting.push(contender)
    if outcome is :planned(plan) and plan.saving > (best?.plan.saving else 0) {
      best = Choice { rule: contender.rule, plan }
    }
  }

  chosen = try best
  waiting.retain(contender => contender.rule != chosen.rule)
  chosen
}

fn conflicts(rule: Rule, used: [UsedOffer]) -> List<Reason> {
  var reasons = List<Reason>()
  for other in used {
    if rule.rivals.has(other.offer) { reasons.push(:conflicts_with(other.offer)) }
  }

  reasons
}
