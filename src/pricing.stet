// Decides which offers a cart gets, and in what order.

import ./cart { Line, open_ledger, worth }
import ./explanation { Reason, SkippedOffer, UsedOffer }
import ./ledger { Ledger }
import ./plan { Plan, attempt }
import ./rulebook { Rule, Rulebook }
import ./selector { Matches }

// The offers that have been settled so far.
pub data Verdicts { used: List<UsedOffer> = [], skipped: List<SkippedOffer> = [] }

type Choice { rule: Size, plan: Plan }

pub fn price(rulebook: Rulebook, lines: [Line]) -> (Ledger, Verdicts) {
  proved require lines.all(line => line.price >= 0 and line.quantity >= 0)
  claim result.0.units.size == lines.sum(line => line.quantity)
  claim result.0.units.sum(unit => unit.list_price) == worth(lines)

  matches = rulebook.selectors.matches(lines)
  var ledger = open_ledger(lines), verdicts = Verdicts {}
  for tier in rulebook.tiers {
    var waiting = copy tier
    while choose(edit waiting, rulebook.rules, ledger, matches, edit verdicts) is some(choice) {
      offer = rulebook.rules[choice.rule].offer
      saving = choice.plan.apply(offer, edit ledger)
      verdicts.used.push(UsedOffer { offer: offer.id, saving })
    }
  }

  (ledger, verdicts)
}

// Removes and returns the waiting offer that would save the most. Those that can't apply are
// removed too, and explained.
fn choose(
  edit waiting: List<Size>,
  rules: [Rule],
  ledger: Ledger,
  matches: Matches,
  edit verdicts: Verdicts,
) -> Choice? {
  var best: Choice? = none
  for at in replace(edit waiting, []) {
    rule = rules[at]
    var reasons = List<Reason>()
    match attempt(rule, ledger.units, matches) {
      :short(gaps) => for gap in gaps { reasons.push(:needs_units(gap)) }
      :planned(plan) if plan.saving == 0 => reasons.push(:no_saving)
      :planned(plan) => if plan.saving > (best?.plan.saving else 0) {
        best = Choice { rule: at, plan }
      }
    }

    if reasons.is_empty() {
      waiting.push(at)
    } else {
      verdicts.skipped.push(SkippedOffer { offer: rule.offer.id, reasons })
    }
  }

  chosen = try best
  waiting.retain(at => at != chosen.rule)
  chosen
}
