// Works out what one cart would cost under many choices of limits. A trial takes offers in the same
// order as pricing does, but explains nothing, and ignores the offers that the cart could never
// get.

import ./cart { Line, open_ledger, worth }
import ./conditions { Shopper, spend_toward, unmet_conditions }
import ./holding { Hold }
import ./ledger { Cents, Ledger, Unit }
import ./plan { Attempt, attempt, may_have }
import ./rulebook { Rule, Rulebook }
import ./selector { Matches }
import ./terms { goods_of }

// The uses that each of the trials' rules is allowed, or none for one that isn't held back.
pub type Limits = List<Size?>

// `times` has how often each rule was used.
pub data Trial { limits: Limits, total: Cents, times: List<Size> }

// A tie goes to the one that holds back fewer offers, and then to the one with no uses to spare.
pub fn Trial.beats(self, other: Trial) -> Bool { @rank() < other.rank() }

fn Trial.rank(self) -> (Int, Int, i128) {
  (@total, @limits.count(limit => limit is not none), @limits.sum(limit => i128(limit else 0)))
}

pub type Trials {
  pub readonly rules: List<Rule>,  // These are in the rulebook's order.
  selected: List<List<Size>>,      // The units that each rule selects.
  matches: Matches,
  opened: Ledger,

  // A search repeats trials, and the others differ so little that a bundle meets the same units.
  outcomes: Map<Limits, Outcome> = Map(),
  savings: Map<Situation, Int> = Map(),
}

type Outcome { total: Cents, times: List<Size> }

// All that a bundle's saving depends on. It has a price for each unit that the rule selects, which
// is -1 if the rule may not have that unit.
type Situation { rule: Size, limit: Size?, prices: List<Int> }

// This bounds the memory of a long search. Forgetting only costs time.
const max_remembered = 20_000

pub fn Trials.new(rulebook: Rulebook, lines: [Line], shopper: Shopper) -> Trials {
  matches = rulebook.selectors.matches(lines)
  opened = open_ledger(lines)
  rules = rulebook.rules.filter(rule => is_in_play(rule, shopper, opened, matches))
  selected = rules.map(rule => selected_by(rule, opened.units, matches))
  Trials { rules, selected, matches, opened }
}

fn selected_by(rule: Rule, units: [Unit], matches: Matches) -> List<Size> {
  var positions = List<Size>()
  for at, unit in units {
    if rule.selectors.any(selector => matches.selects(selector, unit.line)) { positions.push(at) }
  }

  positions
}

// Other offers only ever lower the spend and take units. But one that saves nothing at list prices
// is in play, since it may save something once its dearest units are gone.
fn is_in_play(rule: Rule, shopper: Shopper, opened: Ledger, matches: Matches) -> Bool {
  spend = spend_toward(rule, opened.units, matches)
  spec checkout = shopper.checkout([], goods_of(opened.units, matches.lines))
  unmet_conditions(rule, shopper, spend, proof_only(checkout), proof_only(opened.discounts))
      .is_empty()
    and attempt(rule, opened.units, matches) is :planned(_)
}

pub fn Trials.holds(self, limits: Limits) -> List<Hold> {
  var holds = List<Hold>()
  for at, limit in limits {
    if limit is some(uses) { holds.push(Hold { offer: @rules[at].offer.id, uses }) }
  }

  holds
}

pub fn Trials.run(edit self, take limits: Limits) -> Trial {
  if @outcomes.get(limits) is some(known) {
    return Trial { limits, total: known.total, times: known.times }
  }

  outcome = @outcome_of(limits)
  if @outcomes.size >= max_remembered { @outcomes.clear() }
  @outcomes[limits] = outcome
  Trial { limits, total: outcome.total, times: outcome.times }
}

fn Trials.outcome_of(edit self, limits: Limits) -> Outcome {
  var ledger = copy @opened, times: List<Size> = List.filled(@rules.size, 0)
  var later: List<Size> = List.filled_by(@rules.size, at => at)
  later.retain(at => limits[at] != 0)
  while later.first() is some(first) {
    priority = @rules[first].offer.priority
    var waiting = later.filter(at => {
      @rules[at].offer.priority == priority and @meets_threshold(at, ledger.units)
    })

    later.retain(at => @rules[at].offer.priority != priority)
    while @choose(edit waiting, limits, ledger.units) is some(winner) {
      rule = @rules[winner]
      :planned(plan) =
        @attempt(winner, limits[winner], ledger.units) else panic("it saves something")
      times[winner] = plan.apply(rule.offer, edit ledger, @matches.lines).times
      waiting.retain(at => at != winner and not @rules[at].rivals.has(rule.offer.id))
      later.retain(at => not @rules[at].rivals.has(rule.offer.id))
    }
  }

  Outcome { total: ledger.units.sum(unit => unit.price), times }
}

fn Trials.meets_threshold(self, at: Size, units: [Unit]) -> Bool {
  spend_toward(@rules[at], units, @matches) >= (@rules[at].offer.threshold?.amount else 0)
}

// Returns the waiting rule that would save the most, and drops those that would save nothing.
fn Trials.choose(edit self, edit waiting: List<Size>, limits: Limits, units: [Unit]) -> Size? {
  var best: Size? = none, most = 0
  for at in replace(edit waiting, []) {
    saving = if @rules[at].offer.is_bundle() {
      @bundle_saving(at, limits[at], units)
    } else {
      @sale_saving(at, units)
    }

    if saving > 0 { waiting.push(at) }
    if saving > most { (best, most) = (at, saving) }
  }

  best
}

fn Trials.sale_saving(self, at: Size, units: [Unit]) -> Int {
  offer = @rules[at].offer
  cost = @selected[at].sum(unit => if may_have(offer, units[unit]) { units[unit].price } else { 0 })
  saving = offer.reward.saving(cost)
  min(saving, offer.max_saving else saving)
}

fn Trials.bundle_saving(edit self, at: Size, limit: Size?, units: [Unit]) -> Int {
  offer = @rules[at].offer
  prices =
    @selected[at].map(unit => if may_have(offer, units[unit]) { units[unit].price } else { -1 })
  situation = Situation { rule: at, limit, prices }
  if @savings.get(situation) is some(saving) { return saving }

  saving = if @attempt(at, limit, units) is :planned(plan) { plan.saving } else { 0 }
  if @savings.size >= max_remembered { @savings.clear() }
  @savings[situation] = saving
  saving
}

fn Trials.attempt(self, at: Size, limit: Size?, units: [Unit]) -> Attempt {
  match limit {
    some(uses) => attempt(@rules[at].limited_to(uses), units, @matches)
    none => attempt(@rules[at], units, @matches)
  }
}
