// Works out what one cart would cost under many choices of limits. A trial takes offers in the same
// order as pricing does, but explains nothing, and ignores the offers that the cart could never
// get.

import ./cart { open_ledger }
import ./conditions { Shopper, spend_toward, unmet_conditions }
import ./holding { Hold }
import ./ledger {
  Cents, Ledger, Unit, are_positions, are_same_units, price_at, some_cost_no_more_than_all,
}
import ./meanings/terms { goods_of, times_used }
import ./plan { attempt }
import ./ready { ReadyLines }
import ./rulebook { Rule, Rulebook }
import ./selector { Matches }

// The uses that each of the trials' rules is allowed, or none for one that isn't held back.
pub type Limits = List<Size?>

// `times` has how often each rule was used.
pub data Trial { limits: Limits, total: Cents, times: List<Size> }

// A tie goes to the one that holds back fewer offers, and then to the one with no uses to spare.
pub fn Trial.beats(self, other: Trial) -> Bool { @rank() < other.rank() }

pub fn Trial.rank(self) -> (Int, Int, i128) {
  (@total, @limits.count(limit => limit is not none), @limits.sum(limit => i128(limit else 0)))
}

pub type Trials {
  pub readonly rules: List<Rule>,  // These are in the rulebook's order.
  selected: List<List<Size>>,      // The units that each rule selects.
  matches: Matches,
  opened: Ledger,

  // A search repeats trials, and the others differ so little that a bundle meets the same units.
  outcomes: Map<Limits, Outcome> = Map(),
  savings: Map<Situation, Int> = Map(),
}
  claim @selected.size == @rules.size and @opened.discounts.is_empty()
  claim every rule in @rules { rule.is_ready_for(@opened.units, @matches) }
  claim every positions in @selected { are_positions(positions, @opened.units.size) }
  claim every _, outcome in @outcomes { outcome.times.size == @rules.size }

type Outcome { total: Cents, times: List<Size> }

// All that a bundle's saving depends on. It has a price for each unit that the rule selects, which
// is -1 if the rule may not have that unit.
type Situation { rule: Size, limit: Size?, prices: List<Int> }

// This bounds the memory of a long search. Forgetting only costs time.
const max_remembered = 20_000

pub fn Trials.new(rulebook: Rulebook, ready: ReadyLines, shopper: Shopper) -> Trials {
  claim every rule in result.rules {
    rule.offer.is_workable() and rule.knows_its_coupon() and rulebook.has_offer(rule.offer)
  }

  matches = rulebook.selectors.matches(ready.lines)
  opened = open_ledger(ready.lines)
  var rules = List<Rule>(), selected = List<List<Size>>()
  for rule in rulebook.rules {
    if not is_in_play(rule, shopper, opened, matches) { continue }
    rules.push(rule)
    selected.push(selected_by(rule, opened.units, matches))
  }

  Trials { rules, selected, matches, opened }
}

fn selected_by(rule: Rule, units: [Unit], matches: Matches) -> List<Size> {
  proved require rule.is_ready_for(units, matches)
  claim are_positions(result, units.size)

  var positions = List<Size>()
  for at, unit in units {
    if rule.selectors.any(selector => matches.selects(selector, unit.line)) { positions.push(at) }
  }

  positions
}

// Other offers only ever lower the spend and take units. But one that saves nothing at list prices
// is in play, since it may save something once its dearest units are gone.
fn is_in_play(rule: Rule, shopper: Shopper, opened: Ledger, matches: Matches) -> Bool {
  proved require rule.is_ready_for(opened.units, matches) and rule.knows_its_coupon()
  proved require opened.discounts.is_empty()

  spend = spend_toward(rule, opened.units, matches)
  spec purchase = shopper.purchase([], goods_of(opened.units, matches.lines))
  unmet_conditions(rule, shopper, spend, proof_only(purchase), proof_only(opened.discounts))
      .is_empty()
    and attempt(rule, opened.units, matches) is :planned(_)
}

pub fn Trials.holds(self, limits: Limits) -> List<Hold> {
  proved require limits.size == @rules.size
  claim every hold in result {
    any at, rule in @rules { rule.offer.id == hold.offer and limits[at] == hold.uses }
  }

  var holds = List<Hold>()
  for at, limit in limits {
    if limit is some(uses) { holds.push(Hold { offer: @rules[at].offer.id, uses }) }
  }

  holds
}

pub fn Trials.run(edit self, take limits: Limits) -> Trial {
  proved require limits.size == @rules.size
  claim identical(@rules, old @rules)
  claim result.limits == old limits and result.times.size == @rules.size

  if @outcomes.get(limits) is some(known) {
    return Trial { limits, total: known.total, times: known.times }
  }

  outcome = @outcome_of(limits)
  if @outcomes.size >= max_remembered { @outcomes.clear() }
  @outcomes[limits] = outcome
  Trial { limits, total: outcome.total, times: outcome.times }
}

// Each of these rules is still unused, and isn't left out.
spec fn are_open(positions: [Size], rules: [Rule], limits: [Size?], ledger: Ledger) -> Bool {
  limits.size == rules.size and every at in positions {
    at < rules.size and limits[at] != 0 and times_used(rules[at].offer.id, ledger.discounts) == 0
  }
}

spec fn Trials.can_price(self, ledger: Ledger) -> Bool {
  ledger.units.size == @opened.units.size
    and every rule in @rules { rule.is_ready_for(ledger.units, @matches) }
}

fn Trials.outcome_of(edit self, limits: Limits) -> Outcome {
  proved require limits.size == @rules.size
  claim identical(@rules, old @rules) and result.times.size == @rules.size
  claim terminates

  var ledger = copy @opened, times: List<Size> = List.filled(@rules.size, 0)
  var open: List<Size> = List.filled_by(@rules.size, at => at)
  open.retain(at => limits[at] != 0)
  var priorities = open.map(at => @rules[at].offer.priority)
  priorities.dedup()
  for priority in priorities {
    invariant @can_price(ledger) and are_open(open, @rules, limits, ledger)

    waiting = @contenders(priority, open, ledger)
    @settle(waiting, edit open, limits, edit ledger, edit times)
  }

  Outcome { total: ledger.total(), times }
}

// Uses one priority's rules. Those, and any that they shut out, are no longer open.
fn Trials.settle(
  edit self,
  take waiting: List<Size>,
  edit open: List<Size>,
  limits: Limits,
  edit ledger: Ledger,
  edit times: List<Size>,
) {
  proved require @can_price(ledger) and times.size == @rules.size
  proved require are_open(waiting, @rules, limits, ledger)
    and are_open(open, @rules, limits, ledger)
  claim identical(@rules, old @rules) and @can_price(ledger) and times.size == @rules.size
  claim are_open(open, @rules, limits, ledger)
  claim terminates

  loop {
    invariant @can_price(ledger) and are_open(open, @rules, limits, ledger)
    invariant are_open(waiting, @rules, limits, ledger)
    decreases waiting.size

    winner = @choose(edit waiting, limits, ledger) else return
    rule = @rules[winner]
    times[winner] = match limits[winner] {
      some(uses) => use(rule.limited_to(uses), edit ledger, @matches)
      none => use(rule, edit ledger, @matches)
    }

    waiting.retain(at => may_follow(@rules[at], rule.offer.id))
    open.retain(at => may_follow(@rules[at], rule.offer.id))
  }
}

// Returns the open rules that have this priority, and whose thresholds are met.
fn Trials.contenders(self, priority: Int, open: [Size], ledger: Ledger) -> List<Size> {
  proved require @can_price(ledger) and every at in open { at < @rules.size }
  claim every at in result { open.has(at) }
  claim terminates

  var found = List<Size>()
  for at in open {
    rule = @rules[at]
    if rule.offer.priority != priority { continue }
    if spend_toward(rule, ledger.units, @matches) >= (rule.offer.threshold?.amount else 0) {
      found.push(at)
    }
  }

  found
}

fn may_follow(rule: Rule, used: Str) -> Bool { rule.offer.id != used and not rule.rivals.has(used) }

// Grants the rule's discounts, and returns how many there are.
fn use(rule: Rule, edit ledger: Ledger, matches: Matches) -> Size {
  proved require rule.is_ready_for(ledger.units, matches)
  proved require times_used(rule.offer.id, ledger.discounts) == 0
  claim are_same_units(ledger.units, old ledger.units)
  claim every id: Text {
    id == rule.offer.id or times_used(id, ledger.discounts) == times_used(id, old ledger.discounts)
  }

  match attempt(rule, ledger.units, matches) {
    :planned(plan) => plan.apply(rule.offer, edit ledger, matches.lines).times
    :short(_) => 0
  }
}

// Returns the waiting rule that would save the most, and drops those that would save nothing.
fn Trials.choose(edit self, edit waiting: List<Size>, limits: Limits, ledger: Ledger) -> Size? {
  proved require @can_price(ledger) and are_open(waiting, @rules, limits, ledger)
  claim are_open(waiting, @rules, limits, ledger) and waiting.size <= old waiting.size
  claim if result is some(at) { waiting.has(at) }

  var best: Size? = none, most = 0
  for at in replace(edit waiting, []) {
    saving = if @rules[at].offer.is_bundle() {
      @bundle_saving(at, limits[at], ledger)
    } else {
      @sale_saving(at, ledger)
    }

    if saving <= 0 { continue }
    waiting.push(at)
    if saving > most { (best, most) = (at, saving) }
  }

  best
}

fn Trials.sale_saving(self, at: Size, ledger: Ledger) -> Int {
  proved require at < @rules.size and @can_price(ledger)

  offer = @rules[at].offer
  units = ledger.units
  proof some_cost_no_more_than_all(@selected[at], units)
  var cost = 0
  for done, unit in @selected[at] {
    invariant 0 <= cost <= @selected[at][..done].sum(each => price_at(units, each))

    if offer.may_have(units[unit].marks()) { cost += units[unit].price }
  }

  saving = offer.reward.saving(cost)
  min(saving, offer.max_saving else saving)
}

fn Trials.bundle_saving(edit self, at: Size, limit: Size?, ledger: Ledger) -> Int {
  proved require at < @rules.size and limit != 0 and @can_price(ledger)

  rule = @rules[at]
  units = ledger.units
  prices = @selected[at].map(unit => if rule.offer.may_have(units[unit].marks()) {
    units[unit].price
  } else {
    -1
  })

  situation = Situation { rule: at, limit, prices }
  if @savings.get(situation) is some(saving) { return saving }

  outcome = match limit {
    some(uses) => attempt(rule.limited_to(uses), units, @matches)
    none => attempt(rule, units, @matches)
  }

  saving = if outcome is :planned(plan) { plan.saving } else { 0 }
  if @savings.size >= max_remembered { @savings.clear() }
  @savings[situation] = saving
  saving
}
