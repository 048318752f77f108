// Searches for the offers to hold back, so that a cart costs the least.

import ./holding { Hold }
import ./rulebook { Rule }
import ./trials { Limits, Trial, Trials }

pub data Proposal { holds: List<Hold>, is_certain: Bool }

// In generated shops, pushing out more offers in a row found nothing cheaper.
const max_pushed_out = 3

// `times_alone` has how often each of the trials' rules would be used as the only offer.
type Search { trials: Trials, times_alone: List<Size>, max_combinations: Int }
  claim @times_alone.size == @trials.rules.size
  claim every rule in @trials.rules { rule.coupon_key is none or not rule.offer.is_firm }

// There's a limit or none for each rule, and none for a firm one.
spec fn are_allowed(limits: [Size?], rules: [Rule]) -> Bool {
  limits.size == rules.size
    and every at, rule in rules { limits[at] is none or not rule.offer.is_firm }
}

spec fn is_allowed(trial: Trial, rules: [Rule]) -> Bool {
  are_allowed(trial.limits, rules) and trial.times.size == rules.size
}

// The best trial for a shopper who had only typed these coupons.
type Answer { coupons: List<Text>, trial: Trial }

// If the offers' settings make no more than `max_combinations`, all of them are tried.
pub fn propose(take trials: Trials, max_combinations: Int) -> Proposal {
  proved require every rule in trials.rules { rule.offer.is_workable() and rule.knows_its_coupon() }
  claim every hold in result.holds {
    any rule in (old trials).rules { rule.offer.id == hold.offer and not rule.offer.is_firm }
  }

  nothing_held: Limits = List.filled(trials.rules.size, none)
  all_left_out: Limits = List.filled(trials.rules.size, 0)
  var times_alone = List<Size>()
  for at in 0..trials.rules.size {
    times_alone.push(trials.run(with_limit(all_left_out, at, none)).times[at])
  }

  var search = Search { trials, times_alone, max_combinations }
  best = search.best_overall()
  Proposal {
    holds: search.trials.holds(best.limits),
    is_certain: search.combinations(nothing_held) is not none,
  }
}

// A search that stops short could be led astray by one more coupon. So this first finds the very
// answer that each smaller set of the coupons would get, and only goes on from the best of those.
fn Search.best_overall(edit self) -> Trial {
  claim identical(@trials.rules, old @trials.rules) and is_allowed(result, @trials.rules)

  var coupons = @trials.rules.filter_map(rule => rule.coupon_key).sorted()
  coupons.dedup()
  var answers = List<Answer>()
  for fewer in proper_subsets(coupons) {
    answers.push(Answer { coupons: fewer, trial: @best_with(fewer, answers) })
  }

  @best_with(coupons, answers)
}

// Each one comes after all of its own subsets.
fn proper_subsets(coupons: [Text]) -> List<List<Text>> {
  var subsets: List<List<Text>> = [[]]
  for coupon in coupons { subsets += subsets.map(subset => subset + [copy coupon]) }
  _ = subsets.pop()
  subsets
}

// Searches as though only these coupons had been typed, by leaving out the offers of any others.
fn Search.best_with(edit self, coupons: [Text], answers: [Answer]) -> Trial {
  proved require every answer in answers { is_allowed(answer.trial, @trials.rules) }
  claim identical(@trials.rules, old @trials.rules) and is_allowed(result, @trials.rules)

  base: Limits = @trials.rules.map(rule => {
    if rule.coupon_key is some(key) and not coupons.has(key) { 0 } else { none }
  })

  var best = @trials.run(base)
  for answer in answers {
    if answer.coupons.all(key => coupons.has(key)) and answer.trial.beats(best) {
      best = answer.trial
    }
  }

  if @combinations(base) is some(all) {
    for limits in take all { @consider(limits, edit best) }
  }

  loop {
    decreases (best.rank().0, best.rank().1, best.rank().2)

    before = copy best
    for at in 0..base.size {
      if @may_hold(at, base) { @adjust(at, edit best) }
      if best.times[at] > 0 { @push_out(at, base, edit best) }
      if best.times[at] == 0 and base[at] is none { @make_way_for(at, base, edit best) }
    }

    if not best.beats(before) { return best }
  }
}

fn Search.may_hold(self, at: Size, base: Limits) -> Bool {
  proved require at < base.size == @trials.rules.size

  base[at] is none and not @trials.rules[at].offer.is_firm
}

// Returns every combination of the offers' settings, or none if there are too many.
fn Search.combinations(self, base: Limits) -> List<Limits>? {
  proved require are_allowed(base, @trials.rules)
  claim if result is some(all) {
    every limits in all { are_allowed(limits, @trials.rules) }
  }

  var all: List<Limits> = [base]
  for at, times in @times_alone {
    if not @may_hold(at, base) { continue }
    if i128(all.size) * (times + 1) > @max_combinations { return none }
    var limited = List<Limits>()
    for limits in all {
      for uses in 0..times { limited.push(with_limit(limits, at, uses)) }
    }

    all.append(limited)
  }

  all
}

// Tries releasing one offer, and allowing it fewer uses. Beside others it may be used more often
// than it would be alone, so these limits needn't be among its settings.
fn Search.adjust(edit self, at: Size, edit best: Trial) {
  proved require is_allowed(best, @trials.rules)
  proved require at < @trials.rules.size and not @trials.rules[at].offer.is_firm
  claim identical(@trials.rules, old @trials.rules) and is_allowed(best, @trials.rules)

  start = best
  if start.limits[at] is not none { @consider(with_limit(start.limits, at, none), edit best) }
  for uses in 0..start.times[at] { @consider(with_limit(start.limits, at, uses), edit best) }

  // Even a limit that the offer doesn't reach can change which units its bundles take.
  allowed = start.limits[at] else @times_alone[at]
  if allowed > start.times[at] {
    @consider(with_limit(start.limits, at, allowed - 1), edit best)
  }
}

// Leaving out one offer may only let in another like it, so this goes on to leave that out too.
fn Search.push_out(edit self, first: Size, base: Limits, edit best: Trial) {
  proved require is_allowed(best, @trials.rules) and first < base.size == @trials.rules.size
  claim identical(@trials.rules, old @trials.rules) and is_allowed(best, @trials.rules)

  if not @may_hold(first, base) { return }

  var trial = copy best, at = first
  for _ in 0..max_pushed_out {
    next = @trials.run(with_limit(trial.limits, at, 0))
    if next.beats(best) {
      best = next
      return
    }

    at = @newcomer(trial, next, base) else return
    trial = next
  }
}

// Returns the first offer that's only used afterward, and that may be held back.
fn Search.newcomer(self, before: Trial, after: Trial, base: Limits) -> Size? {
  proved require before.times.size == after.times.size == base.size == @trials.rules.size
  claim if result is some(at) { at < base.size and @may_hold(at, base) }

  for at in 0..base.size {
    if before.times[at] == 0 and after.times[at] > 0 and @may_hold(at, base) { return at }
  }

  none
}

// An unused offer may be worth more than all that stand in its way, though not more than the rest
// once any one has gone. So this leaves out all of its rivals, and then all higher priorities too.
fn Search.make_way_for(edit self, at: Size, base: Limits, edit best: Trial) {
  proved require is_allowed(best, @trials.rules) and at < base.size == @trials.rules.size
  claim identical(@trials.rules, old @trials.rules) and is_allowed(best, @trials.rules)

  favored = @trials.rules[at]
  var unrivaled = with_limit(best.limits, at, none), first = copy unrivaled
  for other, rule in @trials.rules {
    if not @may_hold(other, base) { continue }
    is_rival = favored.rivals.has(rule.offer.id)
    if is_rival { unrivaled[other] = 0 }
    if is_rival or rule.offer.priority > favored.offer.priority { first[other] = 0 }
  }

  @consider(unrivaled, edit best)
  @consider(first, edit best)
}

fn Search.consider(edit self, take limits: Limits, edit best: Trial) {
  proved require is_allowed(best, @trials.rules) and are_allowed(limits, @trials.rules)
  claim identical(@trials.rules, old @trials.rules) and is_allowed(best, @trials.rules)

  trial = @trials.run(limits)
  if trial.beats(best) { best = trial }
}

fn with_limit(take limits: Limits, at: Size, limit: Size?) -> Limits {
  proved require at < limits.size
  claim result.size == (old limits).size
  claim every other, each in result {
    each == if other == at { limit } else { (old limits)[other] }
  }

  limits[at] = limit
  limits
}
