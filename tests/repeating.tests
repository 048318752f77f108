// Draws one bundle offer and a cart that can fill it several times, and checks how often it's used.

import random
import /src/cart { Line }
import /src/offer { Bundle, Slot }
import ./drawn { draw_bundle, draw_line, draw_reward }
import ./one_bundle { Case }
import ./plain { one_by_one, unfilled }

// Few cases have slots that overlap in a way that matters, so each seed gives many.
fn draw_cases(seed: u64) -> List<Case> {
  var rng = random.new(seed)
  List.filled_by(20, _ => {
    lines = List.filled_by(2 + rng.below(8), _ => Line {
      ..draw_line(edit rng),
      price: 100 * rng.below(30),
    })

    Case { bundle: draw_bundle(edit rng), reward: draw_reward(edit rng), units: one_by_one(lines) }
  })
}

fn Case.saving(self) -> Int { @quote().used.sum(used => used.saving) }

fn Case.times(self) -> Int { @quote().discounts.size }

fn Case.at_most(self, times: Int) -> Case {
  Case { ..self, bundle: Bundle { ..@bundle, max_times: times } }
}

fn Case.leftovers(self) -> Case {
  free = @quote().units.filter(unit => unit.bundle is none)
  Case { ..self, units: free.map(unit => @units[unit.line]) }
}

// Returns what each bundle saves, if the dearest one is taken again and again.
fn Case.savings_in_turn(self) -> List<Int> {
  var rest = @at_most(1), savings = List<Int>()
  while rest.saving() > 0 and @bundle.max_times != savings.size {
    savings.push(rest.saving())
    rest = rest.leftovers()
  }

  savings
}

test "short of its limit, an offer only stops when the dearest bundle left saves nothing" (
  seed: u64,
) {
  for case in draw_cases(seed) {
    if case.bundle.max_times != case.times() { expect case.leftovers().at_most(1).saving() == 0 }
  }
}

test "an offer saves at least as much as taking the dearest bundle again and again" (seed: u64) {
  for case in draw_cases(seed) { expect case.saving() >= case.savings_in_turn().sum() }
}

test "an amount that every unit covers comes off as many bundles as can be filled" (seed: u64) {
  for drawn in draw_cases(seed) {
    units = drawn.units.filter(unit => unit.price >= 100)
    case = Case { ..drawn, reward: :amount_off(100), units }
    times = case.times()
    expect case.saving() == 100 * times

    one_more = case.bundle.slots.map(slot => Slot { ..slot, count: slot.count * (times + 1) })
    expect case.bundle.max_times == times or unfilled(one_more, units) > 0
  }
}

test "an offer reaches its saving limit, with no more bundles than the dearest would take" (
  seed: u64,
) {
  for case in draw_cases(seed) {
    savings = case.savings_in_turn()
    for times in 1..=savings.size {
      capped = Case { ..case, max_saving: savings[..times].sum() }
      expect capped.max_saving == capped.saving() and capped.times() <= times
    }
  }
}

test "a saving limit costs the shopper nothing below it" (seed: u64) {
  for case in draw_cases(seed) {
    saving = case.saving()
    for limit in [saving / 2 + 1, max(saving, 1), saving + 1] {
      expect Case { ..case, max_saving: limit }.saving() == min(saving, limit)
    }
  }
}
