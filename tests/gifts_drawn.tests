// Draws "buy X, get Y" offers, and compares each with a search of every bundle that it could make.

import random
import /src/cart { Line }
import /src/offer { Bundle, Slot }
import ./drawn { Shelf, draw_limit, draw_line, draw_reward, pick }
import ./one_bundle { Case }
import ./plain { choices, saving_of, selects }
import ./shop { reasons }

// One bundle's units, and what the rewarded ones cost.
type Filling { units: List<Line>, worth: Int }

// There are few prices, so that units often tie or cost nothing.
fn draw_cases(seed: u64) -> List<Case> {
  var rng = random.new(seed)
  List.filled_by(10, _ => {
    paid = rng.below(2)
    slots = List.filled_by(2, at => Slot {
      items: pick(edit rng, Shelf.all).selector(),
      count: pick(edit rng, [1, 1, 1, 2, 2, 3]),
      only_qualifies: at == paid,
    })

    Case {
      bundle: Bundle { slots, cheapest: draw_limit(edit rng), max_times: draw_limit(edit rng) },
      reward: draw_reward(edit rng),
      max_saving: if rng.below(4) == 0 { 1 + rng.below(3000) } else { none },
      units: List.filled_by(2 + rng.below(7), _ => Line {
        ..draw_line(edit rng),
        price: 300 * rng.below(10),
        quantity: 1,
      }),
    }
  })
}

// The cheaper unit is the reward, so a choice of units is worth the least of its arrangements.
fn Case.worth(self, units: [Line]) -> Int? { @worths(units).min() }

// Returns every bundle of these units that saves something.
fn Case.fillings(self, units: [Line]) -> List<Filling> {
  choices(units, @bundle.slots.sum(slot => slot.count))
    .filter_map(choice => @worth(choice).map(worth => Filling { units: choice, worth }))
    .filter(filling => saving_of(@reward, filling.worth) > 0)
}

// The best bundle is worth the most, and then has the fewest units that could be a reward.
fn Case.merit(self, filling: Filling) -> (Int, Int) {
  rewardable = filling.units.count(
    unit => @bundle.slots.any(slot => not slot.only_qualifies and selects(slot.items, unit))
  )

  (filling.worth, -rewardable)
}

// Returns what taking the best bundle again and again is sure to save, however its ties fall.
fn Case.saving_in_turn(self, units: [Line], times: Int = 0) -> Int {
  if @bundle.max_times == times { return 0 }
  fillings = @fillings(units)
  best = fillings.map(filling => @merit(filling)).max() else return 0
  savings = fillings.filter(filling => @merit(filling) == best).map(filling => {
    var rest = copy units
    for unit in filling.units {
      _ = rest.remove(rest.find(unit) else panic("it's one of them"))
    }

    saving_of(@reward, filling.worth) + @saving_in_turn(rest, times + 1)
  })

  savings.min() else 0
}

test "a gift offer saves at least as much as taking its best bundle again and again" (seed: u64) {
  for case in draw_cases(seed) {
    quote = case.quote()
    in_turn = case.saving_in_turn(case.units)
    expect quote.subtotal - quote.total >= min(in_turn, case.max_saving else in_turn)
  }
}

test "short of its limits, a gift offer leaves no bundle that would save something" (seed: u64) {
  for case in draw_cases(seed) {
    quote = case.quote()
    if case.bundle.max_times == quote.discounts.size { continue }
    if case.max_saving == quote.subtotal - quote.total { continue }
    left = quote.units.filter(unit => unit.bundle is none).map(unit => case.units[unit.line])
    expect case.fillings(left).is_empty()
  }
}

test "a gift offer only reports no saving if no bundle would save anything" (seed: u64) {
  for case in draw_cases(seed) {
    quote = case.quote()
    if quote.used.is_empty() and reasons(quote, "deal").has(:no_saving) {
      expect case.fillings(case.units).is_empty()
    }
  }
}

test "in each of a gift offer's bundles, the cheaper unit is the reward" (seed: u64) {
  for drawn in draw_cases(seed) {
    case = Case { ..drawn, max_saving: none }
    quote = case.quote()
    for discount in quote.discounts {
      units = discount.shares.map(share => case.units[quote.units[share.unit].line])
      expect case.worth(units).map(worth => saving_of(case.reward, worth)) == Int(discount.amount)
    }
  }
}
