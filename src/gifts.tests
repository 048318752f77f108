// Compares a "buy X, get Y" offer's bundles with those of the dearest units, which any other gets.

import random { Rng }
import ./gaps { find_gaps }
import ./offer { Slot }
import ./selector { Selector }

// Each unit has a line of its own, whose slots are one of `kinds`.
type Case { bundle: Bundle, reward: Reward, units: List<Unit>, fits: List<List<Size>> }

fn Case.new(edit rng: Rng, kinds: [List<Size>]) -> Case {
  slots = [true, false].map(only_qualifies => Slot {
    items: Selector { everything: true },
    count: 1 + rng.below(5) / 2,
    only_qualifies,
  })

  var bundle = Bundle { slots: copy slots }
  if rng.below(4) == 0 { bundle.cheapest = 1 + rng.below(2) }
  if rng.below(4) == 0 { bundle.max_times = 1 + rng.below(3) }
  amount = 1 + rng.below(3000)
  rewards: List<Reward> = [:percent_off(amount), :amount_off(amount), :fixed_price(amount)]
  units = List.filled_by(rng.below(30), line => {
    price = 200 * rng.below(15)
    Unit { line, list_price: price, price }
  })

  fits = units.map(_ => copy kinds[rng.below(kinds.size)])
  Case { bundle, reward: rewards[rng.below(3)], units, fits }
}

fn members(layout: Layout) -> List<List<Size>> {
  layout.baskets.map(basket => basket.seats.map(seat => seat.unit).sorted())
}

// Returns the layout that the offer gets and that of the dearest units, if there are enough units.
fn Case.layouts(self) -> (Layout, Layout)? {
  available = @units.map(unit => unit.line)
  pool = Pool(@bundle, @units, available, @fits)
  if not find_gaps(pool).is_empty() { return none }
  (gift_layout(pool, 0, @reward, none), dearest_layout(pool, @reward, none))
}

test "a gift offer never saves less than the dearest units would" (seed: u64) {
  var rng = random.new(seed)
  for _ in 0..20 {
    case = Case(edit rng, [[0], [0, 1], [0, 1], [1], [1]])
    (best, dearest) = case.layouts() else continue
    expect best.saving(case.reward) >= dearest.saving(case.reward)
  }
}

test "if its slots share no units, it takes just the dearest" (seed: u64) {
  var rng = random.new(seed)
  for _ in 0..20 {
    (best, dearest) = Case(edit rng, [[0], [1]]).layouts() else continue
    expect members(best) == members(dearest)
  }
}
