// Draws bundles whose slots overlap and that reward only a part, and compares them with a search of
// every arrangement. Each unit's price is a different power of two, so a sum says which units it
// has.

import random
import /src/cart { Line }
import ./drawn { draw_bundle, draw_line, draw_reward }
import ./one_bundle { Case }
import ./plain { choices, saving_of }

fn draw_case(seed: u64) -> Case {
  var rng = random.new(seed), prices: List<Int> = [20, 40, 80, 160, 320, 640, 1280, 2560]
  rng.shuffle(edit prices)
  units = prices[rng.below(5)..].map(price => Line { ..draw_line(edit rng), price, quantity: 1 })
  Case { bundle: draw_bundle(edit rng), reward: draw_reward(edit rng), units }
}

test "if two units could each be the paid item or the reward, the cheaper one is the reward" (
  seed: u64,
) {
  case = Case { ..draw_case(seed), reward: :percent_off(10_000) }
  quote = case.quote()
  for discount in quote.discounts {
    units = discount.shares.map(share => case.units[quote.units[share.unit].line])
    worths = case.worths(units)
    expect worths.has(discount.amount)

    // The prices' bits say which units are rewarded.
    rewarded = units.filter(unit => (discount.amount / 20) & (unit.price / 20) != 0)
    for dearer in rewarded {
      for cheaper in units.filter(unit => unit.price < dearer.price and not rewarded.has(unit)) {
        expect not worths.has(discount.amount - dearer.price + cheaper.price)
      }
    }
  }
}

// Returns every choice of units that fills one bundle.
fn Case.fillings(self, units: [Line]) -> List<List<Line>> {
  choices(units, @bundle.slots.sum(slot => slot.count))
    .filter(choice => not @worths(choice).is_empty())
}

// Returns the most that up to this many bundles can save.
fn Case.best_saving(self, units: [Line], times: Int) -> Int {
  if times == 0 { return 0 }
  savings = @fillings(units).map(filling => {
    rest = units.filter(unit => not filling.has(unit))
    saving_of(@reward, @worths(filling).max() else 0) + @best_saving(rest, times - 1)
  })

  savings.max() else 0
}

test "bundles save at least what the dearest one must, and at most what any could" (seed: u64) {
  var case = draw_case(seed)
  case.units.truncate(6)
  quote = case.quote()
  saving = quote.subtotal - quote.total
  expect saving <= case.best_saving(case.units, case.bundle.max_times else case.units.size)

  fillings = case.fillings(case.units)
  dearest = fillings.max_by(filling => filling.sum(unit => unit.price)) else return
  expect case.worths(dearest).any(worth => saving >= saving_of(case.reward, worth))
}
