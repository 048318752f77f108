// Decides how many bundles of one offer to make, and which units fill each of them.

import ./explanation { Gap }
import ./ledger { Unit }
import ./matching { Matching }
import ./offer { Bundle, Reward }

// A basket is the units that one discount is spread over, such as one bundle. The discount is
// worked out from the prices of just the rewarded ones.
pub data Place { basket: Size, is_rewarded: Bool }

pub data Layout {
  places: List<Place?>,        // There's one for each of the cart's units.
  rewarded_worths: List<Int>,  // There's one for each basket, from the dearest.
}

pub fn Layout.saving(self, reward: Reward) -> Int {
  @rewarded_worths.sum(worth => Int(reward.saving(worth)))
}

// The layout has an entry for each of these units, and if it's of bundles, only uses free ones.
pub spec fn Layout.suits(self, units: [Unit], is_bundle: Bool) -> Bool {
  @places.size == units.size
    and if is_bundle {
      every at, place in @places { place is none or units[at].bundle is none }
    }
}

// The units that could go in a bundle.
pub type Pool {
  bundle: read Bundle,
  pub readonly units: [Unit],
  candidates: List<Size>,  // These are positions in `units`, from the dearest.
  fits: List<[Size]>,      // The slots that each candidate fits.
}
  claim every at in @candidates { at < @units.size and @units[at].bundle is none }

pub fn Pool.new(
  bundle: Bundle,
  units: [Unit],
  available: [Size],
  fits_by_line: [List<Size>],
) -> Pool {
  claim result.units == units

  var candidates = available.filter(at => units[at].bundle is none)
  candidates.retain(at => not fits_by_line[units[at].line].is_empty())
  candidates.sort_by_int(at => -units[at].price)
  fits = candidates.map(at => fits_by_line[units[at].line][..])
  Pool { bundle, units, candidates, fits }
}

// Returns the fewest units that would complete one bundle.
pub fn Pool.gaps(self) -> List<Gap> {
  matching = @match_units(1)
  var gaps = List<Gap>()
  for slot in 0..@bundle.slots.size {
    count = matching.room_in(slot)
    if count > 0 { gaps.push(Gap { slot, count }) }
  }

  gaps
}

// Makes bundles for as long as another adds to the saving. The pool must have no gaps.
//
// When whole bundles are rewarded, each adds no more worth than the one before, so bisection finds
// the best count. When only part is, and slots overlap, it finds a count that one more won't
// improve.
pub fn Pool.best_layout(self, reward: Reward) -> Layout {
  claim result.suits(@units, true)

  var low = 1, high = @most_bundles()
  var count = high  // Usually every bundle pays, so that's tried first.
  while low < high {
    if @last_one_pays(count, reward) { low = count } else { high = count - 1 }
    count = (low + high).ceil_div(2)
  }

  // In that second case, many bundles can split up dear units that would save more in just one.
  found = @lay_out(low) else panic("that many bundles are known to fill")
  if low == 1 { return found }
  single = @lay_out(1) else panic("the pool has no gaps")
  if single.saving(reward) > found.saving(reward) { single } else { found }
}

// Returns an upper bound, which is exact unless slots overlap.
fn Pool.most_bundles(self) -> Int {
  var most = @candidates.size / @bundle.slots.sum(slot => slot.count)
  for at, slot in @bundle.slots {
    most = min(most, @fits.count(slots => slots.has(at)) / slot.count)
  }

  min(most, @bundle.max_times else most)
}

fn Pool.last_one_pays(self, count: Int, reward: Reward) -> Bool {
  including = @lay_out(count) else return false
  excluding = @lay_out(count - 1) else panic("fewer bundles are easier to fill")
  added = including.rewarded_worths.sum() - excluding.rewarded_worths.sum()
  added > 0 and reward.saving(added) > 0
}

// Fills this many bundles with the dearest units that can, or returns none if there are too few.
fn Pool.lay_out(self, count: Int) -> Layout? {
  claim if result is some(layout) { layout.suits(@units, true) }

  matching = @match_units(count)
  if not matching.is_full() { return none }

  var places: List<Place?> = List.filled(@units.size, none)
  var rewarded_worths = List.filled(count, 0), rewarded_counts = List.filled(count, 0)
  var unplaced = @bundle.slots.map(slot => slot.count * count)

  // Going backward meets each bundle's cheapest units first.
  for candidate, unit in reverse @candidates {
    slot = matching.slot_of[candidate] else continue
    unplaced[slot] -= 1
    basket = unplaced[slot] / @bundle.slots[slot].count
    is_rewarded = @bundle.rewards_next(slot, rewarded_counts[basket])
    places[unit] = Place { basket, is_rewarded }
    if is_rewarded {
      rewarded_counts[basket] += 1
      rewarded_worths[basket] += @units[unit].price
    }
  }

  Layout { places, rewarded_worths }
}

fn Pool.match_units(self, count: Int) -> Matching {
  Matching(@bundle.slots.map(slot => slot.count), count, @fits)
}
