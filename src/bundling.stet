// Decides how many bundles of one offer to make, and which units fill each of them.

import ./explanation { Gap }
import ./ledger { Cents, Unit }
import ./matching { Matching }
import ./offer { Bundle, Reward }

// A unit's place in a basket, and what it costs now. An offer that isn't a bundle has just slot 0.
pub data Seat { unit: Size, slot: Size, price: Cents }

// The units that one discount is spread over, such as one bundle. The discount is worked out from
// `worth`, which is what just the rewarded ones cost.
pub data Basket { seats: List<Seat>, worth: Cents }

// The baskets go from the dearest.
pub data Layout { baskets: List<Basket> }

pub fn Layout.saving(self, reward: Reward) -> Int {
  @baskets.sum(basket => Int(reward.saving(basket.worth)))
}

fn Layout.worth(self) -> Int { @baskets.sum(basket => Int(basket.worth)) }

// No unit has two seats, the prices are those of these units, and bundles only use free ones.
pub spec fn Layout.suits(self, units: [Unit], is_bundle: Bool) -> Bool {
  every at, basket in @baskets {
    basket.worth <= basket.seats.sum(seat => seat.price)
      and basket.seats.all_distinct(seat => seat.unit)
      and (every earlier in 0..at { are_apart(@baskets[earlier].seats, basket.seats) })
      and every seat in basket.seats {
        seat.unit < units.size
          and seat.price == units[seat.unit].price
          and (not is_bundle or units[seat.unit].bundle is none)
      }
  }
}

pub spec fn are_apart(some_seats: [Seat], others: [Seat]) -> Bool {
  every seat in some_seats {
    every other in others { seat.unit != other.unit }
  }
}

// The units that could go in a bundle.
pub type Pool {
  bundle: read Bundle,
  units: [Unit],
  fits_by_line: [List<Size>],
  candidates: List<Size>,  // These are positions in `units`, from the dearest.
  fits: List<[Size]>,      // The slots that each candidate fits.
}

pub fn Pool.new(
  bundle: Bundle,
  units: [Unit],
  available: [Size],
  fits_by_line: [List<Size>],
) -> Pool {
  var candidates = available.filter(at => units[at].bundle is none)
  candidates.retain(at => not fits_by_line[units[at].line].is_empty())
  candidates.sort_by_int(at => -units[at].price)
  fits = candidates.map(at => fits_by_line[units[at].line][..])
  Pool { bundle, units, fits_by_line, candidates, fits }
}

// Returns the fewest units that would complete one bundle.
pub fn Pool.gaps(self) -> List<Gap> {
  matching = @match_units(1, @fits)
  var gaps = List<Gap>()
  for slot in 0..@bundle.slots.size {
    count = matching.room_in(slot)
    if count > 0 { gaps.push(Gap { slot, count }) }
  }

  gaps
}

// Makes bundles for as long as another adds to the saving. The pool must have no gaps.
//
// When whole bundles are rewarded, each adds no more worth than the one before, so bisection finds
// the best count. When only part is, and slots overlap, it finds a count that one more won't
// improve.
pub fn Pool.best_layout(self, reward: Reward) -> Layout {
  var low = 1, high = @most_bundles()
  var count = high  // Usually every bundle pays, so that's tried first.
  while low < high {
    if @last_one_pays(count, reward) { low = count } else { high = count - 1 }
    count = (low + high).ceil_div(2)
  }

  // In that second case, many bundles can split up dear units that would save more in just one.
  found = @lay_out(low) else panic("that many bundles are known to fill")
  if low == 1 { return found }
  single = @lay_out(1) else panic("the pool has no gaps")
  if single.saving(reward) > found.saving(reward) { single } else { found }
}

// Returns an upper bound, which is exact unless slots overlap.
fn Pool.most_bundles(self) -> Int {
  var most = @candidates.size / @bundle.slots.sum(slot => slot.count)
  for at, slot in @bundle.slots {
    most = min(most, @fits.count(slots => slots.has(at)) / slot.count)
  }

  min(most, @bundle.max_times else most)
}

fn Pool.last_one_pays(self, count: Int, reward: Reward) -> Bool {
  including = @lay_out(count) else return false
  excluding = @lay_out(count - 1) else panic("fewer bundles are easier to fill")
  added = including.worth() - excluding.worth()
  added > 0 and reward.saving(added) > 0
}

// Fills this many bundles with the dearest units that can, or returns none if there are too few.
fn Pool.lay_out(self, count: Int) -> Layout? {
  matching = @match_units(count, @fits)
  if not matching.is_full() { return none }

  var baskets = List<Basket>()
  for seats in take @deal(count, matching.slot_of) { baskets.push(@basket_of(seats)) }
  Layout { baskets }
}

// Deals each slot's units out to the bundles, so that the first bundle gets its dearest ones. Each
// bundle's seats go from the cheapest.
fn Pool.deal(self, count: Int, slot_of: [Size?]) -> List<List<Seat>> {
  var bundles = List.filled(count, List<Seat>())
  var unplaced = @bundle.slots.map(slot => slot.count * count)
  for candidate, unit in reverse @candidates {
    slot = slot_of[candidate] else continue
    unplaced[slot] -= 1
    bundles[unplaced[slot] / @bundle.slots[slot].count].push(Seat {
      unit,
      slot,
      price: @units[unit].price,
    })
  }

  bundles
}

fn Pool.basket_of(self, take seats: List<Seat>) -> Basket {
  if @may_reward_too_much(seats) { @reward_the_cheapest(edit seats) }

  var worth = 0, rewarded_count = 0
  for seat in seats {
    if @bundle.rewards_next(seat.slot, rewarded_count) {
      rewarded_count += 1
      worth += seat.price
    }
  }

  Basket { seats, worth }
}

// Says whether a unit that only qualifies might trade roles with a dearer one. It's rare, since the
// slots that only qualify get first pick, but making room for a later unit can undo that.
fn Pool.may_reward_too_much(self, seats: [Seat]) -> Bool {
  paid = seats.first_where(seat => @only_qualifies(seat.slot) and @could_change_roles(seat))
    else return false
  seats.any(
    seat => seat.price > paid.price and not @only_qualifies(seat.slot) and @could_change_roles(seat)
  )
}

fn Pool.could_change_roles(self, seat: Seat) -> Bool {
  @slots_for(seat).any(slot => @only_qualifies(slot) != @only_qualifies(seat.slot))
}

// From the cheapest unit up, holds each to the rewarded slots if the bundle can still be filled.
fn Pool.reward_the_cheapest(self, edit seats: List<Seat>) {
  var fits = seats.map(seat => copy @slots_for(seat))
  for at in 0..seats.size {
    fits[at].retain(slot => not @only_qualifies(slot))
    if not @only_qualifies(seats[at].slot) { continue }

    matching = @match_units(1, fits.map(slots => slots[..]))
    if matching.is_full() {
      for i, edit seat in seats {
        seat.slot = matching.slot_of[i] else panic("there are as many places as units")
      }
    } else {
      fits[at] = @slots_for(seats[at])
    }
  }
}

fn Pool.slots_for(self, seat: Seat) -> [Size] { @fits_by_line[@units[seat.unit].line] }

fn Pool.only_qualifies(self, slot: Size) -> Bool { @bundle.slots[slot].only_qualifies }

fn Pool.match_units(self, count: Int, fits: [[Size]]) -> Matching {
  Matching(@bundle.slots.map(slot => slot.count), count, fits)
}
