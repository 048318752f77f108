// Decides how many bundles of one offer to make, and which units fill each of them.

part proofs/bundling, proofs/best_gift

import ./basket { Basket, Layout, Seat, are_apart, cost, rewarded }
import ./dearest { dearest_bundle, dearest_layout }
import ./explanation { Gap }
import ./gaps { find_gaps }
import ./gifts { Gift, Stock, Ties, at_least, go_from_the_dearest, held_from }
import ./ledger { Unit, are_positions, price_at, prices_are_in_range, some_cost_no_more_than_all }
import ./matching { Matching, is_chosen, is_problem, is_short, supply }
import ./offer { Bundle, Reward, sizes_of }

// The units that could go in a bundle.
pub type Pool {
  pub readonly bundle: read Bundle,
  pub readonly units: [Unit],
  pub readonly fits_by_line: [List<Size>],
  pub readonly candidates: List<Size>,  // These are positions in `units`, from the dearest.
  pub readonly fits: List<[Size]>,      // The slots that each candidate fits.
}
  claim @bundle.is_workable() and are_slots_of(@fits_by_line, @bundle)
  claim are_dearest_first(@candidates, @units)
  claim @fits.size == @candidates.size
    and every i, at in @candidates { @fits[i] == slots_of(at, @units, @fits_by_line) }
  claim every at in @candidates { at < @units.size }
  claim prices_are_in_range(@units) and @units.sum(unit => unit.list_price) <= Int.max_value()
  claim every unit in @units { unit.line < @fits_by_line.size }

spec fn are_slots_of(fits_by_line: [List<Size>], bundle: Bundle) -> Bool {
  every slots in fits_by_line {
    every slot in slots { slot < bundle.slots.size }
  }
}

pub spec fn slots_of(at: Int, units: [Unit], fits_by_line: [List<Size>]) -> [Size] {
  if 0 <= at < units.size and units[at].line < fits_by_line.size {
    fits_by_line[units[at].line]
  } else {
    []
  }
}

// Every basket is a whole bundle of the pool's units, each in a slot that it fits.
pub spec fn Pool.admits(self, layout: Layout) -> Bool {
  layout.is_sound()
    and every basket in layout.baskets { basket.is_one_of(@bundle) and @has_seats(basket.seats) }
}

pub spec fn Pool.has_seats(self, seats: [Seat]) -> Bool {
  every seat in seats {
    @candidates.has(seat.unit)
      and seat.price == price_at(@units, seat.unit)
      and slots_of(seat.unit, @units, @fits_by_line).has(seat.slot)
  }
}

// The baskets that save something are as many as the offer allows, or leave no other that would.
pub spec fn Pool.misses_no_gift(self, baskets: [Basket], reward: Reward) -> Bool {
  (@bundle.max_times is some(most) and times_saving(baskets, reward) == most)
    or @leaves_no_gift(baskets, reward)
}

pub spec fn times_saving(baskets: [Basket], reward: Reward) -> Int {
  baskets.count(basket => reward.takes_off(basket.worth) > 0)
}

pub spec fn Pool.leaves_no_gift(self, baskets: [Basket], reward: Reward) -> Bool {
  every other: Basket {
    if @is_fair_gift(other) and is_left_by(baskets, other, reward) {
      reward.takes_off(other.worth) == 0
    }
  }
}

// A basket that saves nothing is never granted, so it holds no units.
pub spec fn is_left_by(baskets: [Basket], other: Basket, reward: Reward) -> Bool {
  every basket in baskets {
    reward.takes_off(basket.worth) == 0 or are_apart(basket.seats, other.seats)
  }
}

// It's one of the pool's bundles, and of two units that could trade places the cheaper is rewarded.
pub spec fn Pool.is_fair_gift(self, basket: Basket) -> Bool {
  basket.is_one_of(@bundle)
    and @has_seats(basket.seats)
    and basket.seats.all_distinct(seat => seat.unit)
    and every paid in basket.seats {
      every other in basket.seats {
        if @bundle.is_paid(paid.slot)
            and not @bundle.is_paid(other.slot)
            and slots_of(paid.unit, @units, @fits_by_line).has(other.slot)
            and slots_of(other.unit, @units, @fits_by_line).has(paid.slot) {
          other.price <= paid.price
        }
      }
    }
}

pub spec fn Pool.is_short_of(self, count: Int) -> Bool { is_short(sizes_of(@bundle), count, @fits) }

pub fn Pool.new(
  bundle: Bundle,
  units: [Unit],
  available: [Size],
  fits_by_line: [List<Size>],
) -> Pool {
  proved require bundle.is_workable(), are_slots_of(fits_by_line, bundle)
  proved require are_positions(available, units.size), prices_are_in_range(units)
  proved require units.sum(unit => unit.list_price) <= Int.max_value()
  proved require every unit in units { unit.line < fits_by_line.size }
  claim result.bundle == bundle and result.units == units and result.fits_by_line == fits_by_line
  claim every at in result.candidates { available.has(at) }
  claim every at in available {
    slots_of(at, units, fits_by_line).is_empty() or result.candidates.has(at)
  }

  claim every chosen: List<Bool> {
    supply(chosen, result.fits) == available.count(
      at => slots_of(at, units, fits_by_line).any(slot => is_chosen(chosen, slot))
    )
  }

  var candidates = available.filter(at => not fits_by_line[units[at].line].is_empty())
  spec unsorted = candidates
  prove are_positions(candidates, units.size)
  proof some_cost_no_more_than_all(candidates, units)
  candidates.sort_by_int(at => -units[at].price)
  prove candidates.all_distinct(at => at)
  fits = candidates.map(at => fits_by_line[units[at].line][..])
  prove every chosen: List<Bool> {
    supply(chosen, fits) == available.count(
      at => slots_of(at, units, fits_by_line).any(slot => is_chosen(chosen, slot))
    )
  } by {
    prove supply(chosen, fits) == candidates.count(
      at => slots_of(at, units, fits_by_line).any(slot => is_chosen(chosen, slot))
    )
    prove supply(chosen, fits) == unsorted.count(
      at => slots_of(at, units, fits_by_line).any(slot => is_chosen(chosen, slot))
    )
  }

  Pool { bundle, units, fits_by_line, candidates, fits }
}

// Returns the fewest units that would complete one bundle.
pub fn Pool.gaps(self) -> List<Gap> {
  claim result.is_empty() == not @is_short_of(1)
  claim every gap in result { gap.slot < @bundle.slots.size }

  if @match_units(1, @fits).is_full() { [] } else { find_gaps(@bundle, @fits) }
}

// Makes bundles for as long as another adds to the saving. The pool must have no gaps.
pub fn Pool.best_layout(self, reward: Reward, max_saving: Int?) -> Layout {
  proved require not @is_short_of(1) and reward.is_valid()
  claim @admits(result) and result.baskets.size <= (@bundle.max_times else result.baskets.size)
  claim if @bundle.is_gift() { @misses_no_gift(result.baskets, reward) }

  paid_slot = @bundle.paid_slot() else return dearest_layout(self, reward, max_saving)
  paid_only = @candidates_for(paid_slot, fit_both: false)
  either = @candidates_for(paid_slot, fit_both: true)
  reward_only = @candidates_for(1 - paid_slot, fit_both: false)
  stock = Stock { paid_only, either, reward_only }
  var best = @add_gifts([], stock, paid_slot, :dearest, reward) else return dearest_bundle(self)
  if either.is_empty() { return best }

  // The best bundle can use up units that would have saved more in two, so other ways are tried.
  if @add_gifts([], stock, paid_slot, :thrifty, reward) is some(other) {
    best.improve(other, reward, max_saving)
  }

  dearest = dearest_layout(self, reward, max_saving)
  if @add_gifts(dearest.baskets, stock, paid_slot, :dearest, reward) is some(other) {
    best.improve(other, reward, max_saving)
  }

  best
}

// Returns the units that fit this one of two slots, and either do or don't fit the other.
fn Pool.candidates_for(self, slot: Size, fit_both: Bool) -> List<Size> {
  proved require slot <= 1
  claim go_from_the_dearest(result, @units)
  claim every unit: Size {
    slots = slots_of(unit, @units, @fits_by_line)
    result.has(unit)
      == (@candidates.has(unit) and slots.has(slot) and slots.has(1 - slot) == fit_both)
  }

  @candidates.filter(unit => {
    slots = @fits_by_line[@units[unit].line][..]
    slots.has(slot) and slots.has(1 - slot) == fit_both
  })
}

// Keeps the baskets that save something, and adds the best "buy X, get Y" bundle of the other units
// for as long as that saves something too. Returns none if nothing does.
fn Pool.add_gifts(
  self,
  start: [Basket],
  whole: Stock,
  paid_slot: Size,
  ties: Ties,
  reward: Reward,
) -> Layout? {
  proved require @has_left([], whole, paid_slot, reward) and @has_baskets(start)
  proved require start.size <= (@bundle.max_times else start.size)
  claim if result is some(layout) {
    @admits(layout) and layout.baskets.size <= (@bundle.max_times else layout.baskets.size)
  }

  claim match result {
    some(layout) => @misses_no_gift(layout.baskets, reward)
    none => @leaves_no_gift([], reward)
  }

  var baskets = @those_that_save(start, reward)
  held = units_in(baskets)
  paid_only = without(held, whole.paid_only, proof_only(@units))
  either = without(held, whole.either, proof_only(@units))
  reward_only = without(held, whole.reward_only, proof_only(@units))
  var stock = Stock { paid_only, either, reward_only }

  paid_count = @bundle.slots[paid_slot].count
  reward_count = @bundle.slots[1 - paid_slot].count
  while @bundle.max_times != baskets.size {
    invariant @has_baskets(baskets) and @has_left(baskets, stock, paid_slot, reward)
    decreases stock.either.size + stock.reward_only.size

    spec before = stock
    gift = stock.take_best(paid_count, reward_count, ties, @units) else {
      proof no_gift_is_left(self, baskets, before, paid_slot, reward)
      break
    }

    seats = gift.seats(paid_slot, @units)
    proof seats_cost_no_more_than_all(self, seats)
    basket = Basket(seats, @bundle)
    if reward.saving(basket.worth) == 0 {
      proof no_gift_is_better(self, baskets, before, paid_slot, gift, basket, reward)
      break
    }

    proof keeping_a_gift(self, baskets, before, stock, paid_slot, gift, basket)
    baskets.push(basket)
  }

  proof baskets_are_worth_no_more_than_all(self, baskets)
  if baskets.is_empty() { none } else { Layout { baskets } }
}

fn Pool.those_that_save(self, baskets: [Basket], reward: Reward) -> List<Basket> {
  proved require @has_baskets(baskets) and reward.is_valid()
  claim @has_baskets(result) and all_save(result, reward) and result.size <= baskets.size

  var kept = List<Basket>()
  for at, basket in baskets {
    invariant every each in kept {
      every later in at..baskets.size { are_apart(each.seats, baskets[later].seats) }
    }

    if reward.saving(basket.worth) > 0 { kept.push(basket) }
  }

  kept
}

fn units_in(baskets: [Basket]) -> Set<Size> {
  claim every unit: Size { result.has(unit) == is_held(unit, baskets) }

  Set.of(baskets.flat_map(basket => basket.seats.map(seat => seat.unit)))
}

fn without(held: Set<Size>, members: [Size], units: ProofOnly<List<Unit>>) -> List<Size> {
  proved require go_from_the_dearest(members, units)
  claim go_from_the_dearest(result, units)
  claim every unit: Size {
    result.has(unit) == (members.has(unit) and not held.has(unit))
  }

  members.filter(unit => not held.has(unit))
}

pub fn Pool.match_units(self, count: Int, fits: [[Size]]) -> Matching {
  proved require is_problem(sizes_of(@bundle), count, fits)

  Matching(@bundle.slots.map(slot => slot.count), count, fits)
}
