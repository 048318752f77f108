// Fills "buy X, get Y" bundles, which have one slot that only qualifies and one that's rewarded.
// They go by what their rewarded units cost, so these needn't be the dearest units.

part proofs/gifts, proofs/best_gift

import ./basket { Basket, Layout, Seat, are_apart, cost, rewarded }
import ./dearest { dearest_bundle, dearest_layout }
import ./ledger { Unit, price_at }
import ./offer { Bundle, Reward }
import ./pool {
  Pool, all_save, baskets_are_worth_no_more_than_all, is_in_a_basket, seats_cost_no_more_than_all,
  slots_of, some_weigh_no_more_than_all, units_in,
}

// The units that are left, by the slots that they fit. Each list goes from the dearest.
data Stock { paid_only: [Size], either: [Size], reward_only: [Size] }

// One bundle's units.
data Gift { paid: List<Size>, rewarded: List<Size> }

// How to choose among bundles that are equally good. Neither way always saves more in the end.
type Ties =
  | dearest  // The dearest units pay, and a tie in price goes by SKU, as in any other bundle.
  | thrifty  // The cheapest units that fit either slot pay, and such units win a tie in price.

// Takes the best bundle again and again, unless another way that's tried saves more.
pub fn gift_layout(pool: Pool, paid_slot: Size, reward: Reward, max_saving: Int?) -> Layout {
  proved require pool.bundle.is_gift() and pool.bundle.is_paid(paid_slot)
  proved require not pool.is_short_of(1) and reward.is_valid()
  claim pool.admits(result)
    and result.baskets.size <= (pool.bundle.max_times else result.baskets.size)
  claim misses_no_gift(pool, result.baskets, reward)

  paid_only = candidates_for(pool, paid_slot, fit_both: false)
  either = candidates_for(pool, paid_slot, fit_both: true)
  reward_only = candidates_for(pool, 1 - paid_slot, fit_both: false)
  stock = Stock { paid_only, either, reward_only }
  var best =
    add_gifts(pool, [], stock, paid_slot, :dearest, reward) else return dearest_bundle(pool)
  if either.is_empty() { return best }

  // The best bundle can use up units that would have saved more in two, so other ways are tried.
  if add_gifts(pool, [], stock, paid_slot, :thrifty, reward) is some(other) {
    best.improve(other, reward, max_saving)
  }

  dearest = dearest_layout(pool, reward, max_saving)
  if add_gifts(pool, dearest.baskets, stock, paid_slot, :dearest, reward) is some(other) {
    best.improve(other, reward, max_saving)
  }

  best
}

// Returns the units that fit this one of two slots, and either do or don't fit the other.
fn candidates_for(pool: Pool, slot: Size, fit_both: Bool) -> List<Size> {
  proved require slot <= 1
  claim go_from_the_dearest(result, pool.units)
  claim every unit: Size {
    slots = slots_of(unit, pool.units, pool.fits_by_line)
    result.has(unit)
      == (pool.candidates.has(unit) and slots.has(slot) and slots.has(1 - slot) == fit_both)
  }

  pool.candidates.filter(unit => {
    slots = pool.fits_by_line[pool.units[unit].line][..]
    slots.has(slot) and slots.has(1 - slot) == fit_both
  })
}

// Keeps the baskets that save something, and adds the best "buy X, get Y" bundle of the other units
// for as long as that saves something too. Returns none if nothing does.
//
// It starts as dearest's `top_up` does, but can't share its loop. The best bundle needn't have the
// dearest units, so Leftovers' shortlist could miss it. With two slots, a Stock gives it directly.
fn add_gifts(
  pool: Pool,
  start: [Basket],
  whole: Stock,
  paid_slot: Size,
  ties: Ties,
  reward: Reward,
) -> Layout? {
  proved require has_left(pool, [], whole, paid_slot, reward) and pool.has_baskets(start)
  proved require start.size <= (pool.bundle.max_times else start.size)
  claim if result is some(layout) {
    pool.admits(layout) and layout.baskets.size <= (pool.bundle.max_times else layout.baskets.size)
  }

  claim match result {
    some(layout) => misses_no_gift(pool, layout.baskets, reward)
    none => has_no_gift_left(pool, [], reward)
  }

  var baskets = pool.those_that_save(start, reward)
  held = units_in(baskets)
  paid_only = without(held, whole.paid_only, proof_only(pool.units))
  either = without(held, whole.either, proof_only(pool.units))
  reward_only = without(held, whole.reward_only, proof_only(pool.units))
  var stock = Stock { paid_only, either, reward_only }

  paid_count = pool.bundle.slots[paid_slot].count
  reward_count = pool.bundle.slots[1 - paid_slot].count
  while pool.bundle.max_times != baskets.size {
    invariant pool.has_baskets(baskets) and has_left(pool, baskets, stock, paid_slot, reward)
    decreases stock.either.size + stock.reward_only.size

    spec before = stock
    gift = stock.take_best(paid_count, reward_count, ties, pool.units) else {
      proof no_gift_is_left(pool, baskets, before, paid_slot, reward)
      break
    }

    seats = gift.seats(paid_slot, pool.units)
    proof seats_cost_no_more_than_all(pool, seats)
    basket = Basket(seats, pool.bundle)
    if reward.saving(basket.worth) == 0 {
      proof no_gift_is_better(pool, baskets, before, paid_slot, gift, basket, reward)
      break
    }

    proof keeping_a_gift(pool, baskets, before, stock, paid_slot, gift, basket)
    baskets.push(basket)
  }

  proof baskets_are_worth_no_more_than_all(pool, baskets)
  if baskets.is_empty() { none } else { Layout { baskets } }
}

fn without(held: Set<Size>, members: [Size], units: ProofOnly<List<Unit>>) -> List<Size> {
  proved require go_from_the_dearest(members, units)
  claim go_from_the_dearest(result, units)
  claim every unit: Size {
    result.has(unit) == (members.has(unit) and not held.has(unit))
  }

  members.filter(unit => not held.has(unit))
}

// Takes the bundle whose rewarded units cost the most, or returns none if there are too few units.
fn Stock.take_best(
  edit self,
  paid_count: Int,
  reward_count: Int,
  ties: Ties,
  units: [Unit],
) -> Gift? {
  proved require paid_count >= 1 and reward_count >= 1 and @is_sound(units)
  claim if result is some(gift) {
    gift.paid.size == paid_count
      and gift.rewarded.size == reward_count
      and (old self).is_split_into(gift, self, units)
      and @either.size + @reward_only.size < old @either.size + old @reward_only.size
  }

  claim match result {
    some(gift) => (old self).has_no_dearer_rewards(gift.rewarded, paid_count, units)
    none => (old self).is_too_small(paid_count, reward_count)
  }

  // A unit that could be a reward only pays if it has to.
  own = min(paid_count, @paid_only.size)
  borrowed = paid_count - own
  if @either.size < borrowed or @either.size - borrowed + @reward_only.size < reward_count {
    return none
  }

  // Of two units that could trade places, the cheaper is the reward, so the dearest can't be.
  shared = count_among_dearest(@either[borrowed..], @reward_only, reward_count, ties, units)
  var gift = Gift { paid: @paid_only[..own], rewarded: @reward_only[..reward_count - shared] }
  @paid_only = @paid_only[own..]
  @reward_only = @reward_only[reward_count - shared..]
  if shared == 0 and ties is :thrifty {
    gift.paid.extend(@either[@either.size - borrowed..])
    @either = @either[..@either.size - borrowed]
  } else {
    gift.paid.extend(@either[..borrowed])
    gift.rewarded.extend(@either[borrowed..borrowed + shared])
    @either = @either[borrowed + shared..]
  }

  prove gift.rewarded
    == (old @reward_only)[..reward_count - shared] + (old @either)[borrowed..][..shared]
  prove every price: Int {
    at_least(price, gift.rewarded, units)
      >= min(reward_count, (old self).most_rewards(price, paid_count, units))
  } by {
    the_dearest_reach_most(
      price,
      (old @either)[borrowed..],
      shared,
      old @reward_only,
      reward_count - shared,
      units,
    )
  }

  gift
}

// Returns how many of the `count` dearest units of the two lists are in the first.
fn count_among_dearest(
  first: [Size],
  second: [Size],
  count: Int,
  ties: Ties,
  units: [Unit],
) -> Int {
  proved require 0 <= count <= first.size + second.size
  proved require go_from_the_dearest(first, units) and go_from_the_dearest(second, units)
  claim are_dearest(first, result, second, count - result, units)

  var found = 0
  for taken in 0..count {
    // No unit that's left in either list is dearer than one that's been taken.
    invariant are_dearest(first, found, second, taken - found, units)

    unit = first.get(found) else continue
    if second.get(taken - found) is some(other) and not ties.prefers(unit, other, units) {
      continue
    }

    found += 1
  }

  found
}

// Units are in the order of their SKUs.
fn Ties.prefers(self, unit: Size, other: Size, units: [Unit]) -> Bool {
  proved require unit < units.size and other < units.size

  if units[unit].price != units[other].price { return units[unit].price > units[other].price }
  self is :thrifty or unit < other
}

// Returns the bundle's seats, from the cheapest.
fn Gift.seats(self, paid_slot: Size, units: [Unit]) -> List<Seat> {
  proved require paid_slot <= 1 and @is_sound(units)
  claim @is_seated_in(result, paid_slot, units)

  var seats = seats_in(paid_slot, @paid, units) + seats_in(1 - paid_slot, @rewarded, units)
  spec unsorted = seats
  prove every price: Int {
    held_from(price, 1 - paid_slot, unsorted) == at_least(price, @rewarded, units)
  } by {
    prove held_from(price, 1 - paid_slot, unsorted[..@paid.size]) == 0
    prove held_from(price, 1 - paid_slot, unsorted[@paid.size..])
      == at_least(price, @rewarded, units)
  }

  seats.sort_by_int(seat => seat.price)
  prove every price: Int {
    held_from(price, 1 - paid_slot, seats) == held_from(price, 1 - paid_slot, unsorted)
  } by {
    prove is_permutation(seats, unsorted)
  }

  seats
}

fn seats_in(slot: Size, members: [Size], units: [Unit]) -> List<Seat> {
  proved require are_priced(members, units)

  members.map(unit => Seat { unit, slot, price: units[unit].price })
}
