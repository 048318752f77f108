// Fills bundles with the dearest units that can, which works for any number of slots.

part proofs/dearest

import ./basket { Basket, Layout, Seat, are_a_bundle, are_apart, cost }
import ./ledger { Unit, price_at }
import ./leftovers { Leftovers }
import ./matching { fills, held_by, is_assignment, more_bundles_are_shorter }
import ./offer { Reward, sizes_of }
import ./pool { Pool, baskets_are_worth_no_more_than_all, is_in_a_basket, units_in }
import ./reseating { have_same_units, may_reward_too_much, reward_the_cheapest }

// Makes bundles of the dearest units, whichever of them are rewarded.
//
// Bisection finds the best count if each bundle adds no more than the one before. Where slots
// overlap that may not be so, and then it only finds a count that one more wouldn't improve.
pub fn dearest_layout(pool: Pool, reward: Reward, max_saving: Int?) -> Layout {
  proved require not pool.is_short_of(1) and reward.is_valid()
  claim pool.admits(result)
    and result.baskets.size <= (pool.bundle.max_times else result.baskets.size)

  var low = 1, high = most_bundles(pool)
  var count = high  // Usually every bundle pays, so that's tried first.
  spec most = high
  while low < high {
    invariant 1 <= low and high <= most and not pool.is_short_of(low) and low <= max(most, 1)
    invariant if low < high { low < count <= high }
    decreases high - low

    if last_one_pays(pool, count, reward) { low = count } else { high = count - 1 }
    count = (low + high).ceil_div(2)
  }

  found = lay_out(pool, low) else panic("that many bundles are known to fill")
  if pool.fits.all(slots => slots.size == 1) { return found }

  // Where slots overlap, making many bundles at once can split up dear units that would save more
  // together, so making them one at a time is tried too.
  at_once = top_up(pool, found, reward)
  if low == 1 { return at_once }
  in_turn = top_up(pool, dearest_bundle(pool), reward)
  if in_turn.beats(at_once, reward, max_saving) { in_turn } else { at_once }
}

pub fn dearest_bundle(pool: Pool) -> Layout {
  proved require not pool.is_short_of(1)
  claim pool.admits(result) and result.baskets.size == 1

  lay_out(pool, 1) else panic("the pool has no gaps")
}

// Keeps the baskets that save something, and adds the dearest bundle of the other units for as long
// as that saves something too. Finding that bundle takes a matching, so the other units are kept as
// Leftovers, which give each matching just a shortlist.
fn top_up(pool: Pool, layout: Layout, reward: Reward) -> Layout {
  proved require pool.admits(layout) and reward.is_valid()
  claim pool.admits(result)
  claim result.baskets.size
    <= max(layout.baskets.size, pool.bundle.max_times else result.baskets.size)

  var baskets = pool.those_that_save(layout.baskets, reward)
  var leftovers = Leftovers(pool, units_in(baskets))

  places = layout.baskets[0].seats.size
  most = most_bundles(pool)
  while baskets.size < most {
    invariant pool.has_baskets(baskets) and leftovers.candidates == pool.candidates
    invariant every unit: Size { leftovers.held.has(unit) == is_in_a_basket(unit, baskets) }
    decreases most - baskets.size

    shortlisted = Pool(pool.bundle, pool.units, leftovers.shortlist(places), pool.fits_by_line)
    next = lay_out(shortlisted, 1) else break
    if next.saving(reward) == 0 { break }
    leftovers.remove(next.baskets[0].seats)
    baskets.push(next.baskets[0])
  }

  proof baskets_are_worth_no_more_than_all(pool, baskets)
  if baskets.is_empty() { layout } else { Layout { baskets } }
}

// Returns an upper bound, which is exact unless slots overlap.
fn most_bundles(pool: Pool) -> Int {
  claim 0 <= result <= pool.candidates.size and result <= (pool.bundle.max_times else result)
  claim every slot in pool.bundle.slots { slot.count * result <= pool.candidates.size }

  var most = Int(pool.candidates.size / pool.bundle.slots.sum(slot => i128(slot.count)))
  for at, slot in pool.bundle.slots {
    most = min(most, pool.fits.count(slots => slots.has(at)) / slot.count)
  }

  min(most, pool.bundle.max_times else most)
}

fn last_one_pays(pool: Pool, count: Int, reward: Reward) -> Bool {
  proved require count >= 2 and has_room_for(pool, count) and reward.is_valid()
  claim if result { not pool.is_short_of(count) }

  including = lay_out(pool, count) else return false
  proof more_bundles_are_shorter(sizes_of(pool.bundle), count - 1, count, pool.fits)
  excluding = lay_out(pool, count - 1) else panic("fewer bundles are easier to fill")

  // An amount comes off each bundle, so more bundles can save more even if they're worth less.
  if reward is :amount_off(_) { return including.saving(reward) > excluding.saving(reward) }
  added = including.worth() - excluding.worth()
  added > 0 and reward.saving(added) > 0
}

// Fills this many bundles with the dearest units that can, or returns none if there are too few.
fn lay_out(pool: Pool, count: Int) -> Layout? {
  proved require has_room_for(pool, count)
  claim (result is none) == pool.is_short_of(count)
  claim if result is some(layout) { pool.admits(layout) and layout.baskets.size == count }

  matching = pool.match_units(count, pool.fits)
  if not matching.is_full() { return none }

  bundles = deal(pool, count, matching.slot_of)
  spec dealt = bundles
  var baskets = List<Basket>()
  for at, seats in take bundles {
    invariant baskets.size == at
    invariant baskets.sum(basket => basket.worth) <= dealt[..at].sum(each => cost(each))

    baskets.push(basket_of(pool, seats))
  }

  proof baskets_are_sound(pool, baskets, dealt)
  Layout { baskets }
}

// Deals each slot's units out to the bundles, so that the first bundle gets its dearest ones. Each
// bundle's seats go from the cheapest.
fn deal(pool: Pool, count: Int, slot_of: [Size?]) -> List<List<Seat>> {
  proved require has_room_for(pool, count) and slot_of.size == pool.fits.size
  proved require is_assignment(slot_of, pool.fits) and fills(slot_of, sizes_of(pool.bundle), count)
  claim result.size == count and are_all_apart(result)
  claim result.sum(seats => cost(seats)) <= Int.max_value()
  claim every seats in result { are_a_bundle(seats, pool.bundle) and pool.has_seats(seats) }

  var bundles = List.filled(count, List<Seat>())
  var unplaced = pool.bundle.slots.map(slot => slot.count * count)
  for candidate, unit in reverse pool.candidates {
    invariant bundles.size == count and unplaced.size == pool.bundle.slots.size
    invariant every slot, left in unplaced {
      left == held_by(slot, slot_of[..candidate]) and left <= pool.bundle.slots[slot].count * count
    }

    invariant are_dealt(bundles, sizes_of(pool.bundle), unplaced) and are_all_apart(bundles)
    invariant bundles.sum(seats => cost(seats))
      <= pool.candidates[candidate..].sum(at => price_at(pool.units, at))
    invariant every seats in bundles {
      seats.sorted((a, b) => a.price < b.price)
        and pool.has_seats(seats)
        and come_after(seats, pool.candidates[..candidate], pool.units)
    }

    slot = slot_of[candidate] else continue
    prove pool.fits[candidate].has(slot) and slot < unplaced.size
    prove unplaced[slot] >= 1
    seat = Seat { unit, slot, price: pool.units[unit].price }
    proof dealing_one_more(bundles, sizes_of(pool.bundle), unplaced, seat)
    unplaced[slot] -= 1
    bundles[unplaced[slot] / pool.bundle.slots[slot].count].push(seat)
  }

  bundles
}

fn basket_of(pool: Pool, take seats: List<Seat>) -> Basket {
  proved require are_a_bundle(seats, pool.bundle)
    and pool.has_seats(seats)
    and cost(seats) <= Int.max_value()
  claim is_made_of(pool, result, old seats)

  if may_reward_too_much(pool, seats) { reward_the_cheapest(pool, edit seats) }
  Basket(seats, pool.bundle)
}
