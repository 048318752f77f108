// Chooses the units for a "buy X, get Y" bundle, which has one slot that only qualifies and one
// that's rewarded.

part proofs/gifts

import ./basket { Seat }
import ./ledger { Unit, price_at }

// The units that are left, by the slots that they fit. Each list goes from the dearest.
pub data Stock { paid_only: [Size], either: [Size], reward_only: [Size] }

// One bundle's units.
pub data Gift { paid: List<Size>, rewarded: List<Size> }

// How to choose among bundles that are equally good. Neither way always saves more in the end.
pub type Ties =
  | dearest  // The dearest units pay, and a tie in price goes by SKU, as in any other bundle.
  | thrifty  // The cheapest units that fit either slot pay, and such units win a tie in price.

// Takes the bundle whose rewarded units cost the most, or returns none if there are too few units.
pub fn Stock.take_best(
  edit self,
  paid_count: Int,
  reward_count: Int,
  ties: Ties,
  units: [Unit],
) -> Gift? {
  proved require paid_count >= 1 and reward_count >= 1 and @is_sound(units)
  claim if result is some(gift) {
    gift.paid.size == paid_count
      and gift.rewarded.size == reward_count
      and (old self).is_split_into(gift, self, units)
      and @either.size + @reward_only.size < old @either.size + old @reward_only.size
  }

  claim match result {
    some(gift) => (old self).has_no_dearer_rewards(gift.rewarded, paid_count, units)
    none => (old self).is_too_small(paid_count, reward_count)
  }

  // A unit that could be a reward only pays if it has to.
  own = min(paid_count, @paid_only.size)
  borrowed = paid_count - own
  if @either.size < borrowed or @either.size - borrowed + @reward_only.size < reward_count {
    return none
  }

  // Of two units that could trade places, the cheaper is the reward, so the dearest can't be.
  shared = count_among_dearest(@either[borrowed..], @reward_only, reward_count, ties, units)
  var gift = Gift { paid: @paid_only[..own], rewarded: @reward_only[..reward_count - shared] }
  @paid_only = @paid_only[own..]
  @reward_only = @reward_only[reward_count - shared..]
  if shared == 0 and ties is :thrifty {
    gift.paid.extend(@either[@either.size - borrowed..])
    @either = @either[..@either.size - borrowed]
  } else {
    gift.paid.extend(@either[..borrowed])
    gift.rewarded.extend(@either[borrowed..borrowed + shared])
    @either = @either[borrowed + shared..]
  }

  prove gift.rewarded
    == (old @reward_only)[..reward_count - shared] + (old @either)[borrowed..][..shared]
  prove every price: Int {
    at_least(price, gift.rewarded, units)
      >= min(reward_count, (old self).most_rewards(price, paid_count, units))
  } by {
    the_dearest_reach_most(
      price,
      (old @either)[borrowed..],
      shared,
      old @reward_only,
      reward_count - shared,
      units,
    )
  }

  gift
}

// Returns how many of the `count` dearest units of the two lists are in the first.
fn count_among_dearest(
  first: [Size],
  second: [Size],
  count: Int,
  ties: Ties,
  units: [Unit],
) -> Int {
  proved require 0 <= count <= first.size + second.size
  proved require go_from_the_dearest(first, units) and go_from_the_dearest(second, units)
  claim are_dearest(first, result, second, count - result, units)

  var found = 0
  for taken in 0..count {
    // No unit that's left in either list is dearer than one that's been taken.
    invariant are_dearest(first, found, second, taken - found, units)

    unit = first.get(found) else continue
    if second.get(taken - found) is some(other) and not ties.prefers(unit, other, units) {
      continue
    }

    found += 1
  }

  found
}

// Units are in the order of their SKUs.
fn Ties.prefers(self, unit: Size, other: Size, units: [Unit]) -> Bool {
  proved require unit < units.size and other < units.size

  if units[unit].price != units[other].price { return units[unit].price > units[other].price }
  self is :thrifty or unit < other
}

// Returns the bundle's seats, from the cheapest.
pub fn Gift.seats(self, paid_slot: Size, units: [Unit]) -> List<Seat> {
  proved require paid_slot <= 1 and @is_sound(units)
  claim @is_seated_in(result, paid_slot, units)

  var seats = seats_in(paid_slot, @paid, units) + seats_in(1 - paid_slot, @rewarded, units)
  spec unsorted = seats
  prove every price: Int {
    held_from(price, 1 - paid_slot, unsorted) == at_least(price, @rewarded, units)
  } by {
    prove held_from(price, 1 - paid_slot, unsorted[..@paid.size]) == 0
    prove held_from(price, 1 - paid_slot, unsorted[@paid.size..])
      == at_least(price, @rewarded, units)
  }

  seats.sort_by_int(seat => seat.price)
  prove every price: Int {
    held_from(price, 1 - paid_slot, seats) == held_from(price, 1 - paid_slot, unsorted)
  } by {
    prove is_permutation(seats, unsorted)
  }

  seats
}

fn seats_in(slot: Size, members: [Size], units: [Unit]) -> List<Seat> {
  proved require are_priced(members, units)

  members.map(unit => Seat { unit, slot, price: units[unit].price })
}
