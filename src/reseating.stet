// Moves a bundle's units between its slots, so that of two that could trade roles the cheaper is
// the reward.

part proofs/reseating

import ./basket { Seat, are_a_bundle }
import ./matching { every_unit_has_a_place, fills, held_by }
import ./offer { Bundle, sizes_of }
import ./pool { Pool, slots_of }

// Says whether a unit that only qualifies might trade roles with a dearer one. It's rare, since the
// slots that only qualify get first pick, but making room for a later unit can undo that.
pub fn may_reward_too_much(pool: Pool, seats: [Seat]) -> Bool {
  proved require pool.has_seats(seats)

  paid = seats.first_where(
    seat => only_qualifies(pool, seat.slot) and could_change_roles(pool, seat)
  ) else return false
  seats.any(
    seat => seat.price > paid.price
      and not only_qualifies(pool, seat.slot)
      and could_change_roles(pool, seat)
  )
}

fn could_change_roles(pool: Pool, seat: Seat) -> Bool {
  proved require pool.candidates.has(seat.unit) and seat.slot < pool.bundle.slots.size

  slots_for(pool, seat).any(slot => only_qualifies(pool, slot) != only_qualifies(pool, seat.slot))
}

// From the cheapest unit up, holds each to the rewarded slots if the bundle can still be filled.
pub fn reward_the_cheapest(pool: Pool, edit seats: List<Seat>) {
  proved require are_a_bundle(seats, pool.bundle) and pool.has_seats(seats)
  claim are_a_bundle(seats, pool.bundle)
    and pool.has_seats(seats)
    and have_same_units(seats, old seats)

  var fits = seats.map(seat => copy slots_for(pool, seat))
  for at in 0..seats.size {
    invariant are_choices_for(pool, fits, old seats)

    slots = slots_for(pool, seats[at])
    fits[at] = slots.filter(slot => not pool.bundle.slots[slot].only_qualifies)
    if not only_qualifies(pool, seats[at].slot) { continue }
    if not rearrange(pool, edit seats, fits) { fits[at] = slots }
  }
}

// Puts each unit in one of the slots that `fits` gives it, or returns false if they can't all be.
fn rearrange(pool: Pool, edit seats: List<Seat>, fits: [List<Size>]) -> Bool {
  proved require are_a_bundle(seats, pool.bundle)
    and pool.has_seats(seats)
    and are_choices_for(pool, fits, seats)
  claim are_a_bundle(seats, pool.bundle)
    and pool.has_seats(seats)
    and have_same_units(seats, old seats)

  matching = pool.match_units(1, fits.map(slots => slots[..]))
  if not matching.is_full() { return false }

  proof a_full_bundle_has_every_unit(seats, pool.bundle, matching.slot_of)
  for at in 0..seats.size {
    invariant have_same_units(seats, old seats)
      and every i in 0..at { matching.slot_of[i] == seats[i].slot }

    seats[at].slot = matching.slot_of[at] else panic("there are as many places as units")
  }

  prove every slot in 0..pool.bundle.slots.size {
    seats.count(seat => seat.slot == slot) == held_by(slot, matching.slot_of)
  }

  true
}

fn slots_for(pool: Pool, seat: Seat) -> [Size] {
  proved require pool.candidates.has(seat.unit)
  claim result == slots_of(seat.unit, pool.units, pool.fits_by_line)
  claim every slot in result { slot < pool.bundle.slots.size }

  pool.fits_by_line[pool.units[seat.unit].line]
}

fn only_qualifies(pool: Pool, slot: Size) -> Bool {
  proved require slot < pool.bundle.slots.size

  pool.bundle.slots[slot].only_qualifies
}
