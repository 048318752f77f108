// Decides which slots are said to lack units, when a bundle can't be filled.

import ./explanation { Gap }
import ./matching {
  Matching, filling_shows_no_shortage, held_by, is_assignment, is_problem, is_short,
}
import ./offer { Bundle, sizes_of }
import ./pool { Pool }

// Returns the fewest units that would complete one bundle, which is none if the pool can fill one.
pub fn find_gaps(pool: Pool) -> List<Gap> {
  claim result.is_empty() == not pool.is_short_of(1)
  claim every gap in result { gap.slot < pool.bundle.slots.size }

  if pool.match_units(1, pool.fits).is_full() { [] } else { short_slots(pool.bundle, pool.fits) }
}

// `fits` has the slots that each unit fits. The narrowest slots are filled first, so that the
// shopper has a wide choice of what to add.
fn short_slots(bundle: Bundle, fits: [[Size]]) -> List<Gap> {
  proved require is_problem(sizes_of(bundle), 1, fits) and is_short(sizes_of(bundle), 1, fits)
  claim not result.is_empty() and every gap in result { gap.slot < bundle.slots.size }

  slot_of = place_narrowest_first(bundle, fits)
  var filled = List.filled(bundle.slots.size, 0)
  for at, placed in slot_of {
    invariant filled.size == bundle.slots.size
      and every slot, count in filled { count == held_by(slot, slot_of[..at]) }

    if placed is some(slot) { filled[slot] += 1 }
  }

  var gaps = List<Gap>()
  for at, slot in bundle.slots {
    invariant gaps.is_empty() == every each in 0..at { filled[each] >= bundle.slots[each].count }

    if filled[at] < slot.count { gaps.push(Gap { slot: at, count: slot.count - filled[at] }) }
  }

  proof filling_shows_no_shortage(slot_of, sizes_of(bundle), 1, fits)
  gaps
}

// Returns each unit's slot. A matching never drops a unit for a later one, but does move it. So
// after the real units come stand-ins that each fit one slot, starting with the slot that's filled
// last. They take the places that are left over, and push the real units into the earlier slots.
fn place_narrowest_first(bundle: Bundle, fits: [[Size]]) -> List<Size?> {
  proved require is_problem(sizes_of(bundle), 1, fits)
  claim result.size == fits.size and is_assignment(result, fits)

  var order: List<Size> = List.filled_by(bundle.slots.size, at => at)
  order.sort_by_int(slot => bundle.slots[slot].items.breadth())

  // A slot's count may be far more than the cart has, and such places need no stand-ins.
  sizes = bundle.slots.map(slot => min(slot.count, fits.size + 1))
  var with_stand_ins = copy fits
  for at, slot in reverse order { with_stand_ins.grow_by(sizes[slot], order[at..at + 1]) }

  copy Matching(sizes, 1, with_stand_ins).slot_of[..fits.size]
}
