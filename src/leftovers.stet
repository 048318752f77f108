// Keeps track of the units that one offer's bundles haven't taken, so that making one more bundle
// doesn't mean reading the whole cart again.

import ./basket { Seat }
import ./pool { Pool }

// These are the pool's candidates, apart from those that are held.
pub type Leftovers {
  pub readonly candidates: ProofOnly<List<Size>>,
  pub readonly held: Set<Size>,

  // The units that fit each slot, from the cheapest. A held one is dropped when it's next seen.
  by_slot: List<List<Size>>,
}
  claim are_among(@by_slot, @candidates)

spec fn are_among(by_slot: [List<Size>], candidates: [Size]) -> Bool {
  every fitting in by_slot {
    every unit in fitting { candidates.has(unit) }
  }
}

pub fn Leftovers.new(pool: Pool, take held: Set<Size>) -> Leftovers {
  claim result.candidates == pool.candidates and identical(result.held, old held)

  var by_slot = List.filled(pool.bundle.slots.size, List<Size>())
  for at, unit in reverse pool.candidates {
    invariant by_slot.size == pool.bundle.slots.size and are_among(by_slot, pool.candidates)

    for slot in pool.fits[at] { by_slot[slot].push(unit) }
  }

  Leftovers { candidates: proof_only(pool.candidates), held, by_slot }
}

pub fn Leftovers.remove(edit self, seats: [Seat]) {
  claim @candidates == old @candidates
  claim every unit: Size {
    @held.has(unit) == ((old @held).has(unit) or any seat in seats { seat.unit == unit })
  }

  for seat in seats { _ = @held.add(seat.unit) }
}

// Returns each slot's `count` dearest units, in rising order of position. The dearest bundle of
// that many places needs no others.
pub fn Leftovers.shortlist(edit self, count: Size) -> List<Size> {
  claim @candidates == old @candidates and identical(@held, old @held)
  claim every i, unit in result {
    @candidates.has(unit) and not @held.has(unit) and every j in 0..i { result[j] < unit }
  }

  var units = List<Size>()
  for edit fitting in @by_slot { units += dearest(edit fitting, count, @held) }
  units.sort()
  units.dedup()
  units
}

fn dearest(edit fitting: List<Size>, count: Size, held: Set<Size>) -> List<Size> {
  claim every unit in result { (old fitting).has(unit) and not held.has(unit) }
  claim every unit in fitting { (old fitting).has(unit) }

  var found = List<Size>()
  while found.size < count and fitting.pop() is some(unit) {
    if not held.has(unit) { found.push(unit) }
  }

  fitting += found.reversed()
  found
}
