// Keeps track of the units that one offer's bundles haven't taken, so that making one more bundle
// doesn't mean reading the whole cart again.

import ./ledger { are_positions }

pub type Leftovers {
  // The units that fit each slot, from the cheapest. A taken one is dropped when it's next seen.
  by_slot: List<List<Size>>,
  pub readonly free: Set<Size>,
}

// The units go from the dearest, and `fits` has the slots that each one fits.
pub fn Leftovers.new(units: [Size], fits: [[Size]], slot_count: Size) -> Leftovers {
  proved require fits.size == units.size and every slots in fits {
    every slot in slots { slot < slot_count }
  }

  claim every unit: Size { result.free.has(unit) == units.has(unit) }

  var by_slot = List.filled(slot_count, List<Size>())
  for at, unit in reverse units {
    for slot in fits[at] { by_slot[slot].push(unit) }
  }

  Leftovers { by_slot, free: Set.of(units) }
}

pub fn Leftovers.remove(edit self, unit: Size) {
  claim every each: Size { @free.has(each) == (each != unit and (old @free).has(each)) }

  _ = @free.swap_remove(unit)
}

// Returns each slot's `count` dearest units, in rising order of position. The dearest bundle of
// that many places needs no others.
pub fn Leftovers.shortlist(edit self, count: Size) -> List<Size> {
  claim identical(@free, old @free)
  claim every i, unit in result {
    @free.has(unit) and every j in 0..i { result[j] < unit }
  }

  var units = List<Size>()
  for edit fitting in @by_slot { units += dearest(edit fitting, count, @free) }
  units.sort()
  units.dedup()
  units
}

fn dearest(edit fitting: List<Size>, count: Size, free: Set<Size>) -> List<Size> {
  claim every unit in result { free.has(unit) }

  var found = List<Size>()
  while found.size < count and fitting.pop() is some(unit) {
    if free.has(unit) { found.push(unit) }
  }

  fitting += found.reversed()
  found
}
