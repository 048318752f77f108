// What stays true while units are matched to slots.

part of matching

spec fn Matching.has_shape_of(self, other: Matching) -> Bool {
  @sizes == other.sizes
    and @bundle_count == other.bundle_count
    and @slot_of.size == other.slot_of.size
}

spec fn Matching.has_room(self, slot: Int) -> Bool {
  0 <= slot < @sizes.size and slot < @filled.size and @filled[slot] < @sizes[slot] * @bundle_count
}

spec fn Matching.is_sound(self, fits: [[Size]]) -> Bool {
  is_problem(@sizes, @bundle_count, fits)
    and @is_counted()
    and is_assignment(@slot_of, fits)
    and @is_closed.size == @sizes.size
    and @movable.size == @sizes.size
    and every slot, moves in @movable {
      lists_movers(moves, slot, @slot_of, fits) and every other, _ in moves { other < @sizes.size }
    }
}

// Each unit in the slot is listed under every other slot that it fits, and under no slot that it
// doesn't.
spec fn lists_movers(
  moves: Map<Size, List<Size>>,
  slot: Int,
  slot_of: [Size?],
  fits: [[Size]],
) -> Bool {
  slot_of.size <= fits.size
    and (every other: Size {
      every unit: Size {
        if is_listed(moves, other, unit) { unit < slot_of.size and fits[unit].has(other) }
      }
    })
    and every unit, placed in slot_of {
      if placed is some(home) and home == slot {
        every other in fits[unit] { other == slot or is_listed(moves, other, unit) }
      }
    }
}

spec fn is_listed(moves: Map<Size, List<Size>>, slot: Size, unit: Int) -> Bool {
  moves.get(slot) is some(units) and units.has(unit)
}

// The closed slots are full. Of the first units, any that fits an open slot is already in one.
spec fn Matching.is_stuck(self, fits: [[Size]], unit_count: Int) -> Bool {
  unit_count <= @slot_of.size <= fits.size
    and @is_closed.size == @sizes.size
    and (every slot, is_closed in @is_closed { not (is_closed and @has_room(slot)) })
    and every unit in 0..unit_count {
      every slot in fits[unit] {
        if @is_open(slot) { @slot_of[unit] is some(home) and @is_open(home) }
      }
    }
}

spec fn Matching.is_open(self, slot: Int) -> Bool {
  0 <= slot < @is_closed.size and not @is_closed[slot]
}

// This is the newest unit, and it has no slot yet.
spec fn Matching.is_waiting(self, unit: Int, fits: [[Size]]) -> Bool {
  0 <= unit
    and @slot_of.size == unit + 1
    and @slot_of[unit] is none
    and @is_sound(fits)
    and @is_stuck(fits, unit)
}

// Each arrival leads back, through slots of ever less depth, to one that the new unit fits.
spec fn are_routes(
  arrivals: [Arrival?],
  depths: [Int],
  slot_of: [Size?],
  unit: Int,
  fits: [[Size]],
) -> Bool {
  depths.size == arrivals.size
    and 0 <= unit < slot_of.size <= fits.size
    and every slot, arrival in arrivals {
      depths[slot] >= 0 and match arrival {
        none => true
        some(:new_unit) => fits[unit].has(slot)
        some(:moved(mover)) => mover < unit
          and fits[mover].has(slot)
          and slot_of[mover] is some(home)
          and home < arrivals.size
          and arrivals[home] is not none
          and depths[home] < depths[slot]
      }
    }
}

spec fn are_reached(reached: [Size], arrivals: [Arrival?]) -> Bool {
  (every slot in reached { slot < arrivals.size and arrivals[slot] is not none })
    and every slot, arrival in arrivals { arrival is none or reached.has(slot) }
}

// The search has reached every slot that a unit in this one fits.
spec fn is_explored(slot: Int, arrivals: [Arrival?], slot_of: [Size?], fits: [[Size]]) -> Bool {
  slot_of.size <= fits.size and every unit, placed in slot_of {
    if placed is some(home) and home == slot {
      every other in fits[unit] { other < arrivals.size and arrivals[other] is not none }
    }
  }
}

// How many moves it takes to reach each slot.
spec data Depths { of: List<Int> }

spec fn held_by_all(chosen: [Bool], slot_count: Int, slot_of: [Size?]) -> Int {
  range_list(0, slot_count)
    .sum(slot => if is_chosen(chosen, slot) { held_by(slot, slot_of) } else { 0 })
}

// Counting the chosen slots' units slot by slot is the same as counting them unit by unit.
proof fn held_adds_up(chosen: [Bool], slot_count: Int, slot_of: [Size?]) {
  require slot_count >= 0
  claim held_by_all(chosen, slot_count, slot_of) == slot_of.count(
    placed => placed is some(slot) and slot < slot_count and is_chosen(chosen, slot)
  )
  decreases slot_count

  if slot_count > 0 { held_adds_up(chosen, slot_count - 1, slot_of) }
}

proof fn supply_bounds_what_is_held(
  chosen: [Bool],
  slot_count: Int,
  slot_of: [Size?],
  fits: [[Size]],
) {
  require slot_count >= 0, slot_of.size == fits.size, is_assignment(slot_of, fits)
  claim held_by_all(chosen, slot_count, slot_of) <= supply(chosen, fits)

  held_adds_up(chosen, slot_count, slot_of)
}

pub proof fn filling_shows_no_shortage(slot_of: [Size?], sizes: [Int], count: Int, fits: [[Size]]) {
  require slot_of.size == fits.size, is_assignment(slot_of, fits)

  spec is_filled = every slot, size in sizes { held_by(slot, slot_of) >= size * count }
  claim if is_filled { not is_short(sizes, count, fits) }

  if is_filled {
    prove every chosen: List<Bool> { demand(chosen, sizes, count) <= supply(chosen, fits) } by {
      supply_bounds_what_is_held(chosen, sizes.size, slot_of, fits)
    }
  }
}

// This is Hall's theorem. If a slot has room, then the open slots are short.
proof fn fills_unless_short(matching: Matching, fits: [[Size]]) {
  require matching.slot_of.size == fits.size,
    matching.is_sound(fits),
    matching.is_stuck(fits, fits.size)
  claim fills(matching.slot_of, matching.sizes, matching.bundle_count)
    == not is_short(matching.sizes, matching.bundle_count, fits)

  spec sizes = matching.sizes
  spec slot_of = matching.slot_of
  spec count = matching.bundle_count
  if fills(slot_of, sizes, count) {
    filling_shows_no_shortage(slot_of, sizes, count, fits)
  } else {
    spec open = matching.is_closed.map(is_closed => not is_closed)
    held_adds_up(open, sizes.size, slot_of)
    prove every unit, slots in fits {
      slots.any(slot => is_chosen(open, slot))
        == (slot_of[unit] is some(home) and home < sizes.size and is_chosen(open, home))
    }

    prove every slot in 0..sizes.size {
      if held_by(slot, slot_of) != sizes[slot] * count {
        held_by_all(open, sizes.size, slot_of) < demand(open, sizes, count)
      }
    } by {
      prove is_chosen(open, slot)
      prove range_list(0, sizes.size)[slot] == slot
    }

    // The open slots hold every unit that fits one of them, and that isn't enough.
    prove supply(open, fits) == held_by_all(open, sizes.size, slot_of)
    prove supply(open, fits) < demand(open, sizes, count)
  }
}

pub proof fn more_bundles_are_shorter(sizes: [Int], fewer: Int, more: Int, fits: [[Size]]) {
  require fewer <= more, every size in sizes { size >= 1 }
  claim if is_short(sizes, fewer, fits) { is_short(sizes, more, fits) }
}

// If one assignment places every unit, then so does another that puts as many in each slot.
pub proof fn every_unit_has_a_place(whole: [Size?], other: [Size?], slot_count: Size) {
  require whole.size == other.size,
    every placed in whole { placed is some(slot) and slot < slot_count }
  require every slot in 0..slot_count { held_by(slot, whole) == held_by(slot, other) }
  claim every placed in other { placed is not none }

  spec all = range_list(0, slot_count).map(_ => true)
  held_adds_up(all, slot_count, whole)
  held_adds_up(all, slot_count, other)
  prove held_by_all(all, slot_count, whole) == held_by_all(all, slot_count, other)
}
