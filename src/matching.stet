// Assigns units to slots, where a unit may fit several. A unit that's in the way of a later one is
// moved to another slot, so a unit is only turned away if no rearrangement has room for it. Adding
// the units from dearest to cheapest therefore fills the most places, with the dearest units that
// can.

part proofs/matching

// Each slot has room for its size times the number of bundles.
pub type Matching {
  pub readonly sizes: List<Int>,
  pub readonly bundle_count: Int,
  filled: List<Int>,
  // There's one for each unit, in the order that they came.
  pub readonly slot_of: List<Size?> = [],

  // `movable[a][b]` has the units in slot a that also fit slot b. It may still have some that have
  // left a, which are dropped when they come to the top.
  movable: List<Map<Size, List<Size>>>,

  // A slot is closed once a search through it has failed, since every later one would fail too.
  is_closed: List<Bool>,
}

// How a search reached a slot: the new unit fits it, or a unit in another slot does.
type Arrival = new_unit | moved(Size)

// The slots have sizes whose room fits in an Int, and the units only name slots that exist.
pub spec fn is_problem(sizes: [Int], bundle_count: Int, fits: [[Size]]) -> Bool {
  bundle_count >= 1
    and (every size in sizes { 1 <= size and size * bundle_count <= Int.max_value() })
    and every slots in fits {
      every slot in slots { slot < sizes.size }
    }
}

// Each unit that has a slot fits it.
pub spec fn is_assignment(slot_of: [Size?], fits: [[Size]]) -> Bool {
  slot_of.size <= fits.size and every unit, placed in slot_of {
    if placed is some(slot) { fits[unit].has(slot) }
  }
}

pub spec fn held_by(slot: Int, slot_of: [Size?]) -> Int {
  slot_of.count(placed => placed is some(each) and each == slot)
}

pub spec fn fills(slot_of: [Size?], sizes: [Int], bundle_count: Int) -> Bool {
  every slot, size in sizes { held_by(slot, slot_of) == size * bundle_count }
}

// Some of the slots together need more units than fit any of them, so nothing could fill them.
pub spec fn is_short(sizes: [Int], bundle_count: Int, fits: [[Size]]) -> Bool {
  any chosen: List<Bool> { supply(chosen, fits) < demand(chosen, sizes, bundle_count) }
}

pub spec fn supply(chosen: [Bool], fits: [[Size]]) -> Int {
  fits.count(slots => slots.any(slot => is_chosen(chosen, slot)))
}

pub spec fn demand(chosen: [Bool], sizes: [Int], bundle_count: Int) -> Int {
  range_list(0, sizes.size)
    .sum(slot => if is_chosen(chosen, slot) { (sizes.get(slot) else 0) * bundle_count } else { 0 })
}

pub spec fn is_chosen(chosen: [Bool], slot: Int) -> Bool {
  0 <= slot < chosen.size and chosen[slot]
}

// No slot is overfull, and the counts are right.
pub spec fn Matching.is_counted(self) -> Bool {
  @filled.size == @sizes.size and every slot, size in @sizes {
    @filled[slot] == held_by(slot, @slot_of)
      and @filled[slot] <= size * @bundle_count <= Int.max_value()
  }
}

// `fits` lists the slots that each unit fits, starting with the one that it prefers.
pub fn Matching.new(sizes: [Int], bundle_count: Int, fits: [[Size]]) -> Matching {
  proved require is_problem(sizes, bundle_count, fits)
  claim result.sizes == sizes and result.bundle_count == bundle_count
  claim result.slot_of.size == fits.size and is_assignment(result.slot_of, fits)
  claim result.is_counted()

  // The slots are filled whenever that's possible.
  claim fills(result.slot_of, sizes, bundle_count) == not is_short(sizes, bundle_count, fits)
  claim terminates

  var matching = Matching {
    sizes,
    bundle_count,
    filled: List.filled(sizes.size, 0),
    movable: List.filled(sizes.size, Map<Size, List<Size>>()),
    is_closed: List.filled(sizes.size, false),
  }

  for unit in 0..fits.size {
    invariant matching.sizes == sizes and matching.bundle_count == bundle_count
    invariant matching.slot_of.size == unit
    invariant matching.is_sound(fits) and matching.is_stuck(fits, unit)

    matching.slot_of.push(none)
    matching.add(unit, fits)
  }

  proof fills_unless_short(matching, fits)
  matching
}

fn Matching.room_in(self, slot: Size) -> Int {
  proved require @is_counted() and slot < @sizes.size
  claim result == @sizes[slot] * @bundle_count - held_by(slot, @slot_of) and result >= 0

  @sizes[slot] * @bundle_count - @filled[slot]
}

pub fn Matching.is_full(self) -> Bool {
  proved require @is_counted()
  claim result == fills(@slot_of, @sizes, @bundle_count)

  for slot in 0..@sizes.size {
    if @room_in(slot) > 0 { return false }
  }

  true
}

fn Matching.add(edit self, unit: Size, fits: [[Size]]) {
  proved require @is_waiting(unit, fits)
  claim @has_shape_of(old self) and @is_sound(fits) and @is_stuck(fits, unit + 1)

  if @emptiest(fits[unit]) is some(slot) {
    @put(unit, slot, fits)
  } else if fits[unit].any(slot => not @is_closed[slot]) {
    @make_room(unit, fits)
  }
}

// Returns the slot that has filled the fewest bundles, so that units of like price end up together.
fn Matching.emptiest(self, slots: [Size]) -> Size? {
  proved require @is_counted(), every slot in slots { slot < @sizes.size and @sizes[slot] >= 1 }
  claim if result is some(slot) { slots.has(slot) and @has_room(slot) }

  slot = try slots.min_by(each => @filled[each] / @sizes[each])
  if @room_in(slot) > 0 { slot } else { none }
}

// Searches breadth first for a chain of moves that ends in a slot with room, and makes those moves.
fn Matching.make_room(edit self, unit: Size, fits: [[Size]]) {
  proved require @is_waiting(unit, fits)
  claim @has_shape_of(old self) and @is_sound(fits) and @is_stuck(fits, unit + 1)

  var arrivals: List<Arrival?> = List.filled(@sizes.size, none)
  var reached = copy fits[unit], next = 0
  for at, slot in reached {
    invariant arrivals.size == @sizes.size
    invariant every each, arrival in arrivals {
      if reached[..at].has(each) { arrival is some(:new_unit) } else { arrival is none }
    }

    arrivals[slot] = :new_unit
  }

  spec var depths = range_list(0, @sizes.size).map(_ => 0)
  while next < reached.size {
    invariant @has_shape_of(old self) and @is_waiting(unit, fits)
    invariant 0 <= next <= reached.size and @is_closed == old @is_closed
    invariant are_routes(arrivals, depths, @slot_of, unit, fits) and arrivals.size == @sizes.size
    invariant are_reached(reached, arrivals)
    invariant every slot in fits[unit] { arrivals[slot] is not none }
    invariant every i in 0..next {
      not @has_room(reached[i]) and is_explored(reached[i], arrivals, @slot_of, fits)
    }

    decreases arrivals.count(arrival => arrival is none) + reached.size - next

    slot = reached[next]
    next += 1
    if @room_in(slot) > 0 {
      return @shift_into(slot, unit, arrivals, fits, proof_only(Depths { of: depths }))
    }

    spec known = arrivals
    drop_departed(edit @movable[slot], slot, @slot_of, fits)
    follow_moves(@movable[slot], edit arrivals, edit reached)
    spec depths = range_list(0, @sizes.size)
      .map(each => if known[each] is none { depths[slot] + 1 } else { depths[each] })
  }

  for at, slot in reached {
    invariant @is_closed.size == @sizes.size
    invariant every each, is_closed in @is_closed {
      is_closed == ((old @is_closed)[each] or reached[..at].has(each))
    }

    @is_closed[slot] = true
  }
}

// Leaves each of a slot's lists of movable units empty, or with a top one that's still in the slot.
fn drop_departed(edit moves: Map<Size, List<Size>>, slot: Size, slot_of: [Size?], fits: [[Size]]) {
  proved require lists_movers(moves, slot, slot_of, fits)
  claim lists_movers(moves, slot, slot_of, fits)
  claim every other, _ in moves { (old moves).has(other) }
  claim every _, units in moves {
    if units.last() is some(top) { slot_of[top] == slot }
  }

  for _, edit units in moves { drop_top(edit units, slot, slot_of) }
}

fn drop_top(edit units: List<Size>, slot: Size, slot_of: [Size?]) {
  proved require every unit in units { unit < slot_of.size }
  claim every unit in units { (old units).has(unit) }
  claim every unit in old units {
    if slot_of[unit] == slot { units.has(unit) }
  }

  claim if units.last() is some(top) { slot_of[top] == slot }

  while units.last() is some(top) and slot_of[top] != slot { _ = units.pop() }
}

// Reaches each new slot that one of these units could move to.
fn follow_moves(
  moves: Map<Size, List<Size>>,
  edit arrivals: List<Arrival?>,
  edit reached: List<Size>,
) {
  proved require are_reached(reached, arrivals), every other, _ in moves { other < arrivals.size }
  claim arrivals.size == old arrivals.size and are_reached(reached, arrivals)
  claim (old reached).is_prefix_of(reached)
  claim reached.size + arrivals.count(arrival => arrival is none)
    == old reached.size + (old arrivals).count(arrival => arrival is none)
  claim every slot, arrival in arrivals {
    if (old arrivals)[slot] is none
        and moves.get(slot) is some(units)
        and units.last() is some(mover) {
      arrival == :moved(mover)
    } else {
      arrival == (old arrivals)[slot]
    }
  }

  for other, units in moves {
    invariant every slot, arrival in arrivals {
      if not _rest.has(slot)
          and (old arrivals)[slot] is none
          and moves.get(slot) is some(listed)
          and listed.last() is some(mover) {
        arrival == :moved(mover)
      } else {
        arrival == (old arrivals)[slot]
      }
    }

    if arrivals[other] is none and units.last() is some(mover) {
      arrivals[other] = :moved(mover)
      reached.push(other)
    }
  }
}

fn Matching.shift_into(
  edit self,
  free_slot: Size,
  unit: Size,
  arrivals: [Arrival?],
  fits: [[Size]],
  depths: ProofOnly<Depths>,
) {
  proved require @is_waiting(unit, fits), arrivals.size == @sizes.size
  proved require are_routes(arrivals, depths.of, @slot_of, unit, fits)
  proved require free_slot < arrivals.size
    and arrivals[free_slot] is not none
    and @has_room(free_slot)
  claim @has_shape_of(old self) and @is_sound(fits) and @is_stuck(fits, unit + 1)

  var slot = free_slot
  while arrivals[slot] is some(:moved(mover)) {
    invariant @has_shape_of(old self) and @is_waiting(unit, fits)
    invariant slot < arrivals.size and arrivals[slot] is not none and @has_room(slot)
    invariant every each, placed in old @slot_of {
      if placed is some(home) and depths.of[home] < depths.of[slot] { @slot_of[each] == placed }
    }

    decreases depths.of[slot]

    vacated = @slot_of[mover] else panic("only a unit that has a slot is moved")
    @put(mover, slot, fits)
    slot = vacated
  }

  @put(unit, slot, fits)
}

// Puts a unit in a slot, taking it out of the one that it was in.
fn Matching.put(edit self, unit: Size, slot: Size, fits: [[Size]]) {
  proved require @is_sound(fits), unit < @slot_of.size, fits[unit].has(slot), @has_room(slot)
  claim @has_shape_of(old self) and @is_sound(fits) and @is_closed == old @is_closed
  claim @slot_of == (old @slot_of).with_item_at(unit, slot)
  claim every each, count in @filled {
    count == (old @filled)[each] + Int(each == slot) - Int((old @slot_of)[unit] == each)
  }

  if @slot_of[unit] is some(vacated) { @filled[vacated] -= 1 }
  @slot_of[unit] = slot
  @filled[slot] += 1
  list_mover(edit @movable[slot], unit, slot, fits[unit])
}

fn list_mover(edit moves: Map<Size, List<Size>>, unit: Size, slot: Size, slots: [Size]) {
  claim every other, _ in moves { (old moves).has(other) or slots.has(other) }
  claim every other: Size {
    every each: Size {
      is_listed(moves, other, each)
        == (is_listed(old moves, other, each)
          or (each == unit and other != slot and slots.has(other)))
    }
  }

  for at, other in slots {
    invariant every key, _ in moves { (old moves).has(key) or slots.has(key) }
    invariant every key: Size {
      every each: Size {
        is_listed(moves, key, each)
          == (is_listed(old moves, key, each)
            or (each == unit and key != slot and slots[..at].has(key)))
      }
    }

    if other != slot { moves.get_or_insert(other, []).push(unit) }
  }
}
