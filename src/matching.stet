// Assigns units to slots, where a unit may fit several. A unit that's in the way of a later one is
// moved to another slot, so a unit is only turned away if no rearrangement has room for it. Adding
// the units from dearest to cheapest therefore fills the most places, with the dearest units that
// can.

// Each slot has room for its size times the number of bundles.
pub type Matching {
  sizes: List<Int>,
  bundle_count: Int,
  filled: List<Int>,
  // There's one for each unit, in the order that they came.
  pub readonly slot_of: List<Size?> = [],

  // `movable[a][b]` has the units in slot a that also fit slot b. It may still have some that have
  // left a, which are dropped when they come to the top.
  movable: List<Map<Size, List<Size>>>,

  // A slot is closed once a search through it has failed, since every later one would fail too.
  is_closed: List<Bool>,
}

// How a search reached a slot: the new unit fits it, or a unit in another slot does.
type Arrival = new_unit | moved(Size)

// `fits` lists the slots that each unit fits, starting with the one that it prefers.
pub fn Matching.new(sizes: [Int], bundle_count: Int, fits: [[Size]]) -> Matching {
  var matching = Matching {
    sizes,
    bundle_count,
    filled: List.filled(sizes.size, 0),
    movable: List.filled(sizes.size, Map<Size, List<Size>>()),
    is_closed: List.filled(sizes.size, false),
  }

  for unit in 0..fits.size {
    matching.slot_of.push(none)
    matching.add(unit, fits)
  }

  matching
}

pub fn Matching.room_in(self, slot: Size) -> Int { @sizes[slot] * @bundle_count - @filled[slot] }

pub fn Matching.is_full(self) -> Bool {
  for slot in 0..@sizes.size {
    if @room_in(slot) > 0 { return false }
  }

  true
}

fn Matching.add(edit self, unit: Size, fits: [[Size]]) {
  if @emptiest(fits[unit]) is some(slot) {
    @put(unit, slot, fits)
  } else if fits[unit].any(slot => not @is_closed[slot]) {
    @make_room(unit, fits)
  }
}

// Returns the slot that has filled the fewest bundles, so that units of like price end up together.
fn Matching.emptiest(self, slots: [Size]) -> Size? {
  slot = try slots.min_by(each => @filled[each] / @sizes[each])
  if @room_in(slot) > 0 { slot } else { none }
}

// Searches breadth first for a chain of moves that ends in a slot with room, and makes those moves.
fn Matching.make_room(edit self, unit: Size, fits: [[Size]]) {
  var arrivals: List<Arrival?> = List.filled(@sizes.size, none)
  var reached = copy fits[unit], next = 0
  for slot in reached { arrivals[slot] = :new_unit }

  while next < reached.size {
    slot = reached[next]
    next += 1
    if @room_in(slot) > 0 { return @shift_into(slot, unit, arrivals, fits) }

    for other, edit units in @movable[slot] {
      while units.last() is some(top) and @slot_of[top] != slot { _ = units.pop() }
      if arrivals[other] is none and units.last() is some(mover) {
        arrivals[other] = :moved(mover)
        reached.push(other)
      }
    }
  }

  for slot in reached { @is_closed[slot] = true }
}

fn Matching.shift_into(
  edit self,
  free_slot: Size,
  unit: Size,
  arrivals: [Arrival?],
  fits: [[Size]],
) {
  var slot = free_slot
  while arrivals[slot] is some(:moved(mover)) {
    vacated = @slot_of[mover] else panic("only a unit that has a slot is moved")
    @filled[vacated] -= 1
    @put(mover, slot, fits)
    slot = vacated
  }

  @put(unit, slot, fits)
}

fn Matching.put(edit self, unit: Size, slot: Size, fits: [[Size]]) {
  @slot_of[unit] = slot
  @filled[slot] += 1
  for other in fits[unit] {
    if other != slot { @movable[slot].get_or_insert(other, []).push(unit) }
  }
}
