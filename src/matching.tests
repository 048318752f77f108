fn matching_of(sizes: [Int], bundle_count: Int, fits: [List<Size>]) -> Matching {
  Matching(sizes, bundle_count, fits.map(slots => slots[..]))
}

test "earlier units move along a chain to make room" {
  matching = matching_of([1, 1, 1], 1, [[0, 1], [1, 2], [0], [0]])
  expect matching.slot_of == [1, 2, 0, none] and matching.is_full()
}

test "slots that take the same units fill one bundle at a time" {
  both: List<Size> = [0, 1]
  expect matching_of([2, 1], 2, List.filled(6, both)).slot_of == [0, 0, 1, 0, 0, 1]
}

// Tries every assignment. Each unit is worth more than all of the later ones together.
fn best_worth(room: [Int], fits: [List<Size>]) -> Int {
  if fits.is_empty() { return 0 }
  var best = best_worth(room, fits[1..])
  for slot in fits[0] {
    if room[slot] == 0 { continue }
    var left = copy room
    left[slot] -= 1
    best = max(best, 2.pow(fits.size) + best_worth(left, fits[1..]))
  }

  best
}

type OneOrTwo = Int where 1 <= it <= 2

test "it places the same units as trying everything does" (
  sizes: [OneOrTwo; 4],
  bundle_count: OneOrTwo,
  does_fit: [[Bool; 4]; 7],
) {
  slots: List<Size> = [0, 1, 2, 3]
  fits = does_fit.map(row => slots.filter(slot => row[slot]))
  matching = matching_of(sizes.map(size => Int(size)), bundle_count, fits)

  var worth = 0
  for unit, placed in matching.slot_of {
    slot = placed else continue
    expect does_fit[unit][slot]
    worth += 2.pow(fits.size - unit)
  }

  expect worth == best_worth(sizes.map(size => size * bundle_count), fits)
  for slot in slots {
    room = sizes[slot] * bundle_count - matching.slot_of.count(placed => placed == slot)
    expect room >= 0 and matching.room_in(slot) == room
  }
}
