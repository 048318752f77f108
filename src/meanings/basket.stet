// What the claims mean by one whole bundle, and by the units that its reward is on.

part of basket

// Each slot has just its count of units. The reward is on the cheapest of those that don't only
// qualify.
pub spec fn Basket.is_one_of(self, bundle: Bundle) -> Bool {
  are_a_bundle(@seats, bundle) and @worth == rewarded(@seats, bundle).sum(seat => seat.price)
}

pub spec fn are_a_bundle(seats: [Seat], bundle: Bundle) -> Bool {
  seats.sorted((a, b) => a.price < b.price)
    and (every seat in seats { seat.slot < bundle.slots.size })
    and every at, slot in bundle.slots { seats.count(seat => seat.slot == at) == slot.count }
}

pub spec fn rewarded(seats: [Seat], bundle: Bundle) -> [Seat] {
  eligible =
    seats.filter(seat => bundle.slots.get(seat.slot) is some(slot) and not slot.only_qualifies)
  if bundle.cheapest is some(most) and 0 <= most < eligible.size {
    eligible[..most]
  } else {
    eligible
  }
}

pub spec fn cost(seats: [Seat]) -> Int { seats.sum(seat => seat.price) }
