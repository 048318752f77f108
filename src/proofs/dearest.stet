// What stays true while matched units are dealt out to bundles.

part of dearest

// The number of places in each slot of this many bundles fits in an Int.
spec fn has_room_for(pool: Pool, count: Int) -> Bool {
  1 <= count <= max(pool.candidates.size, 1)
    and every slot in pool.bundle.slots { slot.count * count <= Int.max_value() }
}

spec fn are_all_apart(bundles: [List<Seat>]) -> Bool {
  every at, seats in bundles {
    seats.all_distinct(seat => seat.unit)
      and every earlier in 0..at { are_apart(bundles[earlier], seats) }
  }
}

// The seats have none of these units, and none that's dearer than any of them.
spec fn come_after(seats: [Seat], others: [Size], units: [Unit]) -> Bool {
  every seat in seats {
    every other in others { seat.unit != other and seat.price <= price_at(units, other) }
  }
}

// Each slot has filled the last bundles, and has `unplaced` places left in the first ones.
spec fn are_dealt(bundles: [List<Seat>], sizes: [Int], unplaced: [Int]) -> Bool {
  unplaced.size == sizes.size and every at, seats in bundles {
    every slot, size in sizes {
      seats.count(seat => seat.slot == slot) == max(0, min(size, (at + 1) * size - unplaced[slot]))
    }
  }
}

proof fn dealing_one_more(bundles: [List<Seat>], sizes: [Int], unplaced: [Int], seat: Seat) {
  require are_dealt(bundles, sizes, unplaced), seat.slot < sizes.size, sizes[seat.slot] >= 1
  require 1 <= unplaced[seat.slot] <= sizes[seat.slot] * bundles.size

  spec left = unplaced[seat.slot] - 1
  spec at = left / sizes[seat.slot]
  claim 0 <= at < bundles.size
  claim are_dealt(
    bundles.with_item_at(at, bundles[at] + [seat]),
    sizes,
    unplaced.with_item_at(seat.slot, left),
  )

  // The place that's filled is one of this bundle's, so no other bundle's count changes.
  prove at * sizes[seat.slot] <= left < (at + 1) * sizes[seat.slot]
}

spec fn is_made_of(pool: Pool, basket: Basket, seats: [Seat]) -> Bool {
  basket.is_one_of(pool.bundle)
    and pool.has_seats(basket.seats)
    and have_same_units(basket.seats, seats)
    and basket.worth <= cost(seats)
    and cost(basket.seats) == cost(seats)
}

proof fn baskets_are_sound(pool: Pool, baskets: [Basket], dealt: [List<Seat>]) {
  require baskets.size == dealt.size, are_all_apart(dealt)
  require every i, basket in baskets { is_made_of(pool, basket, dealt[i]) }
  claim every at, basket in baskets {
    basket.seats.all_distinct(seat => seat.unit)
      and every earlier in 0..at { are_apart(baskets[earlier].seats, basket.seats) }
  }
}
