// What stays true while a bundle's units change slots.

part of reseating

pub spec fn have_same_units(seats: [Seat], others: [Seat]) -> Bool {
  seats.size == others.size and every i, seat in seats {
    seat.unit == others[i].unit and seat.price == others[i].price
  }
}

// Each seat's unit fits all of the slots that are listed for it.
spec fn are_choices_for(pool: Pool, fits: [List<Size>], seats: [Seat]) -> Bool {
  fits.size == seats.size and every i, slots in fits {
    every slot in slots {
      slot < pool.bundle.slots.size
        and slots_of(seats[i].unit, pool.units, pool.fits_by_line).has(slot)
    }
  }
}

proof fn a_full_bundle_has_every_unit(seats: [Seat], bundle: Bundle, slot_of: [Size?]) {
  require are_a_bundle(seats, bundle),
    slot_of.size == seats.size,
    fills(slot_of, sizes_of(bundle), 1)
  claim every placed in slot_of { placed is not none }

  spec before: [Size?] = seats.map(seat => some(seat.slot))

  every_unit_has_a_place(before, slot_of, bundle.slots.size)
}
