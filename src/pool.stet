// The units that one offer's bundles could have. Each way of filling bundles starts from these.

part proofs/pool

import ./basket { Basket, Layout, Seat, are_apart, cost }
import ./ledger { Unit, are_positions, price_at, prices_are_in_range, some_cost_no_more_than_all }
import ./matching { Matching, is_chosen, is_problem, is_short, supply }
import ./offer { Bundle, Reward, sizes_of }

pub type Pool {
  pub readonly bundle: read Bundle,
  pub readonly units: [Unit],
  pub readonly fits_by_line: [List<Size>],
  pub readonly candidates: List<Size>,  // These are positions in `units`, from the dearest.
  pub readonly fits: List<[Size]>,      // The slots that each candidate fits.
}
  claim @bundle.is_workable() and are_slots_of(@fits_by_line, @bundle)
  claim are_dearest_first(@candidates, @units)
  claim @fits.size == @candidates.size
    and every i, at in @candidates { @fits[i] == slots_of(at, @units, @fits_by_line) }
  claim every at in @candidates { at < @units.size }
  claim prices_are_in_range(@units) and @units.sum(unit => unit.list_price) <= Int.max_value()
  claim every unit in @units { unit.line < @fits_by_line.size }

spec fn are_slots_of(fits_by_line: [List<Size>], bundle: Bundle) -> Bool {
  every slots in fits_by_line {
    every slot in slots { slot < bundle.slots.size }
  }
}

pub spec fn slots_of(at: Int, units: [Unit], fits_by_line: [List<Size>]) -> [Size] {
  if 0 <= at < units.size and units[at].line < fits_by_line.size {
    fits_by_line[units[at].line]
  } else {
    []
  }
}

// Every basket is a whole bundle of the pool's units, each in a slot that it fits.
pub spec fn Pool.admits(self, layout: Layout) -> Bool {
  layout.is_sound()
    and every basket in layout.baskets { basket.is_one_of(@bundle) and @has_seats(basket.seats) }
}

pub spec fn Pool.has_seats(self, seats: [Seat]) -> Bool {
  every seat in seats {
    @candidates.has(seat.unit)
      and seat.price == price_at(@units, seat.unit)
      and slots_of(seat.unit, @units, @fits_by_line).has(seat.slot)
  }
}

pub spec fn Pool.is_short_of(self, count: Int) -> Bool { is_short(sizes_of(@bundle), count, @fits) }

pub fn Pool.new(
  bundle: Bundle,
  units: [Unit],
  available: [Size],
  fits_by_line: [List<Size>],
) -> Pool {
  proved require bundle.is_workable(), are_slots_of(fits_by_line, bundle)
  proved require are_positions(available, units.size), prices_are_in_range(units)
  proved require units.sum(unit => unit.list_price) <= Int.max_value()
  proved require every unit in units { unit.line < fits_by_line.size }
  claim result.bundle == bundle and result.units == units and result.fits_by_line == fits_by_line
  claim every at in result.candidates { available.has(at) }
  claim every at in available {
    slots_of(at, units, fits_by_line).is_empty() or result.candidates.has(at)
  }

  claim every chosen: List<Bool> {
    supply(chosen, result.fits) == available.count(
      at => slots_of(at, units, fits_by_line).any(slot => is_chosen(chosen, slot))
    )
  }

  var candidates = available.filter(at => not fits_by_line[units[at].line].is_empty())
  spec unsorted = candidates
  prove are_positions(candidates, units.size)
  proof some_cost_no_more_than_all(candidates, units)
  candidates.sort_by_int(at => -units[at].price)
  prove candidates.all_distinct(at => at)
  fits = candidates.map(at => fits_by_line[units[at].line][..])
  prove every chosen: List<Bool> {
    supply(chosen, fits) == available.count(
      at => slots_of(at, units, fits_by_line).any(slot => is_chosen(chosen, slot))
    )
  } by {
    prove supply(chosen, fits) == candidates.count(
      at => slots_of(at, units, fits_by_line).any(slot => is_chosen(chosen, slot))
    )
    prove supply(chosen, fits) == unsorted.count(
      at => slots_of(at, units, fits_by_line).any(slot => is_chosen(chosen, slot))
    )
  }

  Pool { bundle, units, fits_by_line, candidates, fits }
}

pub fn Pool.those_that_save(self, baskets: [Basket], reward: Reward) -> List<Basket> {
  proved require @has_baskets(baskets) and reward.is_valid()
  claim @has_baskets(result) and all_save(result, reward) and result.size <= baskets.size

  var kept = List<Basket>()
  for at, basket in baskets {
    invariant every each in kept {
      every later in at..baskets.size { are_apart(each.seats, baskets[later].seats) }
    }

    if reward.saving(basket.worth) > 0 { kept.push(basket) }
  }

  kept
}

pub fn units_in(baskets: [Basket]) -> Set<Size> {
  claim every unit: Size { result.has(unit) == is_in_a_basket(unit, baskets) }

  Set.of(baskets.flat_map(basket => basket.seats.map(seat => seat.unit)))
}

pub fn Pool.match_units(self, count: Int, fits: [[Size]]) -> Matching {
  proved require is_problem(sizes_of(@bundle), count, fits)

  Matching(@bundle.slots.map(slot => slot.count), count, fits)
}
