// What stays true while "buy X, get Y" bundles are taken from a stock.

part of gifts

spec fn are_priced(members: [Size], units: [Unit]) -> Bool {
  every unit in members { unit < units.size and units[unit].price >= 0 }
}

spec fn go_from_the_dearest(members: [Size], units: [Unit]) -> Bool {
  are_priced(members, units)
    and members.all_distinct(unit => unit)
    and members.sorted((a, b) => price_at(units, a) > price_at(units, b))
}

spec fn share_nothing(members: [Size], others: [Size]) -> Bool {
  every unit in members { not others.has(unit) }
}

spec fn Stock.is_sound(self, units: [Unit]) -> Bool {
  go_from_the_dearest(@paid_only, units)
    and go_from_the_dearest(@either, units)
    and go_from_the_dearest(@reward_only, units)
    and share_nothing(@paid_only, @either)
    and share_nothing(@paid_only, @reward_only)
    and share_nothing(@either, @reward_only)
}

spec fn Gift.is_sound(self, units: [Unit]) -> Bool {
  are_priced(@paid, units)
    and are_priced(@rewarded, units)
    and @paid.all_distinct(unit => unit)
    and @rewarded.all_distinct(unit => unit)
    and share_nothing(@paid, @rewarded)
}

spec fn Gift.has(self, unit: Size) -> Bool { @paid.has(unit) or @rewarded.has(unit) }

// The gift's units are in slots that they fit, and all of the others are left.
spec fn Stock.is_split_into(self, gift: Gift, rest: Stock, units: [Unit]) -> Bool {
  gift.is_sound(units)
    and rest.is_sound(units)
    and (every unit in gift.paid { @paid_only.has(unit) or @either.has(unit) })
    and (every unit in gift.rewarded { @reward_only.has(unit) or @either.has(unit) })
    and is_rest_of(@paid_only, gift, rest.paid_only)
    and is_rest_of(@either, gift, rest.either)
    and is_rest_of(@reward_only, gift, rest.reward_only)
}

spec fn is_rest_of(members: [Size], gift: Gift, rest: [Size]) -> Bool {
  every unit: Size { rest.has(unit) == (members.has(unit) and not gift.has(unit)) }
}

spec fn Gift.is_seated_in(self, seats: [Seat], paid_slot: Size, units: [Unit]) -> Bool {
  seats.sorted((a, b) => a.price < b.price)
    and seats.all_distinct(seat => seat.unit)
    and seats.count(seat => seat.slot == paid_slot) == @paid.size
    and seats.count(seat => seat.slot == 1 - paid_slot) == @rewarded.size
    and (every price: Int {
      held_from(price, 1 - paid_slot, seats) == at_least(price, @rewarded, units)
    })
    and (every seat in seats {
      seat.price == price_at(units, seat.unit)
        and if seat.slot == paid_slot {
          @paid.has(seat.unit)
        } else {
          seat.slot == 1 - paid_slot and @rewarded.has(seat.unit)
        }
    })
    and every unit: Size {
      if @has(unit) {
        any seat in seats { seat.unit == unit }
      }
    }
}

// How many of these units cost at least this much.
spec fn at_least(price: Int, members: [Size], units: [Unit]) -> Int {
  members.count(unit => price_at(units, unit) >= price)
}

// The same for the units in one of a bundle's slots.
spec fn held_from(price: Int, slot: Int, seats: [Seat]) -> Int {
  seats.count(seat => seat.slot == slot and seat.price >= price)
}

// How many units that could be a reward have to pay instead.
spec fn Stock.borrowed(self, paid_count: Int) -> Int { max(paid_count - @paid_only.size, 0) }

spec fn Stock.is_too_small(self, paid_count: Int, reward_count: Int) -> Bool {
  @either.size < @borrowed(paid_count)
    or @either.size - @borrowed(paid_count) + @reward_only.size < reward_count
}

// No bundle rewards more units than this that cost at least this much.
spec fn Stock.most_rewards(self, price: Int, paid_count: Int, units: [Unit]) -> Int {
  at_least(price, @reward_only, units)
    + max(at_least(price, @either, units) - @borrowed(paid_count), 0)
}

spec fn Stock.has_no_dearer_rewards(
  self,
  rewarded: [Size],
  paid_count: Int,
  units: [Unit],
) -> Bool {
  every price: Int {
    at_least(price, rewarded, units) >= min(rewarded.size, @most_rewards(price, paid_count, units))
  }
}

// Taking this many from the start of each list leaves no unit that's dearer than one that's taken.
spec fn are_dearest(
  first: [Size],
  from_first: Int,
  second: [Size],
  from_second: Int,
  units: [Unit],
) -> Bool {
  0 <= from_first <= first.size
    and 0 <= from_second <= second.size
    and (from_first == 0
      or from_second == second.size
      or price_at(units, first[from_first - 1]) >= price_at(units, second[from_second]))
    and (from_second == 0
      or from_first == first.size
      or price_at(units, second[from_second - 1]) >= price_at(units, first[from_first]))
}

// Either all of the units that are taken reach the price, or none of those that are left does.
proof fn the_dearest_reach_most(
  price: Int,
  first: [Size],
  from_first: Int,
  second: [Size],
  from_second: Int,
  units: [Unit],
) {
  require go_from_the_dearest(first, units), go_from_the_dearest(second, units)
  require are_dearest(first, from_first, second, from_second, units)
  claim at_least(price, first[..from_first], units) + at_least(price, second[..from_second], units)
    == min(from_first + from_second, at_least(price, first, units) + at_least(price, second, units))

  if (from_first < first.size and price_at(units, first[from_first]) >= price)
      or (from_second < second.size and price_at(units, second[from_second]) >= price) {
    // A unit that's left reaches the price, and those that are taken are no cheaper.
    prove every unit in first[..from_first] { price_at(units, unit) >= price }
    prove every unit in second[..from_second] { price_at(units, unit) >= price }
  } else {
    // Neither list has a unit left that reaches the price.
    prove every unit in first[from_first..] { price_at(units, unit) < price }
    prove every unit in second[from_second..] { price_at(units, unit) < price }
  }
}
