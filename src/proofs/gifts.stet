// What stays true while "buy X, get Y" bundles are taken from a stock.

part of gifts

spec fn are_priced(members: [Size], units: [Unit]) -> Bool {
  every unit in members { unit < units.size and units[unit].price >= 0 }
}

pub spec fn go_from_the_dearest(members: [Size], units: [Unit]) -> Bool {
  are_priced(members, units)
    and members.all_distinct(unit => unit)
    and members.sorted((a, b) => price_at(units, a) > price_at(units, b))
}

spec fn share_nothing(members: [Size], others: [Size]) -> Bool {
  every unit in members { not others.has(unit) }
}

pub spec fn Stock.is_sound(self, units: [Unit]) -> Bool {
  go_from_the_dearest(@paid_only, units)
    and go_from_the_dearest(@either, units)
    and go_from_the_dearest(@reward_only, units)
    and share_nothing(@paid_only, @either)
    and share_nothing(@paid_only, @reward_only)
    and share_nothing(@either, @reward_only)
}

pub spec fn Gift.is_sound(self, units: [Unit]) -> Bool {
  are_priced(@paid, units)
    and are_priced(@rewarded, units)
    and @paid.all_distinct(unit => unit)
    and @rewarded.all_distinct(unit => unit)
    and share_nothing(@paid, @rewarded)
}

pub spec fn Gift.has(self, unit: Size) -> Bool { @paid.has(unit) or @rewarded.has(unit) }

// The gift's units are in slots that they fit, and all of the others are left.
pub spec fn Stock.is_split_into(self, gift: Gift, rest: Stock, units: [Unit]) -> Bool {
  gift.is_sound(units)
    and rest.is_sound(units)
    and (every unit in gift.paid { @paid_only.has(unit) or @either.has(unit) })
    and (every unit in gift.rewarded { @reward_only.has(unit) or @either.has(unit) })
    and is_rest_of(@paid_only, gift, rest.paid_only)
    and is_rest_of(@either, gift, rest.either)
    and is_rest_of(@reward_only, gift, rest.reward_only)
}

spec fn is_rest_of(members: [Size], gift: Gift, rest: [Size]) -> Bool {
  every unit: Size { rest.has(unit) == (members.has(unit) and not gift.has(unit)) }
}

pub spec fn Gift.is_seated_in(self, seats: [Seat], paid_slot: Size, units: [Unit]) -> Bool {
  seats.sorted((a, b) => a.price < b.price)
    and seats.all_distinct(seat => seat.unit)
    and seats.count(seat => seat.slot == paid_slot) == @paid.size
    and seats.count(seat => seat.slot == 1 - paid_slot) == @rewarded.size
    and (every seat in seats {
      seat.price == price_at(units, seat.unit)
        and if seat.slot == paid_slot {
          @paid.has(seat.unit)
        } else {
          seat.slot == 1 - paid_slot and @rewarded.has(seat.unit)
        }
    })
    and every unit: Size {
      if @has(unit) {
        any seat in seats { seat.unit == unit }
      }
    }
}
