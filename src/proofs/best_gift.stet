// Why no "buy X, get Y" bundle is worth more than the one that a stock gives as its best. At each
// price, no bundle rewards more units that cost at least that much.

part of gifts

// The baskets that save something are as many as the offer allows, or leave no other that would.
pub spec fn misses_no_gift(pool: Pool, baskets: [Basket], reward: Reward) -> Bool {
  (pool.bundle.max_times is some(most) and times_saving(baskets, reward) == most)
    or has_no_gift_left(pool, baskets, reward)
}

pub spec fn times_saving(baskets: [Basket], reward: Reward) -> Int {
  baskets.count(basket => reward.takes_off(basket.worth) > 0)
}

spec fn has_no_gift_left(pool: Pool, baskets: [Basket], reward: Reward) -> Bool {
  every other: Basket {
    if is_fair_gift(pool, other) and is_left_by(baskets, other, reward) {
      reward.takes_off(other.worth) == 0
    }
  }
}

// A basket that saves nothing is never granted, so it holds no units.
pub spec fn is_left_by(baskets: [Basket], other: Basket, reward: Reward) -> Bool {
  every basket in baskets {
    reward.takes_off(basket.worth) == 0 or are_apart(basket.seats, other.seats)
  }
}

// It's one of the pool's bundles, and of two units that could trade places the cheaper is rewarded.
pub spec fn is_fair_gift(pool: Pool, basket: Basket) -> Bool {
  basket.is_one_of(pool.bundle)
    and pool.has_seats(basket.seats)
    and basket.seats.all_distinct(seat => seat.unit)
    and every paid in basket.seats {
      every other in basket.seats {
        if pool.bundle.is_paid(paid.slot)
            and not pool.bundle.is_paid(other.slot)
            and slots_of(paid.unit, pool.units, pool.fits_by_line).has(other.slot)
            and slots_of(other.unit, pool.units, pool.fits_by_line).has(paid.slot) {
          other.price <= paid.price
        }
      }
    }
}

spec fn are_left(seats: [Seat], baskets: [Basket]) -> Bool {
  every seat in seats { not is_in_a_basket(seat.unit, baskets) }
}

// The stock has all of the units that the baskets don't, each in the list for the slots that it
// fits.
spec fn is_stock_of(pool: Pool, baskets: [Basket], stock: Stock, paid_slot: Size) -> Bool {
  stock.is_sound(pool.units) and every unit: Size {
    is_left = pool.candidates.has(unit) and not is_in_a_basket(unit, baskets)
    can_pay = is_left and slots_of(unit, pool.units, pool.fits_by_line).has(paid_slot)
    can_be_rewarded = is_left and slots_of(unit, pool.units, pool.fits_by_line).has(1 - paid_slot)
    stock.paid_only.has(unit) == (can_pay and not can_be_rewarded)
      and stock.either.has(unit) == (can_pay and can_be_rewarded)
      and stock.reward_only.has(unit) == (can_be_rewarded and not can_pay)
  }
}

spec fn has_left(
  pool: Pool,
  baskets: [Basket],
  stock: Stock,
  paid_slot: Size,
  reward: Reward,
) -> Bool {
  pool.bundle.is_gift()
    and pool.bundle.is_paid(paid_slot)
    and reward.is_valid()
    and all_save(baskets, reward)
    and is_stock_of(pool, baskets, stock, paid_slot)
}

proof fn keeping_a_gift(
  pool: Pool,
  baskets: [Basket],
  stock: Stock,
  rest: Stock,
  paid_slot: Size,
  gift: Gift,
  basket: Basket,
) {
  require paid_slot <= 1
  require pool.has_baskets(baskets),
    is_stock_of(pool, baskets, stock, paid_slot),
    pool.has_basket(basket)
  require stock.is_split_into(gift, rest, pool.units),
    gift.is_seated_in(basket.seats, paid_slot, pool.units)
  claim pool.has_baskets(baskets + [basket])
    and is_stock_of(pool, baskets + [basket], rest, paid_slot)

  prove are_left(basket.seats, baskets)
  prove every unit: Size {
    is_in_a_basket(unit, baskets + [basket]) == (is_in_a_basket(unit, baskets) or gift.has(unit))
  }
}

proof fn no_gift_is_left(
  pool: Pool,
  baskets: [Basket],
  stock: Stock,
  paid_slot: Size,
  reward: Reward,
) {
  require has_left(pool, baskets, stock, paid_slot, reward)
  require stock.is_too_small(
    pool.bundle.slots[paid_slot].count,
    pool.bundle.slots[1 - paid_slot].count,
  )
  claim has_no_gift_left(pool, baskets, reward)

  prove every other: Basket {
    if is_fair_gift(pool, other) and is_left_by(baskets, other, reward) { false }
  } by {
    rewards_are_limited(pool, other, baskets, stock, paid_slot, 0)
  }
}

proof fn no_gift_is_better(
  pool: Pool,
  baskets: [Basket],
  stock: Stock,
  paid_slot: Size,
  gift: Gift,
  best: Basket,
  reward: Reward,
) {
  require has_left(pool, baskets, stock, paid_slot, reward)
  require stock.has_no_dearer_rewards(gift.rewarded, pool.bundle.slots[paid_slot].count, pool.units)
  require best.is_one_of(pool.bundle), gift.is_seated_in(best.seats, paid_slot, pool.units)
  require reward.takes_off(best.worth) == 0
  claim has_no_gift_left(pool, baskets, reward)

  prove every other: Basket {
    if is_fair_gift(pool, other) and is_left_by(baskets, other, reward) {
      other.worth <= best.worth
    }
  } by {
    prove are_left(other.seats, baskets)
    prove every price: Int {
      held_from(price, 1 - paid_slot, other.seats) <= held_from(price, 1 - paid_slot, best.seats)
    } by {
      rewards_are_limited(pool, other, baskets, stock, paid_slot, price)
      prove other.seats.count(seat => seat.slot == 1 - paid_slot)
        == pool.bundle.slots[1 - paid_slot].count
      prove gift.rewarded.size == pool.bundle.slots[1 - paid_slot].count
      prove held_from(price, 1 - paid_slot, best.seats)
        == at_least(price, gift.rewarded, pool.units)
      prove held_from(price, 1 - paid_slot, other.seats)
        <= other.seats.count(seat => seat.slot == 1 - paid_slot)
    }

    dearer_rewards_are_worth_more(other, best, pool.bundle, paid_slot)
  }
}

proof fn rewards_are_limited(
  pool: Pool,
  basket: Basket,
  baskets: [Basket],
  stock: Stock,
  paid_slot: Size,
  price: Int,
) {
  require pool.bundle.is_gift(),
    pool.bundle.is_paid(paid_slot),
    is_stock_of(pool, baskets, stock, paid_slot)
  require is_fair_gift(pool, basket), are_left(basket.seats, baskets)

  spec seats = basket.seats
  spec paid_count = pool.bundle.slots[paid_slot].count
  claim stock.borrowed(paid_count) <= stock.either.size
  claim held_from(price, 1 - paid_slot, seats) <= stock.most_rewards(price, paid_count, pool.units)

  spec borrowed = seats.count(seat => seat.slot == paid_slot and stock.either.has(seat.unit))
  spec shared = seats.count(
    seat => seat.slot != paid_slot and stock.either.has(seat.unit) and seat.price >= price
  )
  some_are_no_more_than_all(seats, stock.paid_only, 0, pool.units)
  some_are_no_more_than_all(seats, stock.either, 0, pool.units)
  some_are_no_more_than_all(seats, stock.either, price, pool.units)
  some_are_no_more_than_all(seats, stock.reward_only, price, pool.units)
  prove seats.count(seat => seat.slot == paid_slot)
    <= borrowed + seated_from(0, stock.paid_only, seats)
  prove borrowed <= seated_from(0, stock.either, seats)
  prove held_from(price, 1 - paid_slot, seats)
    <= shared + seated_from(price, stock.reward_only, seats)

  // If one of the units that fit either slot is rewarded, all of those that pay are as dear.
  if shared > 0 {
    prove every seat in seats {
      if seat.slot == paid_slot and stock.either.has(seat.unit) { seat.price >= price }
    }

    prove borrowed + shared <= seated_from(price, stock.either, seats)
  }
}

spec fn seated_from(price: Int, members: [Size], seats: [Seat]) -> Int {
  seats.count(seat => members.has(seat.unit) and seat.price >= price)
}

proof fn some_are_no_more_than_all(seats: [Seat], members: [Size], price: Int, units: [Unit]) {
  require seats.all_distinct(seat => seat.unit),
    every seat in seats { seat.price == price_at(units, seat.unit) }
  claim seated_from(price, members, seats) <= at_least(price, members, units)

  spec among = seats.filter(seat => members.has(seat.unit))
  some_weigh_no_more_than_all(among, members, unit => Int(price_at(units, unit) >= price))
}

spec fn priced_from(price: Int, seats: [Seat]) -> Int { seats.count(seat => seat.price >= price) }

proof fn dearer_rewards_are_worth_more(
  basket: Basket,
  best: Basket,
  bundle: Bundle,
  paid_slot: Size,
) {
  require bundle.is_gift(),
    bundle.is_paid(paid_slot),
    basket.is_one_of(bundle),
    best.is_one_of(bundle)
  require every price: Int {
    held_from(price, 1 - paid_slot, basket.seats) <= held_from(price, 1 - paid_slot, best.seats)
  }

  claim basket.worth <= best.worth

  spec ours = basket.seats.filter(
    seat => bundle.slots.get(seat.slot) is some(slot) and not slot.only_qualifies
  )
  spec theirs =
    best.seats.filter(seat => bundle.slots.get(seat.slot) is some(slot) and not slot.only_qualifies)
  prove ours.size == bundle.slots[1 - paid_slot].count
    and theirs.size == bundle.slots[1 - paid_slot].count
  prove every price: Int { priced_from(price, ours) <= priced_from(price, theirs) } by {
    prove priced_from(price, ours) == held_from(price, 1 - paid_slot, basket.seats)
    prove priced_from(price, theirs) == held_from(price, 1 - paid_slot, best.seats)
  }

  the_cheapest_cost_more(ours, theirs, rewarded(basket.seats, bundle).size)
}

proof fn the_cheapest_cost_more(seats: [Seat], others: [Seat], count: Int) {
  require seats.size == others.size, 0 <= count <= seats.size
  require seats.sorted((a, b) => a.price < b.price), others.sorted((a, b) => a.price < b.price)
  require every price: Int { priced_from(price, seats) <= priced_from(price, others) }

  claim cost(seats[..count]) <= cost(others[..count])
  decreases count

  if count > 0 {
    the_cheapest_cost_more(seats, others, count - 1)
    spec price = seats[count - 1].price

    // The others have as many that reach this price, so theirs in this place is one of them.
    prove seats == seats[..count - 1] + seats[count - 1..]
    prove others == others[..count] + others[count..]
    prove priced_from(price, seats[count - 1..]) == seats.size - count + 1
  }
}
