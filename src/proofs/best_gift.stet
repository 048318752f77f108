// Why no "buy X, get Y" bundle is worth more than the one that a stock gives as its best. At each
// price, no bundle rewards more units that cost at least that much.

part of bundling

spec fn all_save(baskets: [Basket], reward: Reward) -> Bool {
  every basket in baskets { reward.takes_off(basket.worth) > 0 }
}

spec fn is_held(unit: Size, baskets: [Basket]) -> Bool {
  any basket in baskets {
    any seat in basket.seats { seat.unit == unit }
  }
}

spec fn are_left(seats: [Seat], baskets: [Basket]) -> Bool {
  every seat in seats { not is_held(seat.unit, baskets) }
}

spec fn Pool.has_baskets(self, baskets: [Basket]) -> Bool {
  every at, basket in baskets {
    @has_basket(basket)
      and every earlier in 0..at { are_apart(baskets[earlier].seats, basket.seats) }
  }
}

// The stock has all of the units that the baskets don't, each in the list for the slots that it
// fits.
spec fn Pool.is_stock_of(self, baskets: [Basket], stock: Stock, paid_slot: Size) -> Bool {
  stock.is_sound(@units) and every unit: Size {
    is_left = @candidates.has(unit) and not is_held(unit, baskets)
    can_pay = is_left and slots_of(unit, @units, @fits_by_line).has(paid_slot)
    can_be_rewarded = is_left and slots_of(unit, @units, @fits_by_line).has(1 - paid_slot)
    stock.paid_only.has(unit) == (can_pay and not can_be_rewarded)
      and stock.either.has(unit) == (can_pay and can_be_rewarded)
      and stock.reward_only.has(unit) == (can_be_rewarded and not can_pay)
  }
}

spec fn Pool.has_left(
  self,
  baskets: [Basket],
  stock: Stock,
  paid_slot: Size,
  reward: Reward,
) -> Bool {
  @bundle.is_gift()
    and @bundle.is_paid(paid_slot)
    and reward.is_valid()
    and all_save(baskets, reward)
    and @is_stock_of(baskets, stock, paid_slot)
}

proof fn keeping_a_gift(
  pool: Pool,
  baskets: [Basket],
  stock: Stock,
  rest: Stock,
  paid_slot: Size,
  gift: Gift,
  basket: Basket,
) {
  require paid_slot <= 1
  require pool.has_baskets(baskets),
    pool.is_stock_of(baskets, stock, paid_slot),
    pool.has_basket(basket)
  require stock.is_split_into(gift, rest, pool.units),
    gift.is_seated_in(basket.seats, paid_slot, pool.units)
  claim pool.has_baskets(baskets + [basket])
    and pool.is_stock_of(baskets + [basket], rest, paid_slot)

  prove are_left(basket.seats, baskets)
  prove every unit: Size {
    is_held(unit, baskets + [basket]) == (is_held(unit, baskets) or gift.has(unit))
  }
}

proof fn baskets_are_worth_no_more_than_all(pool: Pool, baskets: [Basket]) {
  require pool.has_baskets(baskets)
  claim baskets.sum(basket => basket.worth) <= pool.cost_held_by(baskets) <= Int.max_value()
  decreases baskets.size

  if baskets.last() is some(last) {
    spec earlier = baskets[..baskets.size - 1]
    baskets_are_worth_no_more_than_all(pool, earlier)
    some_weigh_no_more_than_all(last.seats, pool.candidates, unit => if is_held(unit, [last]) {
      price_at(pool.units, unit)
    } else {
      0
    })

    prove cost(last.seats) <= pool.cost_held_by([last])

    // No unit is in both the last basket and an earlier one, so none is counted twice.
    prove every unit: Size {
      Int(is_held(unit, baskets)) == Int(is_held(unit, earlier)) + Int(is_held(unit, [last]))
    }

    prove pool.cost_held_by(baskets) == pool.cost_held_by(earlier) + pool.cost_held_by([last])
  }
}

spec fn Pool.cost_held_by(self, baskets: [Basket]) -> Int {
  @candidates.sum(unit => if is_held(unit, baskets) { price_at(@units, unit) } else { 0 })
}

proof fn seats_cost_no_more_than_all(pool: Pool, seats: [Seat]) {
  require pool.has_seats(seats), seats.all_distinct(seat => seat.unit)
  claim cost(seats) <= Int.max_value()

  some_weigh_no_more_than_all(seats, pool.candidates, unit => price_at(pool.units, unit))
}

proof fn some_weigh_no_more_than_all(seats: [Seat], members: [Size], weight: fn(Size) -> Int) {
  require seats.all_distinct(seat => seat.unit), every seat in seats { members.has(seat.unit) }
  require every unit in members { weight(unit) >= 0 }
  claim seats.sum(seat => weight(seat.unit)) <= members.sum(weight)
  decreases seats.size

  if seats.last() is some(last) and members.find(last.unit) is some(at) {
    some_weigh_no_more_than_all(seats[..seats.size - 1], members.without(at), weight)
  }
}

proof fn no_gift_is_left(
  pool: Pool,
  baskets: [Basket],
  stock: Stock,
  paid_slot: Size,
  reward: Reward,
) {
  require pool.has_left(baskets, stock, paid_slot, reward)
  require stock.is_too_small(
    pool.bundle.slots[paid_slot].count,
    pool.bundle.slots[1 - paid_slot].count,
  )
  claim pool.leaves_no_gift(baskets, reward)

  prove every other: Basket {
    if pool.is_fair_gift(other) and is_left_by(baskets, other, reward) { false }
  } by {
    rewards_are_limited(pool, other, baskets, stock, paid_slot, 0)
  }
}

proof fn no_gift_is_better(
  pool: Pool,
  baskets: [Basket],
  stock: Stock,
  paid_slot: Size,
  gift: Gift,
  best: Basket,
  reward: Reward,
) {
  require pool.has_left(baskets, stock, paid_slot, reward)
  require stock.has_no_dearer_rewards(gift.rewarded, pool.bundle.slots[paid_slot].count, pool.units)
  require best.is_one_of(pool.bundle), gift.is_seated_in(best.seats, paid_slot, pool.units)
  require reward.takes_off(best.worth) == 0
  claim pool.leaves_no_gift(baskets, reward)

  prove every other: Basket {
    if pool.is_fair_gift(other) and is_left_by(baskets, other, reward) { other.worth <= best.worth }
  } by {
    prove are_left(other.seats, baskets)
    prove every price: Int {
      held_from(price, 1 - paid_slot, other.seats) <= held_from(price, 1 - paid_slot, best.seats)
    } by {
      rewards_are_limited(pool, other, baskets, stock, paid_slot, price)
      prove other.seats.count(seat => seat.slot == 1 - paid_slot)
        == pool.bundle.slots[1 - paid_slot].count
      prove gift.rewarded.size == pool.bundle.slots[1 - paid_slot].count
      prove held_from(price, 1 - paid_slot, best.seats)
        == at_least(price, gift.rewarded, pool.units)
      prove held_from(price, 1 - paid_slot, other.seats)
        <= other.seats.count(seat => seat.slot == 1 - paid_slot)
    }

    dearer_rewards_are_worth_more(other, best, pool.bundle, paid_slot)
  }
}

proof fn rewards_are_limited(
  pool: Pool,
  basket: Basket,
  baskets: [Basket],
  stock: Stock,
  paid_slot: Size,
  price: Int,
) {
  require pool.bundle.is_gift(),
    pool.bundle.is_paid(paid_slot),
    pool.is_stock_of(baskets, stock, paid_slot)
  require pool.is_fair_gift(basket), are_left(basket.seats, baskets)

  spec seats = basket.seats
  spec paid_count = pool.bundle.slots[paid_slot].count
  claim stock.borrowed(paid_count) <= stock.either.size
  claim held_from(price, 1 - paid_slot, seats) <= stock.most_rewards(price, paid_count, pool.units)

  spec borrowed = seats.count(seat => seat.slot == paid_slot and stock.either.has(seat.unit))
  spec shared = seats.count(
    seat => seat.slot != paid_slot and stock.either.has(seat.unit) and seat.price >= price
  )
  some_are_no_more_than_all(seats, stock.paid_only, 0, pool.units)
  some_are_no_more_than_all(seats, stock.either, 0, pool.units)
  some_are_no_more_than_all(seats, stock.either, price, pool.units)
  some_are_no_more_than_all(seats, stock.reward_only, price, pool.units)
  prove seats.count(seat => seat.slot == paid_slot)
    <= borrowed + seated_from(0, stock.paid_only, seats)
  prove borrowed <= seated_from(0, stock.either, seats)
  prove held_from(price, 1 - paid_slot, seats)
    <= shared + seated_from(price, stock.reward_only, seats)

  // If one of the units that fit either slot is rewarded, all of those that pay are as dear.
  if shared > 0 {
    prove every seat in seats {
      if seat.slot == paid_slot and stock.either.has(seat.unit) { seat.price >= price }
    }

    prove borrowed + shared <= seated_from(price, stock.either, seats)
  }
}

spec fn seated_from(price: Int, members: [Size], seats: [Seat]) -> Int {
  seats.count(seat => members.has(seat.unit) and seat.price >= price)
}

proof fn some_are_no_more_than_all(seats: [Seat], members: [Size], price: Int, units: [Unit]) {
  require seats.all_distinct(seat => seat.unit),
    every seat in seats { seat.price == price_at(units, seat.unit) }
  claim seated_from(price, members, seats) <= at_least(price, members, units)

  spec among = seats.filter(seat => members.has(seat.unit))
  some_weigh_no_more_than_all(among, members, unit => Int(price_at(units, unit) >= price))
}

spec fn priced_from(price: Int, seats: [Seat]) -> Int { seats.count(seat => seat.price >= price) }

proof fn dearer_rewards_are_worth_more(
  basket: Basket,
  best: Basket,
  bundle: Bundle,
  paid_slot: Size,
) {
  require bundle.is_gift(),
    bundle.is_paid(paid_slot),
    basket.is_one_of(bundle),
    best.is_one_of(bundle)
  require every price: Int {
    held_from(price, 1 - paid_slot, basket.seats) <= held_from(price, 1 - paid_slot, best.seats)
  }

  claim basket.worth <= best.worth

  spec ours = basket.seats.filter(
    seat => bundle.slots.get(seat.slot) is some(slot) and not slot.only_qualifies
  )
  spec theirs =
    best.seats.filter(seat => bundle.slots.get(seat.slot) is some(slot) and not slot.only_qualifies)
  prove ours.size == bundle.slots[1 - paid_slot].count
    and theirs.size == bundle.slots[1 - paid_slot].count
  prove every price: Int { priced_from(price, ours) <= priced_from(price, theirs) } by {
    prove priced_from(price, ours) == held_from(price, 1 - paid_slot, basket.seats)
    prove priced_from(price, theirs) == held_from(price, 1 - paid_slot, best.seats)
  }

  the_cheapest_cost_more(ours, theirs, rewarded(basket.seats, bundle).size)
}

proof fn the_cheapest_cost_more(seats: [Seat], others: [Seat], count: Int) {
  require seats.size == others.size, 0 <= count <= seats.size
  require seats.sorted((a, b) => a.price < b.price), others.sorted((a, b) => a.price < b.price)
  require every price: Int { priced_from(price, seats) <= priced_from(price, others) }

  claim cost(seats[..count]) <= cost(others[..count])
  decreases count

  if count > 0 {
    the_cheapest_cost_more(seats, others, count - 1)
    spec price = seats[count - 1].price

    // The others have as many that reach this price, so theirs in this place is one of them.
    prove seats == seats[..count - 1] + seats[count - 1..]
    prove others == others[..count] + others[count..]
    prove priced_from(price, seats[count - 1..]) == seats.size - count + 1
  }
}
