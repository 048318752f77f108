// What stays true of a pool, and of the baskets that are made from it.

part of pool

spec fn are_dearest_first(candidates: [Size], units: [Unit]) -> Bool {
  candidates.all_distinct(at => at)
    and candidates.sorted((a, b) => price_at(units, a) > price_at(units, b))
    and candidates.all(at => price_at(units, at) >= 0)
    and candidates.sum(at => price_at(units, at)) <= Int.max_value()
}

pub spec fn Pool.has_basket(self, basket: Basket) -> Bool {
  basket.is_one_of(@bundle)
    and @has_seats(basket.seats)
    and basket.worth <= cost(basket.seats)
    and basket.seats.all_distinct(seat => seat.unit)
}

pub spec fn Pool.has_baskets(self, baskets: [Basket]) -> Bool {
  every at, basket in baskets {
    @has_basket(basket)
      and every earlier in 0..at { are_apart(baskets[earlier].seats, basket.seats) }
  }
}

pub spec fn all_save(baskets: [Basket], reward: Reward) -> Bool {
  every basket in baskets { reward.takes_off(basket.worth) > 0 }
}

pub spec fn is_in_a_basket(unit: Size, baskets: [Basket]) -> Bool {
  any basket in baskets {
    any seat in basket.seats { seat.unit == unit }
  }
}

pub proof fn baskets_are_worth_no_more_than_all(pool: Pool, baskets: [Basket]) {
  require pool.has_baskets(baskets)
  claim baskets.sum(basket => basket.worth) <= pool.cost_held_by(baskets) <= Int.max_value()
  decreases baskets.size

  if baskets.last() is some(last) {
    spec earlier = baskets[..baskets.size - 1]
    baskets_are_worth_no_more_than_all(pool, earlier)
    some_weigh_no_more_than_all(
      last.seats,
      pool.candidates,
      unit => if is_in_a_basket(unit, [last]) { price_at(pool.units, unit) } else { 0 },
    )

    prove cost(last.seats) <= pool.cost_held_by([last])

    // No unit is in both the last basket and an earlier one, so none is counted twice.
    prove every unit: Size {
      Int(is_in_a_basket(unit, baskets))
        == Int(is_in_a_basket(unit, earlier)) + Int(is_in_a_basket(unit, [last]))
    }

    prove pool.cost_held_by(baskets) == pool.cost_held_by(earlier) + pool.cost_held_by([last])
  }
}

spec fn Pool.cost_held_by(self, baskets: [Basket]) -> Int {
  @candidates.sum(unit => if is_in_a_basket(unit, baskets) { price_at(@units, unit) } else { 0 })
}

pub proof fn seats_cost_no_more_than_all(pool: Pool, seats: [Seat]) {
  require pool.has_seats(seats), seats.all_distinct(seat => seat.unit)
  claim cost(seats) <= Int.max_value()

  some_weigh_no_more_than_all(seats, pool.candidates, unit => price_at(pool.units, unit))
}

pub proof fn some_weigh_no_more_than_all(seats: [Seat], members: [Size], weight: fn(Size) -> Int) {
  require seats.all_distinct(seat => seat.unit), every seat in seats { members.has(seat.unit) }
  require every unit in members { weight(unit) >= 0 }
  claim seats.sum(seat => weight(seat.unit)) <= members.sum(weight)
  decreases seats.size

  if seats.last() is some(last) and members.find(last.unit) is some(at) {
    some_weigh_no_more_than_all(seats[..seats.size - 1], members.without(at), weight)
  }
}
